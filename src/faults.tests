import random
import ./model
import ./samples { scattered, spot_at }
import ./sites { Site, at_t, errors_at }

fn failing(take spots: List<Spot>) -> List<Region> {
  diagnose(spots).faults.map(fault => fault.region)
}

// ## Strays, cells and rows

test "a single error is a stray" {
  expect failing([]) == []
  expect diagnose([spot_at(1, 2, 3)]) == Diagnosis { faults: [], strays: [spot_at(1, 2, 3)] }
}

test "repeated errors at one address are a cell, however many there are" {
  (reported, suppressed) = each((2, 0), (1, 1), (1 << 40, 1 << 50))
  spot = spot_at(1, 2, 3, reported, suppressed)
  expect failing([spot]) == [:cell(spot.address)]
}

test "a row takes three addresses in one bank, or two if one was seen in a storm" {
  expect failing([spot_at(1, 2, 3), spot_at(1, 2, 4), spot_at(0, 2, 5)]) == []
  expect failing([spot_at(1, 2, 3), spot_at(1, 2, 4), spot_at(1, 2, 5)]) == [:row(1, 2)]
  expect failing([spot_at(1, 2, 3), spot_at(1, 2, 4, suppressed: 1)]) == [:row(1, 2)]
}

// ## Faults that spread to the next row

// Three points in row 100 of bank 1, and two in the next row.
const row_100: List<Text> = ["1 100 1", "1 100 2", "1 100 3"]
const row_101: List<Text> = ["1 101 10", "1 101 20"]

test "a row takes only two addresses next to one with three points, whenever they appeared" {
  source: List<Spot> = [spot_at(1, 2, 3), spot_at(1, 2, 4, suppressed: 1)]
  (row, first_seen) = (each(1, 3), each(-24h * 999, 0s, 24h * 999))
  spots = source + [spot_at(1, row, 8, first_seen: first_seen), spot_at(1, row, 9)]
  expect Set.of(failing(spots)) == Set.of([Region.row(1, 2), Region.row(1, row)])
}

test "one address next to a failing row is a cell, even with two points from a storm" {
  (reported, suppressed) = each((2, 0), (1, 1), (1 << 40, 1 << 50))
  spot = spot_at(1, each(1, 3), 3, reported, suppressed)
  expect failing(List.filled_by(3, column => spot_at(1, 2, column)) + [spot])
    == [:row(1, 2), :cell(spot.address)]
}

test "one error next to a failing row is a stray" {
  site = Site(errors_at(row_100 + ["1 101 10"]))
  expect site.ask("ERRORS S").has("stray bank=1 row=101 column=10 reported=1 suppressed=0")
  expect site.pages(4) == "6402,6403"
}

test "two errors next to a failing row make a row of their own, in either order" {
  addresses = row_100 + row_101
  site = Site(errors_at(each(addresses, addresses.reversed())))
  expect site.ask("FAULTS S") == [
    "OK 3",
    "row bank=1 row=100 addresses=3 reported=3 suppressed=0",
    "row bank=1 row=101 addresses=2 reported=2 suppressed=0",
    "strays addresses=0 reported=0 suppressed=0",
  ]
  expect site.ask("ERRORS S")[1..].all(line => line.starts_with("row "))
  expect (site.pages(4), site.trip(4)) == ("6402,6403,6466,6467", "")
  expect (site.pages(3), site.trip(3)) == ("6402,6403", "budget")
}

test "a storm that gives a row its third point makes its neighbor fail too" {
  var site = Site(errors_at(row_101 + ["1 100 1"]))
  expect site.pages(64) == ""

  site.hear(["ERROR m b 4 T 0 S 1 100 2 5"])
  expect site.pages(64) == "6402,6403,6466,6467"
}

test "a fault spreads both ways, but goes no further until the next row has three points" {
  addresses = row_100 + row_101 + ["1 99 30", "1 99 40", "1 102 50", "1 102 60"]
  site = Site(errors_at(addresses))
  expect site.ask("FAULTS S") == [
    "OK 4",
    "row bank=1 row=99 addresses=2 reported=2 suppressed=0",
    "row bank=1 row=100 addresses=3 reported=3 suppressed=0",
    "row bank=1 row=101 addresses=2 reported=2 suppressed=0",
    "strays addresses=2 reported=2 suppressed=0",
  ]
  expect site.pages(64) == "6338,6339,6402,6403,6466,6467"

  later = Site(errors_at(addresses + ["1 101 70"]))
  expect later.ask("FAULTS S").has("row bank=1 row=102 addresses=2 reported=2 suppressed=0")
  expect later.pages(64) == "6338,6339,6402,6403,6466,6467,6530,6531"
}

test "two points aren't enough in another bank, two rows away, or next to two more" {
  elsewhere: List<Text> = ["2 101 10", "2 101 20", "1 102 30", "1 102 40"]
  site = Site(errors_at(row_100 + elsewhere + ["5 7 1", "5 7 2", "5 8 3", "5 8 4"]))
  expect site.ask("FAULTS S") == [
    "OK 2",
    "row bank=1 row=100 addresses=3 reported=3 suppressed=0",
    "strays addresses=8 reported=8 suppressed=0",
  ]
}

test "a fault doesn't spread to another module" {
  site = Site(errors_at(row_100, serial: "S1") + errors_at(row_101))
  expect site.ask("FAULTS S") == ["OK 1", "strays addresses=2 reported=2 suppressed=0"]
}

test "the last row of a bank isn't next to the first row of any" {
  last_row: List<Text> = ["0 131071 1", "0 131071 2", "0 131071 3"]
  site =
    Site(errors_at(last_row + ["0 0 4", "0 0 5", "1 0 4", "1 0 5", "0 131070 4", "0 131070 5"]))
  expect site.pages(64) == "8388480,8388481,8388544,8388545"
  expect site.ask("FAULTS S").last() == "strays addresses=4 reported=4 suppressed=0"
}

test "a row that has caught a fault takes in its cells, and is retired like any other" {
  var site = Site(errors_at(row_100 + ["1 101 10", "1 101 10", "1 101 600"]))
  expect site.ask("FAULTS S") == [
    "OK 3",
    "row bank=1 row=100 addresses=3 reported=3 suppressed=0",
    "row bank=1 row=101 addresses=2 reported=3 suppressed=0",
    "strays addresses=0 reported=0 suppressed=0",
  ]

  site.hear(["RETIRED m b 7 T 0 S 6467"])
  expect site.ask("REPAIRS S") == ["OK 1", "retired page=6467 faulty=yes {at_t}"]
  expect [2, 4].map(budget => site.pages(budget)) == ["6466", "6402,6403,6466"]
}

test "a row that has caught a fault is no evidence for a column" {
  addresses = [101, 200, 300, 400, 500].map(row => "1 {row} 7") + ["1 101 8"]
  expect Site(errors_at(addresses)).trip(64) == "column"

  site = Site(errors_at(addresses + row_100))
  expect (site.pages(64), site.trip(64)) == ("6402,6403,6466,6467", "")
  expect site.ask("FAULTS S").last() == "strays addresses=4 reported=4 suppressed=0"
}

test "nor is it for a bank" {
  addresses = List.filled_by(30, i => "1 {200 + i} {200 + i}") + row_101
  expect Site(errors_at(addresses)).trip(64) == "bank"
  expect Site(errors_at(addresses + row_100)).trip(64) == ""
}

// ## Columns and banks

test "a column takes five addresses, or three in a storm" {
  expect failing(List.filled_by(4, row => spot_at(1, row, 3))) == []
  expect failing(List.filled_by(5, row => spot_at(1, row, 3))) == [:column(1, 3)]
  expect failing(List.filled_by(3, row => spot_at(1, row, 3, suppressed: 9))) == [:column(1, 3)]
}

test "the error where a row crosses a column belongs to the row" {
  spots = List.filled_by(6, row => spot_at(1, row, 3)) + [spot_at(1, 2, 8), spot_at(1, 2, 9)]
  expect diagnose(spots).faults.map(fault => (fault.region, fault.spots.size))
    == [(:row(1, 2), 3), (:column(1, 3), 5)]
}

test "a column that has just enough evidence is withdrawn when a row takes one of its errors" {
  column = List.filled_by(5, row => spot_at(1, row, 3))
  expect failing(column) == [:column(1, 3)]
  expect failing(column + [spot_at(1, 2, 8), spot_at(1, 2, 9)]) == [:row(1, 2)]
}

test "a column is withdrawn when a late report shows that one of its addresses is much older" {
  column = List.filled_by(4, row => spot_at(1, row, 3))
  expect failing(column + [spot_at(1, 9, 3)]) == [:column(1, 3)]

  older = spot_at(1, 9, 3, reported: 2, first_seen: -24h * 91)
  expect failing(column + [older]) == [:cell(older.address)]
}

test "a bank takes 32 scattered addresses within a week" {
  almost = List.filled_by(31, i => spot_at(1, i, i))
  expect failing(almost) == []
  expect failing(almost + [spot_at(1, 99, 99, first_seen: 168h)]) == [:bank(1)]
  expect failing(almost + [spot_at(1, 99, 99, first_seen: 168h + 1s)]) == []
}

test "a dying bank isn't taken for many columns, nor a long column for a bank" {
  expect failing(List.filled_by(20_000, row => spot_at(1, row, row % 1024))) == [:bank(1)]
  expect failing(List.filled_by(20_000, row => spot_at(1, row, 3))) == [:column(1, 3)]
}

test "columns that keep spreading for months are still not a bank" {
  spots = List.filled_by(3000, row => spot_at(1, row, row % 31, first_seen: 1h * row))
  expect failing(spots) == List.filled_by(31, column => Region.column(1, column))
}

test "a stray a day never adds up to a bank" {
  expect failing(List.filled_by(1000, day => spot_at(1, day, day, first_seen: 24h * day))) == []
}

test "three years of strays make no bank or column in any of twenty modules" {
  var rng = random.new(u64(each(0..20)))
  spots = List.filled_by(10_000, _ => {
    spot_at(rng.below(32), rng.below(131_072), rng.below(1024), first_seen: 1h * rng.below(26_280))
  })

  expect failing(spots).filter(region => region.is_wide()) == []
}

test "earlier errors never hide a bank that has just enough evidence" (seed: u64, count: u8) {
  var rng = random.new(seed)
  in_storm = rng.below(17)
  week = List.filled_by(32 - in_storm, i => {
    spot_at(1, i, i, suppressed: if i < in_storm { 9 } else { 0 }, first_seen: 1h * rng.below(169))
  })

  // These are in the same columns, and each has a row of its own.
  earlier = List.filled_by(count, i => {
    spot_at(1, 100 + i, rng.below(32), first_seen: -1s - 1h * rng.below(1 << rng.below(16)))
  })

  expect failing(week[1..]).all(region => region is :cell(_))
  expect failing(week + earlier) == [:bank(1)]
}

// The errors come one by one, in no order of date, so each fault passes through just enough
// evidence.
test "a new address never calls off a bank or a column, unless it makes a row fail" (seed: u64) {
  var rng = random.new(seed), spots = List<Spot>()
  (columns, hours) = each((24, 200), (64, 400), (8, 24 * 400))
  for _ in 0..80 {
    spot = spot_at(
      1,
      rng.below(500),
      rng.below(columns),
      suppressed: rng.below(2),
      first_seen: 1h * rng.below(hours),
    )
    if spots.any(known => known.address == spot.address) { continue }

    before = failing(spots)
    spots.push(spot)
    after = failing(spots)
    if after.any(region => region is :row(_, _) and not before.has(region)) { continue }
    expect after.has(:bank(1)) or before.all(region => not region.is_wide() or after.has(region))
  }
}

// ## Against the model

fn expect_as_modeled(spots: [Spot]) {
  diagnosis = diagnose(spots)

  var found = Map<Address, Region>(), placed = copy diagnosis.strays
  for fault in diagnosis.faults {
    for spot in fault.spots { found[spot.address] = fault.region }
    placed.extend(fault.spots)
  }

  expect found == model.regions(spots)
  expect placed.sorted_by(spot => spot.address) == spots.sorted_by(spot => spot.address)
}

test "every error is where the model puts it, and nowhere else" (seed: u64, count: u8) {
  expect_as_modeled(scattered(seed, count, side: each(8, 32, 128)))
}

test "so is every error of those that are spread over months or years" (seed: u64, count: u8) {
  expect_as_modeled(scattered(seed, count, side: each(32, 64), days: each(120, 400, 1100)))
}

// Each row has no errors, one address, one in a storm, two or three.
test "every pattern of three rows is as the model has it, at either end of a bank" {
  first = each(0, 131_069)
  for pattern in 0..125 {
    var spots = List<Spot>()
    for at in 0..3 {
      (addresses, suppressed) = [(0, 0), (1, 0), (1, 9), (2, 0), (3, 0)][pattern / 5.pow(at) % 5]
      for column in 0..addresses {
        spots.push(spot_at(1, first + at, 3 * at + column, 1, suppressed))
      }
    }

    expect_as_modeled(spots)
  }
}
