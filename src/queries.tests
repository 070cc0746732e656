import random
import ./answers
import ./samples
import ./sites { Site, at_t, errors_at }

test "faults are listed with the strays, and each address names what it belongs to" {
  site = Site([
    "ERROR m b n T+1 0 S 1 2 3 0",
    "ERROR m b n T+2 0 S 1 2 600 70",
    "ERROR m b n T+3 0 S 0 5 5 0",
    "ERROR m b n T+4 0 S 0 5 5 0",
    "ERROR m b n T+5 0 S 0 1 1 0",
  ])
  expect site.ask("FAULTS S") == [
    "OK 3",
    "row bank=1 row=2 addresses=2 reported=2 suppressed=70",
    "cell bank=0 row=5 column=5 addresses=1 reported=2 suppressed=0",
    "strays addresses=1 reported=1 suppressed=0",
  ]
  expect site.ask("ERRORS S") == [
    "OK 4",
    "row bank=1 row=2 column=3 reported=1 suppressed=0",
    "row bank=1 row=2 column=600 reported=1 suppressed=70",
    "cell bank=0 row=5 column=5 reported=2 suppressed=0",
    "stray bank=0 row=1 column=1 reported=1 suppressed=0",
  ]
}

test "a module that was never reported is unknown, and not healthy" {
  site = Site(["HOLDS m b n T+1 0 S1"])
  expect site.ask("{each("HISTORY", "FAULTS", "ERRORS", "REPAIRS")} S") == ["ERR unknown-module"]
}

test "errors follow a module to its next machine, and its successor starts clean" {
  site = Site([
    "ERROR east b n T+1 0 S 1 2 3 0",
    "ERROR east b n T+2 0 S 1 2 4 0",
    "HOLDS east b n T+3 0 T",
    "ERROR west b n T+4 7 S 1 2 5 0",
  ])
  expect site.ask("FAULTS S")[1] == "row bank=1 row=2 addresses=3 reported=3 suppressed=0"
  expect site.ask("MODULES")
    == ["OK 2", "S machine=west slot=7 errors=3", "T machine=east slot=0 errors=0"]
  expect site.ask("HISTORY S") == [
    "OK 2",
    "machine=east slot=0 first=2023-11-14T22:13:21.000Z last=2023-11-14T22:13:22.000Z errors=2",
    "machine=west slot=7 first=2023-11-14T22:13:24.000Z last=2023-11-14T22:13:24.000Z errors=1",
  ]
}

test "a module is removed once its slot is emptied or refilled, even in the same second" {
  later = each("EMPTY m b n T+1 0", "HOLDS m b n T+2 0 T", "ERROR m b n T+2 0 T 0 0 0 0")
  expect Site(["ERROR m b n T+1 0 S 1 2 3 4", later]).ask("MODULES")[1] == "S removed errors=5"
}

test "a budget is a count" {
  expect parse(each("PAGES", "PAGES -1", "TRIPS x", "TRIPS 1 2")) is none
}

test "failing banks and columns are listed, and justify trips" {
  bank = List.filled_by(16, i => "ERROR m b n T+1 0 B 4 {i} {i} 10")
  column = List.filled_by(5, row => "ERROR m b n T+1 1 C 6 {row} 7 0")
  site = Site(bank + column)
  expect site.ask("FAULTS B")[1] == "bank bank=4 addresses=16 reported=16 suppressed=160"
  expect site.ask("FAULTS C")[1] == "column bank=6 column=7 addresses=5 reported=5 suppressed=0"
  expect site.ask("TRIPS 1000")
    == ["OK 2", "B machine=m slot=0 reason=bank", "C machine=m slot=1 reason=column"]
}

test "years of strays don't hide a bank that then dies within an hour" {
  strays = List.filled_by(1000, i => "ERROR m b n T+{i * day.seconds()} 0 S 4 {i} {i} 0")
  burst = List.filled_by(
    2000,
    i => "ERROR m b n T+{1100 * day.seconds() + i} 0 S 4 {2000 + i} {i % 1000} 0",
  )
  expect Site(strays).ask("TRIPS 64") == ["OK 0"]
  expect Site(strays + burst).ask("TRIPS 64") == ["OK 1", "S machine=m slot=0 reason=bank"]
}

// Draws a site, compares every answer with the model's, and returns all of their lines.
fn checked_answers(seed: u64, count: Size, attempts: Size, budget: Size) -> List<Text> {
  var rng = random.new(seed)

  // The second batch reuses ids of the first, for different reports.
  first = samples.traffic(edit rng, count)
  sent = samples.with_attempts(edit rng, first, attempts) + samples.traffic(edit rng, count / 8)
  arrivals = samples.as_delivered(edit rng, sent)
  site = Site(arrivals.map(samples.report_text))

  var lines = List<Text>()
  answers.expect_all(arrivals, budget, question => {
    reply = site.ask(question)
    lines.extend(reply)
    reply
  })

  lines
}

test "after repeated and shuffled reports, every answer is the model's" (
  seed: u64,
  count: u8,
  attempts: u8,
  budget: u8,
) {
  for page_reports in [0, attempts % 64] {
    _ = checked_answers(seed, count, page_reports, budget % 32)
  }
}

test "the drawn sites reach every kind of fault, of repair and of trip" {
  var plain = List<Text>(), with_pages = List<Text>()
  for seed in 0..24 {
    plain += checked_answers(u64(seed), 250, attempts: 0, budget: seed)
  }

  for seed in 0..48 {
    with_pages += checked_answers(u64(seed), 30 + 4 * seed, attempts: 30, budget: seed % 12)
  }

  for start in ["row ", "bank ", "column ", "cell ", "stray "] {
    expect plain.any(line => line.starts_with(start))
  }

  for part in ["removed", "pages=", "reason=bank", "reason=column", "reason=budget"] {
    expect plain.any(line => line.contains(part))
  }

  for outcome in ["retired ", "stuck "] {
    for part in ["faulty=yes", "faulty=no"] {
      expect with_pages.any(line => line.starts_with(outcome) and line.contains(part))
    }
  }

  for part in ["pages=", "reason=column", "reason=stuck", "reason=budget"] {
    expect with_pages.any(line => line.contains(part))
  }
}

test "a report of a page counts as a HOLDS for MODULES and HISTORY" {
  earlier: List<Text> = ["ERROR east b n T+1 0 S 1 2 3 0", "HOLDS west b n T+2 7 T"]
  site = Site(earlier + ["{each("RETIRED", "STUCK")} west b n T+3 7 S 130"])
  expect site.ask("MODULES") == ["OK 2", "S machine=west slot=7 errors=1", "T removed errors=0"]
  expect site.ask("HISTORY S") == Site(earlier + ["HOLDS west b n T+3 7 S"]).ask("HISTORY S")
}

test "a module may be known only by its sound pages, whose outcomes are listed together" {
  site = Site(["RETIRED m b 1 T 0 S 1000", "RETIRED m b 2 T 0 S 1001", "STUCK m b 3 T 0 S 64"])
  expect site.ask("MODULES") == ["OK 1", "S machine=m slot=0 errors=0"]
  expect site.ask("REPAIRS S") == [
    "OK 3",
    "stuck page=64 faulty=no {at_t}",
    "retired page=1000 faulty=no {at_t}",
    "retired page=1001 faulty=no {at_t}",
  ]
  expect site.trip(0) == ""
}

test "pages are in order of their numbers, however many digits those have" {
  site = Site([8_388_607, 1000, 64, 0, 256].map(page => "RETIRED m b n T 0 S {page}"))
  expect site.ask("REPAIRS S")[1..]
    == [0, 64, 256, 1000, 8_388_607].map(page => "retired page={page} faulty=no {at_t}")
}

// Three points in row 100 of bank 1, and two in the next row.
const row_100: List<Text> = ["1 100 1", "1 100 2", "1 100 3"]
const row_101: List<Text> = ["1 101 10", "1 101 20"]

test "one error next to a failing row is a stray" {
  site = Site(errors_at(row_100 + ["1 101 10"]))
  expect site.ask("ERRORS S").has("stray bank=1 row=101 column=10 reported=1 suppressed=0")
  expect site.pages(4) == "6402,6403"
}

test "two errors next to a failing row make a row of their own, in either order" {
  addresses = row_100 + row_101
  site = Site(errors_at(each(addresses, addresses.reversed())))
  expect site.ask("FAULTS S") == [
    "OK 3",
    "row bank=1 row=100 addresses=3 reported=3 suppressed=0",
    "row bank=1 row=101 addresses=2 reported=2 suppressed=0",
    "strays addresses=0 reported=0 suppressed=0",
  ]
  expect site.ask("ERRORS S")[1..].all(line => line.starts_with("row "))
  expect (site.pages(4), site.trip(4)) == ("6402,6403,6466,6467", "")
  expect (site.pages(3), site.trip(3)) == ("6402,6403", "budget")
}

test "a fault spreads both ways, but goes no further until the next row has three points" {
  addresses = row_100 + row_101 + ["1 99 30", "1 99 40", "1 102 50", "1 102 60"]
  site = Site(errors_at(addresses))
  expect site.ask("FAULTS S") == [
    "OK 4",
    "row bank=1 row=99 addresses=2 reported=2 suppressed=0",
    "row bank=1 row=100 addresses=3 reported=3 suppressed=0",
    "row bank=1 row=101 addresses=2 reported=2 suppressed=0",
    "strays addresses=2 reported=2 suppressed=0",
  ]
  expect site.pages(64) == "6338,6339,6402,6403,6466,6467"

  later = Site(errors_at(addresses + ["1 101 70"]))
  expect later.ask("FAULTS S").has("row bank=1 row=102 addresses=2 reported=2 suppressed=0")
  expect later.pages(64) == "6338,6339,6402,6403,6466,6467,6530,6531"
}

test "two points aren't enough in another bank, two rows away, or next to two more" {
  elsewhere: List<Text> = ["2 101 10", "2 101 20", "1 102 30", "1 102 40"]
  site = Site(errors_at(row_100 + elsewhere + ["5 7 1", "5 7 2", "5 8 3", "5 8 4"]))
  expect site.ask("FAULTS S") == [
    "OK 2",
    "row bank=1 row=100 addresses=3 reported=3 suppressed=0",
    "strays addresses=8 reported=8 suppressed=0",
  ]
}

test "a fault doesn't spread to another module" {
  site = Site(errors_at(row_100, serial: "S1") + errors_at(row_101))
  expect site.ask("FAULTS S") == ["OK 1", "strays addresses=2 reported=2 suppressed=0"]
}

test "the last row of a bank isn't next to the first row of any" {
  last_row: List<Text> = ["0 131071 1", "0 131071 2", "0 131071 3"]
  site =
    Site(errors_at(last_row + ["0 0 4", "0 0 5", "1 0 4", "1 0 5", "0 131070 4", "0 131070 5"]))
  expect site.pages(64) == "8388480,8388481,8388544,8388545"
  expect site.ask("FAULTS S").last() == "strays addresses=4 reported=4 suppressed=0"
}

test "a row that has caught a fault takes in its cells, and is retired like any other" {
  var site = Site(errors_at(row_100 + ["1 101 10", "1 101 10", "1 101 600"]))
  expect site.ask("FAULTS S") == [
    "OK 3",
    "row bank=1 row=100 addresses=3 reported=3 suppressed=0",
    "row bank=1 row=101 addresses=2 reported=3 suppressed=0",
    "strays addresses=0 reported=0 suppressed=0",
  ]

  site.hear(["RETIRED m b 7 T 0 S 6467"])
  expect site.ask("REPAIRS S") == ["OK 1", "retired page=6467 faulty=yes {at_t}"]
  expect [2, 4].map(budget => site.pages(budget)) == ["6466", "6402,6403,6466"]
}

test "a row that has caught a fault is no evidence for a column" {
  addresses = [101, 200, 300, 400, 500].map(row => "1 {row} 7") + ["1 101 8"]
  expect Site(errors_at(addresses)).trip(64) == "column"

  site = Site(errors_at(addresses + row_100))
  expect (site.pages(64), site.trip(64)) == ("6402,6403,6466,6467", "")
  expect site.ask("FAULTS S").last() == "strays addresses=4 reported=4 suppressed=0"
}

test "nor is it for a bank" {
  addresses = List.filled_by(30, i => "1 {200 + i} {200 + i}") + row_101
  expect Site(errors_at(addresses)).trip(64) == "bank"
  expect Site(errors_at(addresses + row_100)).trip(64) == ""
}

test "a storm that gives a row its third point makes its neighbor fail too" {
  var site = Site(errors_at(row_101 + ["1 100 1"]))
  expect site.pages(64) == ""

  site.hear(["ERROR m b 4 T 0 S 1 100 2 5"])
  expect site.pages(64) == "6402,6403,6466,6467"
}

const day = 24h

// Two points in each of the columns from 1 to `count`, a minute apart.
fn storm_across(count: Size) -> List<Text> {
  List.filled_by(count, at => "ERROR m b n T+{60 * (at + 1)} 0 S 0 {10 * (at + 1)} {at + 1} 1")
}

test "an earlier plain error in one of its columns doesn't call off a bank, in either order" {
  expect Site(storm_across(16)).trip(64) == "bank"

  errors = storm_across(16) + errors_at(["0 999 16"], 500s)
  site = Site(each(errors, errors.reversed()))
  expect site.trip(64) == "bank"
  expect site.ask("FAULTS S") == [
    "OK 2",
    "bank bank=0 addresses=17 reported=17 suppressed=16",
    "strays addresses=0 reported=0 suppressed=0",
  ]
}

test "a bank counts one address in each column, the best that first appeared in its week" {
  var site = Site(storm_across(15) + errors_at(["0 998 16", "0 999 16"], 500s))
  expect site.trip(64) == ""

  site.hear(errors_at(["0 160 16"], day * 30, suppressed: 1))
  expect site.trip(64) == ""

  site.hear(errors_at(["0 999 16"], day * 40, suppressed: 1))
  expect site.trip(64) == "bank"
  expect site.ask("FAULTS S") == [
    "OK 2",
    "bank bank=0 addresses=18 reported=19 suppressed=17",
    "strays addresses=0 reported=0 suppressed=0",
  ]
}

test "five single errors in one column, 200 days apart, are strays" {
  errors = [0, 1, 2, 3, 4].flat_map(at => errors_at(["0 {100 * (at + 1)} 7"], day * 200 * at))
  site = Site(errors)
  expect (site.trip(0), site.pages(64)) == ("", "")
  expect site.ask("FAULTS S") == ["OK 1", "strays addresses=5 reported=5 suppressed=0"]

  later = Site(errors + errors_at(["0 100 7"], day * 800))
  expect later.ask("ERRORS S").has("cell bank=0 row=100 column=7 reported=2 suppressed=0")
  expect (later.trip(64), later.pages(64)) == ("", "6400")
}

test "a column needs its points within 90 days, and then takes its errors of any date" {
  four = errors_at(["0 100 7", "0 200 7", "0 300 7", "0 400 7"])
  expect Site(four + errors_at(["0 500 7"], 7_776_001s)).trip(64) == ""

  five = four + errors_at(["0 500 7"], 7_776_000s)
  expect Site(five).trip(64) == "column"

  site = Site(five + errors_at(["0 600 7"], day * -400) + errors_at(["0 700 7"], day * 800))
  expect site.trip(64) == "column"
  expect site.ask("FAULTS S") == [
    "OK 2",
    "column bank=0 column=7 addresses=7 reported=7 suppressed=0",
    "strays addresses=0 reported=0 suppressed=0",
  ]
}

test "a late error can complete a column's 90 days, and its noisy pages stay listed" {
  errors = errors_at(["0 100 7", "0 200 7"], suppressed: 1) + errors_at(["0 300 7"], day * 100)
  site = Site(errors)
  expect site.ask("FAULTS S") == [
    "OK 3",
    "cell bank=0 row=100 column=7 addresses=1 reported=1 suppressed=1",
    "cell bank=0 row=200 column=7 addresses=1 reported=1 suppressed=1",
    "strays addresses=1 reported=1 suppressed=0",
  ]
  expect (site.trip(64), site.pages(64)) == ("", "6400,12800")

  later = Site(errors + errors_at(["0 400 7"], day * 50))
  expect (later.trip(64), later.pages(64)) == ("column", "6400,12800")
  expect later.ask("FAULTS S") == [
    "OK 2",
    "column bank=0 column=7 addresses=4 reported=4 suppressed=2",
    "strays addresses=0 reported=0 suppressed=0",
  ]
}

// One point in each of the columns from 1 to 32, which is just enough for a bank.
fn bank_of_plain_errors(after: Duration) -> List<Text> {
  errors_at(List.filled_by(32, at => "0 {10 * (at + 1)} {at + 1}"), after)
}

test "a late error at a known address can move it out of a bank's week, and call off the trip" {
  expect Site(bank_of_plain_errors(0s)).trip(64) == "bank"

  site = Site(bank_of_plain_errors(0s) + errors_at(["0 10 1"], -604_801s))
  expect (site.trip(64), site.pages(64)) == ("", "640")
  expect site.ask("FAULTS S") == [
    "OK 2",
    "cell bank=0 row=10 column=1 addresses=1 reported=2 suppressed=0",
    "strays addresses=31 reported=31 suppressed=0",
  ]
}

test "a bank that fails takes in a column that had failed long before" {
  column = errors_at([1000, 2000, 3000, 4000, 5000].map(row => "0 {row} 700"))
  expect Site(column).trip(64) == "column"

  site = Site(column + bank_of_plain_errors(day * 400))
  expect site.trip(64) == "bank"
  expect site.ask("FAULTS S") == [
    "OK 2",
    "bank bank=0 addresses=37 reported=37 suppressed=0",
    "strays addresses=0 reported=0 suppressed=0",
  ]
}
