// When the evidence for a bank or a column has to have appeared.
import ./sites { Site, errors_at }

const day = 24h

// ## A bank's 7 days

// Two points in each of the columns from 1 to `count`, a minute apart.
fn storm_across(count: Size) -> List<Text> {
  List.filled_by(count, at => "ERROR m b n T+{60 * (at + 1)} 0 S 0 {10 * (at + 1)} {at + 1} 1")
}

// One point in each of the columns from 1 to 32, which is just enough for a bank.
fn bank_of_plain_errors(after: Duration) -> List<Text> {
  errors_at(List.filled_by(32, at => "0 {10 * (at + 1)} {at + 1}"), after)
}

test "years of strays don't hide a bank that then dies within an hour" {
  strays = List.filled_by(1000, i => "ERROR m b n T+{i * day.seconds()} 0 S 4 {i} {i} 0")
  burst = List.filled_by(
    2000,
    i => "ERROR m b n T+{1100 * day.seconds() + i} 0 S 4 {2000 + i} {i % 1000} 0",
  )
  expect Site(strays).ask("TRIPS 64") == ["OK 0"]
  expect Site(strays + burst).ask("TRIPS 64") == ["OK 1", "S machine=m slot=0 reason=bank"]
}

test "an earlier plain error in one of its columns doesn't call off a bank, in either order" {
  expect Site(storm_across(16)).trip(64) == "bank"

  errors = storm_across(16) + errors_at(["0 999 16"], 500s)
  site = Site(each(errors, errors.reversed()))
  expect site.trip(64) == "bank"
  expect site.ask("FAULTS S") == [
    "OK 2",
    "bank bank=0 addresses=17 reported=17 suppressed=16",
    "strays addresses=0 reported=0 suppressed=0",
  ]
}

test "a bank counts one address in each column, the best that first appeared in its week" {
  var site = Site(storm_across(15) + errors_at(["0 998 16", "0 999 16"], 500s))
  expect site.trip(64) == ""

  site.hear(errors_at(["0 160 16"], day * 30, suppressed: 1))
  expect site.trip(64) == ""

  site.hear(errors_at(["0 999 16"], day * 40, suppressed: 1))
  expect site.trip(64) == "bank"
  expect site.ask("FAULTS S") == [
    "OK 2",
    "bank bank=0 addresses=18 reported=19 suppressed=17",
    "strays addresses=0 reported=0 suppressed=0",
  ]
}

test "a late error at a known address can move it out of a bank's week, and call off the trip" {
  expect Site(bank_of_plain_errors(0s)).trip(64) == "bank"

  site = Site(bank_of_plain_errors(0s) + errors_at(["0 10 1"], -604_801s))
  expect (site.trip(64), site.pages(64)) == ("", "640")
  expect site.ask("FAULTS S") == [
    "OK 2",
    "cell bank=0 row=10 column=1 addresses=1 reported=2 suppressed=0",
    "strays addresses=31 reported=31 suppressed=0",
  ]
}

test "a bank that fails takes in a column that had failed long before" {
  column = errors_at([1000, 2000, 3000, 4000, 5000].map(row => "0 {row} 700"))
  expect Site(column).trip(64) == "column"

  site = Site(column + bank_of_plain_errors(day * 400))
  expect site.trip(64) == "bank"
  expect site.ask("FAULTS S") == [
    "OK 2",
    "bank bank=0 addresses=37 reported=37 suppressed=0",
    "strays addresses=0 reported=0 suppressed=0",
  ]
}

// ## A column's 90 days

test "five single errors in one column, 200 days apart, are strays" {
  errors = [0, 1, 2, 3, 4].flat_map(at => errors_at(["0 {100 * (at + 1)} 7"], day * 200 * at))
  site = Site(errors)
  expect (site.trip(0), site.pages(64)) == ("", "")
  expect site.ask("FAULTS S") == ["OK 1", "strays addresses=5 reported=5 suppressed=0"]

  later = Site(errors + errors_at(["0 100 7"], day * 800))
  expect later.ask("ERRORS S").has("cell bank=0 row=100 column=7 reported=2 suppressed=0")
  expect (later.trip(64), later.pages(64)) == ("", "6400")
}

test "a column needs its points within 90 days, and then takes its errors of any date" {
  four = errors_at(["0 100 7", "0 200 7", "0 300 7", "0 400 7"])
  expect Site(four + errors_at(["0 500 7"], 7_776_001s)).trip(64) == ""

  five = four + errors_at(["0 500 7"], 7_776_000s)
  expect Site(five).trip(64) == "column"

  site = Site(five + errors_at(["0 600 7"], day * -400) + errors_at(["0 700 7"], day * 800))
  expect site.trip(64) == "column"
  expect site.ask("FAULTS S") == [
    "OK 2",
    "column bank=0 column=7 addresses=7 reported=7 suppressed=0",
    "strays addresses=0 reported=0 suppressed=0",
  ]
}

test "a late error can complete a column's 90 days, and its noisy pages stay listed" {
  errors = errors_at(["0 100 7", "0 200 7"], suppressed: 1) + errors_at(["0 300 7"], day * 100)
  site = Site(errors)
  expect site.ask("FAULTS S") == [
    "OK 3",
    "cell bank=0 row=100 column=7 addresses=1 reported=1 suppressed=1",
    "cell bank=0 row=200 column=7 addresses=1 reported=1 suppressed=1",
    "strays addresses=1 reported=1 suppressed=0",
  ]
  expect (site.trip(64), site.pages(64)) == ("", "6400,12800")

  later = Site(errors + errors_at(["0 400 7"], day * 50))
  expect (later.trip(64), later.pages(64)) == ("column", "6400,12800")
  expect later.ask("FAULTS S") == [
    "OK 2",
    "column bank=0 column=7 addresses=4 reported=4 suppressed=2",
    "strays addresses=0 reported=0 suppressed=0",
  ]
}
