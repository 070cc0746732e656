// The pages and trips that follow from a site's reports.
import random
import ./sites { Site, at_t, errors_at }

test "a row is retired where its module is now, or else justifies a trip" {
  site = Site([
    "ERROR east b n T+1 0 S 1 2 3 9",
    "ERROR west b n T+2 7 S 1 2 4 0",
    "ERROR east b n T+3 0 T 1 1 1 0",
  ])
  expect site.ask("PAGES 2") == ["OK 1", "S machine=west slot=7 pages=130,131"]
  expect site.ask("TRIPS 2") == ["OK 0"]
  expect site.ask("PAGES 1") == ["OK 0"]
  expect site.ask("TRIPS 1") == ["OK 1", "S machine=west slot=7 reason=budget"]
}

test "a module that has been replaced needs no repair" {
  site = Site(["ERROR m b n T+1 0 S 1 2 3 9", "HOLDS m b n T+2 0 T"])
  expect site.ask(each("PAGES 9", "TRIPS 0")) == ["OK 0"]
}

// ## Noisy addresses in columns and banks

fn noisy_cell() -> List<Text> { errors_at(["0 9 7"], suppressed: 1000) }

fn noisy_column() -> List<Text> { noisy_cell() + errors_at(["0 100 7", "0 101 7", "0 102 7"]) }

test "a noisy page stays listed when its column fails" {
  expect Site(noisy_cell()).ask("PAGES 64") == ["OK 1", "S machine=m slot=0 pages=576"]

  site = Site(noisy_column())
  expect site.ask("PAGES 64") == ["OK 1", "S machine=m slot=0 pages=576"]
  expect site.ask("TRIPS 64") == ["OK 1", "S machine=m slot=0 reason=column"]
  expect site.ask("FAULTS S") == [
    "OK 2",
    "column bank=0 column=7 addresses=4 reported=4 suppressed=1000",
    "strays addresses=0 reported=0 suppressed=0",
  ]
}

test "a column's noisy page competes with rows and cells for a tight budget" {
  row_and_cell = errors_at(["1 2 3", "1 2 4", "1 2 5", "2 0 600", "2 0 600"])
  site = Site(noisy_column() + row_and_cell)
  expect site.ask("PAGES 0") == ["OK 0"]
  for (budget, pages) in [(1, "576"), (2, "5,576"), (3, "130,131,576"), (4, "5,130,131,576")] {
    expect site.ask("PAGES {budget}") == ["OK 1", "S machine=m slot=0 pages={pages}"]
  }

  expect site.ask("TRIPS {each(0..5)}") == ["OK 1", "S machine=m slot=0 reason=column"]
}

test "an address in a failing bank earns its page with its second error" {
  bank = errors_at(List.filled_by(32, i => "0 {i} {i}"), serial: "B")
  expect Site(bank).ask("TRIPS 64") == ["OK 1", "B machine=m slot=0 reason=bank"]
  expect Site(bank).ask("PAGES 64") == ["OK 0"]

  site = Site(bank + errors_at(["0 5 5"], serial: "B"))
  expect site.ask("PAGES 64") == ["OK 1", "B machine=m slot=0 pages=320"]
  expect site.ask("ERRORS B").has("bank bank=0 row=5 column=5 reported=2 suppressed=0")
}

// ## Retired and stuck pages

test "a retired page is listed no more and uses up budget, until a reboot or a move" {
  var site = Site(["ERROR m b 1 T 0 S 0 1 1 2"])
  expect site.pages(1) == "64"

  site.hear(["RETIRED m b 2 T 0 S 64"])
  expect (site.pages(1), site.trip(1)) == ("", "")
  expect site.ask("REPAIRS S") == ["OK 1", "retired page=64 faulty=yes {at_t}"]

  site.hear(["ERROR m b 3 T 0 S 0 2 2 8"])
  expect (site.pages(1), site.trip(1)) == ("", "budget")
  expect (site.pages(2), site.trip(2)) == ("128", "")

  for text in ["HOLDS m c 1 T+100 0 S", "RETIRED m b 4 T+50 0 S 128"] {
    site.hear([text])
    expect site.ask("REPAIRS S") == ["OK 0"]
    expect site.pages(2) == "64,128"
  }

  site.hear(["RETIRED m c 2 T+100 0 S 64"])
  expect site.pages(2) == "128"

  site.hear(["HOLDS w c 1 T+200 3 S"])
  expect site.ask("PAGES 2") == ["OK 1", "S machine=w slot=3 pages=64,128"]

  site.hear(["RETIRED w c 2 T+200 3 S 64", "EMPTY w c 3 T+300 3"])
  expect site.ask("REPAIRS S") == ["OK 0"]
}

test "a retired page's errors count as ever, and its column still justifies a trip" {
  var site = Site(noisy_column())
  site.hear(["RETIRED m b 5 T 0 S 576", "ERROR m b 6 T+900 0 S 0 9 7 0"])
  expect (site.pages(64), site.trip(64)) == ("", "column")
  expect site.ask("REPAIRS S") == ["OK 1", "retired page=576 faulty=yes {at_t}"]
  expect site.ask("FAULTS S") == [
    "OK 2",
    "column bank=0 column=7 addresses=4 reported=5 suppressed=1000",
    "strays addresses=0 reported=0 suppressed=0",
  ]
}

test "a row with one page retired or stuck costs only the other, and is worth all of its errors" {
  var site = Site(errors_at(["1 2 3", "1 2 4", "1 2 5", "2 0 600", "2 0 600"]))
  site.hear(["RETIRED m b 6 T 0 S 130"])
  expect [1, 2, 3].map(budget => site.pages(budget)) == ["", "131", "5,131"]
  expect [2, 3].map(budget => site.trip(budget)) == ["budget", ""]

  site.hear(["STUCK m b 8 T 0 S 130", "RETIRED m b 7 T+5 0 S 130"])
  expect site.ask("REPAIRS S") == ["OK 1", "stuck page=130 faulty=yes {at_t}"]
  expect [1, 2].map(budget => site.pages(budget)) == ["131", "5,131"]
  expect [0, 64].map(budget => site.trip(budget)) == ["stuck", "stuck"]

  site.hear(["RETIRED m b 9 T 0 S 130"])
  expect site.trip(64) == ""
}

test "a stuck page justifies a trip once it's faulty, and until it's retired" {
  var site = Site(["STUCK m b 1 T 0 S 64", "ERROR m b 2 T 0 S 0 1 1 0"])
  expect site.trip(0) == ""

  site.hear(["ERROR m b 3 T 0 S 0 1 1 0"])
  expect [0, 64].map(budget => site.trip(budget)) == ["stuck", "stuck"]

  site.hear(["RETIRED m b 4 T 0 S 64"])
  expect [0, 1].map(budget => site.trip(budget)) == ["budget", ""]
}

test "a budget that was spent on sound pages justifies a trip only when a fault needs it" {
  var site = Site(["RETIRED m b 1 T 0 S 1000", "RETIRED m b 2 T 0 S 1001"])
  expect site.trip(0) == ""

  site.hear(["ERROR m b 3 T 0 S 0 1 1 1"])
  expect [1, 2, 3].map(budget => site.trip(budget)) == ["budget", "budget", ""]

  site.hear(["RETIRED m b 4 T 0 S 64"])
  expect [0, 1].map(budget => site.trip(budget)) == ["budget", ""]

  site.hear(["ERROR m b 5 T 0 S 0 2 2 1"])
  expect (site.pages(3), site.trip(3)) == ("", "budget")
  expect (site.pages(4), site.trip(4)) == ("128", "")
}

// Each week's errors are louder than the last, so they'd displace the pages that were listed
// before.
test "a machine that follows every list tries no page twice, and stays within the budget" (
  seed: u64,
) {
  var rng = random.new(seed), site = Site([])
  var tried = Set<Int>(), retired = 0
  for week in 0..52 {
    address = "0 {rng.below(16)} {rng.below(1024)}"
    site.hear(["ERROR m b {100 * week} T+{604_800 * week} 0 S {address} {rng.below(2) * week}"])
    for at, page in site.pages(8).split(',').filter_map(number => number.to_int()) {
      expect not tried.has(page)
      tried.add(page)

      verb = if rng.below(5) == 0 { "STUCK" } else { "RETIRED" }
      if verb == "RETIRED" { retired += 1 }
      site.hear(["{verb} m b {100 * week + 1 + at} T+{604_800 * week} 0 S {page}"])
    }
  }

  expect 1 <= retired <= 8
}
