import random
import ./answers
import ./samples
import ./sites { Site, at_t }

test "a budget is a count" {
  expect parse(each("PAGES", "PAGES -1", "TRIPS x", "TRIPS 1 2")) is none
}

test "a module that was never reported is unknown, and not healthy" {
  site = Site(["HOLDS m b n T+1 0 S1"])
  expect site.ask("{each("HISTORY", "FAULTS", "ERRORS", "REPAIRS")} S") == ["ERR unknown-module"]
}

// ## FAULTS and ERRORS

test "faults are listed with the strays, and each address names what it belongs to" {
  site = Site([
    "ERROR m b n T+1 0 S 1 2 3 0",
    "ERROR m b n T+2 0 S 1 2 600 70",
    "ERROR m b n T+3 0 S 0 5 5 0",
    "ERROR m b n T+4 0 S 0 5 5 0",
    "ERROR m b n T+5 0 S 0 1 1 0",
  ])
  expect site.ask("FAULTS S") == [
    "OK 3",
    "row bank=1 row=2 addresses=2 reported=2 suppressed=70",
    "cell bank=0 row=5 column=5 addresses=1 reported=2 suppressed=0",
    "strays addresses=1 reported=1 suppressed=0",
  ]
  expect site.ask("ERRORS S") == [
    "OK 4",
    "row bank=1 row=2 column=3 reported=1 suppressed=0",
    "row bank=1 row=2 column=600 reported=1 suppressed=70",
    "cell bank=0 row=5 column=5 reported=2 suppressed=0",
    "stray bank=0 row=1 column=1 reported=1 suppressed=0",
  ]
}

test "failing banks and columns are listed, and justify trips" {
  bank = List.filled_by(16, i => "ERROR m b n T+1 0 B 4 {i} {i} 10")
  column = List.filled_by(5, row => "ERROR m b n T+1 1 C 6 {row} 7 0")
  site = Site(bank + column)
  expect site.ask("FAULTS B")[1] == "bank bank=4 addresses=16 reported=16 suppressed=160"
  expect site.ask("FAULTS C")[1] == "column bank=6 column=7 addresses=5 reported=5 suppressed=0"
  expect site.ask("TRIPS 1000")
    == ["OK 2", "B machine=m slot=0 reason=bank", "C machine=m slot=1 reason=column"]
}

// ## MODULES and HISTORY

test "errors follow a module to its next machine, and its successor starts clean" {
  site = Site([
    "ERROR east b n T+1 0 S 1 2 3 0",
    "ERROR east b n T+2 0 S 1 2 4 0",
    "HOLDS east b n T+3 0 T",
    "ERROR west b n T+4 7 S 1 2 5 0",
  ])
  expect site.ask("FAULTS S")[1] == "row bank=1 row=2 addresses=3 reported=3 suppressed=0"
  expect site.ask("MODULES")
    == ["OK 2", "S machine=west slot=7 errors=3", "T machine=east slot=0 errors=0"]
  expect site.ask("HISTORY S") == [
    "OK 2",
    "machine=east slot=0 first=2023-11-14T22:13:21.000Z last=2023-11-14T22:13:22.000Z errors=2",
    "machine=west slot=7 first=2023-11-14T22:13:24.000Z last=2023-11-14T22:13:24.000Z errors=1",
  ]
}

test "a module is removed once its slot is emptied or refilled, even in the same second" {
  later = each("EMPTY m b n T+1 0", "HOLDS m b n T+2 0 T", "ERROR m b n T+2 0 T 0 0 0 0")
  expect Site(["ERROR m b n T+1 0 S 1 2 3 4", later]).ask("MODULES")[1] == "S removed errors=5"
}

test "a report of a page counts as a HOLDS for MODULES and HISTORY" {
  earlier: List<Text> = ["ERROR east b n T+1 0 S 1 2 3 0", "HOLDS west b n T+2 7 T"]
  site = Site(earlier + ["{each("RETIRED", "STUCK")} west b n T+3 7 S 130"])
  expect site.ask("MODULES") == ["OK 2", "S machine=west slot=7 errors=1", "T removed errors=0"]
  expect site.ask("HISTORY S") == Site(earlier + ["HOLDS west b n T+3 7 S"]).ask("HISTORY S")
}

// ## REPAIRS

test "a module may be known only by its sound pages, whose outcomes are listed together" {
  site = Site(["RETIRED m b 1 T 0 S 1000", "RETIRED m b 2 T 0 S 1001", "STUCK m b 3 T 0 S 64"])
  expect site.ask("MODULES") == ["OK 1", "S machine=m slot=0 errors=0"]
  expect site.ask("REPAIRS S") == [
    "OK 3",
    "stuck page=64 faulty=no {at_t}",
    "retired page=1000 faulty=no {at_t}",
    "retired page=1001 faulty=no {at_t}",
  ]
  expect site.trip(0) == ""
}

test "pages are in order of their numbers, however many digits those have" {
  site = Site([8_388_607, 1000, 64, 0, 256].map(page => "RETIRED m b n T 0 S {page}"))
  expect site.ask("REPAIRS S")[1..]
    == [0, 64, 256, 1000, 8_388_607].map(page => "retired page={page} faulty=no {at_t}")
}

// ## All answers, against the model

// Draws a site, compares every answer with the model's, and returns all of their lines.
fn checked_answers(seed: u64, count: Size, attempts: Size, budget: Size) -> List<Text> {
  var rng = random.new(seed)

  // The second batch reuses ids of the first, for different reports.
  first = samples.traffic(edit rng, count)
  sent = samples.with_attempts(edit rng, first, attempts) + samples.traffic(edit rng, count / 8)
  arrivals = samples.as_delivered(edit rng, sent)
  site = Site(arrivals.map(samples.report_text))

  var lines = List<Text>()
  answers.expect_all(arrivals, budget, question => {
    reply = site.ask(question)
    lines.extend(reply)
    reply
  })

  lines
}

test "after repeated and shuffled reports, every answer is the model's" (
  seed: u64,
  count: u8,
  attempts: u8,
  budget: u8,
) {
  for page_reports in [0, attempts % 64] {
    _ = checked_answers(seed, count, page_reports, budget % 32)
  }
}

test "the drawn sites reach every kind of fault, of repair and of trip" {
  var plain = List<Text>(), with_pages = List<Text>()
  for seed in 0..24 {
    plain += checked_answers(u64(seed), 250, attempts: 0, budget: seed)
  }

  for seed in 0..48 {
    with_pages += checked_answers(u64(seed), 30 + 4 * seed, attempts: 30, budget: seed % 12)
  }

  for start in ["row ", "bank ", "column ", "cell ", "stray "] {
    expect plain.any(line => line.starts_with(start))
  }

  for part in ["removed", "pages=", "reason=bank", "reason=column", "reason=budget"] {
    expect plain.any(line => line.contains(part))
  }

  for outcome in ["retired ", "stuck "] {
    for part in ["faulty=yes", "faulty=no"] {
      expect with_pages.any(line => line.starts_with(outcome) and line.contains(part))
    }
  }

  for part in ["pages=", "reason=column", "reason=stuck", "reason=budget"] {
    expect with_pages.any(line => line.contains(part))
  }
}
