import random
import ./answers
import ./samples

// Records reports that are written without their boot and sequence number.
fn state_after(reports: [Text]) -> State {
  var state = State.new()
  for sequence, text in reports {
    words = text.words().list()
    state.record(report.parse("{words[..2].join(" ")} boot {sequence} {words[2..].join(" ")}"))
  }

  state
}

fn ask(state: State, line: Str) -> List<Text> {
  answer(state, parse(line) else panic("it isn't a question")).lines().map(each => "{each}")
}

test "faults are listed with the strays, and each address names what it belongs to" {
  state = state_after([
    "ERROR m 1 0 S 1 2 3 0",
    "ERROR m 2 0 S 1 2 600 70",
    "ERROR m 3 0 S 0 5 5 0",
    "ERROR m 4 0 S 0 5 5 0",
    "ERROR m 5 0 S 0 1 1 0",
  ])
  expect ask(state, "FAULTS S") == [
    "OK 3",
    "row bank=1 row=2 addresses=2 reported=2 suppressed=70",
    "cell bank=0 row=5 column=5 addresses=1 reported=2 suppressed=0",
    "strays addresses=1 reported=1 suppressed=0",
  ]
  expect ask(state, "ERRORS S") == [
    "OK 4",
    "row bank=1 row=2 column=3 reported=1 suppressed=0",
    "row bank=1 row=2 column=600 reported=1 suppressed=70",
    "cell bank=0 row=5 column=5 reported=2 suppressed=0",
    "stray bank=0 row=1 column=1 reported=1 suppressed=0",
  ]
}

test "a module that was never reported is unknown, and not healthy" {
  state = state_after(["HOLDS m 1 0 S1"])
  expect ask(state, "{each("HISTORY", "FAULTS", "ERRORS", "REPAIRS")} S") == ["ERR unknown-module"]
}

test "errors follow a module to its next machine, and its successor starts clean" {
  state = state_after([
    "ERROR east 1 0 S 1 2 3 0",
    "ERROR east 2 0 S 1 2 4 0",
    "HOLDS east 3 0 T",
    "ERROR west 4 7 S 1 2 5 0",
  ])
  expect ask(state, "FAULTS S")[1] == "row bank=1 row=2 addresses=3 reported=3 suppressed=0"
  expect ask(state, "MODULES")
    == ["OK 2", "S machine=west slot=7 errors=3", "T machine=east slot=0 errors=0"]
  expect ask(state, "HISTORY S") == [
    "OK 2",
    "machine=east slot=0 first=1970-01-01T00:00:01.000Z last=1970-01-01T00:00:02.000Z errors=2",
    "machine=west slot=7 first=1970-01-01T00:00:04.000Z last=1970-01-01T00:00:04.000Z errors=1",
  ]
}

test "a module is removed once its slot is emptied or refilled, even in the same second" {
  later = each("EMPTY m 1 0", "HOLDS m 2 0 T", "ERROR m 2 0 T 0 0 0 0")
  expect ask(state_after(["ERROR m 1 0 S 1 2 3 4", later]), "MODULES")[1] == "S removed errors=5"
}

test "a row is retired where its module is now, or else justifies a trip" {
  state = state_after([
    "ERROR east 1 0 S 1 2 3 9",
    "ERROR west 2 7 S 1 2 4 0",
    "ERROR east 3 0 T 1 1 1 0",
  ])
  expect ask(state, "PAGES 2") == ["OK 1", "S machine=west slot=7 pages=130,131"]
  expect ask(state, "TRIPS 2") == ["OK 0"]
  expect ask(state, "PAGES 1") == ["OK 0"]
  expect ask(state, "TRIPS 1") == ["OK 1", "S machine=west slot=7 reason=budget"]
}

test "a module that has been replaced needs no repair" {
  state = state_after(["ERROR m 1 0 S 1 2 3 9", "HOLDS m 2 0 T"])
  expect ask(state, each("PAGES 9", "TRIPS 0")) == ["OK 0"]
}

test "a budget is a count" {
  expect parse(each("PAGES", "PAGES -1", "TRIPS x", "TRIPS 1 2")) is none
}

test "failing banks and columns are listed, and justify trips" {
  bank = List.filled_by(16, i => "ERROR m 1 0 B 4 {i} {i} 10")
  column = List.filled_by(5, row => "ERROR m 1 1 C 6 {row} 7 0")
  state = state_after(bank + column)
  expect ask(state, "FAULTS B")[1] == "bank bank=4 addresses=16 reported=16 suppressed=160"
  expect ask(state, "FAULTS C")[1] == "column bank=6 column=7 addresses=5 reported=5 suppressed=0"
  expect ask(state, "TRIPS 1000")
    == ["OK 2", "B machine=m slot=0 reason=bank", "C machine=m slot=1 reason=column"]
}

test "years of strays don't hide a bank that then dies within an hour" {
  strays = List.filled_by(1000, i => "ERROR m {i * day.seconds()} 0 S 4 {i} {i} 0")
  burst =
    List.filled_by(2000, i => "ERROR m {1100 * day.seconds() + i} 0 S 4 {2000 + i} {i % 1000} 0")
  expect ask(state_after(strays), "TRIPS 64") == ["OK 0"]
  expect ask(state_after(strays + burst), "TRIPS 64") == ["OK 1", "S machine=m slot=0 reason=bank"]
}

// Returns the reports in their order of arrival, and the state after them.
fn drawn_site(seed: u64, count: Size, attempts: Size = 0) -> (List<report.Report>, State) {
  var rng = random.new(seed), state = State.new()

  // The second batch reuses ids of the first, for different reports.
  first = samples.traffic(edit rng, count)
  sent = samples.with_attempts(edit rng, first, attempts) + samples.traffic(edit rng, count / 8)
  arrivals = samples.as_delivered(edit rng, sent)
  for arrival in arrivals { state.record(report.parse(samples.report_text(arrival))) }
  (arrivals, state)
}

test "after repeated and shuffled reports, every answer is the model's" (
  seed: u64,
  count: u8,
  budget: u8,
) {
  (arrivals, state) = drawn_site(seed, count)
  answers.expect_all(arrivals, budget % 32, line => ask(state, line))
}

test "the drawn sites reach every kind of fault and of answer" {
  var lines = List<Text>()
  for seed in 0..24 {
    (arrivals, state) = drawn_site(u64(seed), 250)
    answers.expect_all(arrivals, seed, line => {
      reply = ask(state, line)
      lines.extend(reply)
      reply
    })
  }

  for start in ["row ", "bank ", "column ", "cell ", "stray "] {
    expect lines.any(line => line.starts_with(start))
  }

  for part in ["removed", "pages=", "reason=bank", "reason=column", "reason=budget"] {
    expect lines.any(line => line.contains(part))
  }
}

// Reports of errors in slot 0 of m, at addresses written as "bank row column".
fn single_errors(serial: Str, addresses: [Text]) -> List<Text> {
  addresses.map(address => "ERROR m 1700000000 0 {serial} {address} 0")
}

fn noisy_cell() -> List<Text> { ["ERROR m 1700000000 0 S 0 9 7 1000"] }

fn noisy_column() -> List<Text> {
  noisy_cell() + single_errors("S", ["0 100 7", "0 101 7", "0 102 7"])
}

test "a noisy page stays listed when its column fails" {
  expect ask(state_after(noisy_cell()), "PAGES 64") == ["OK 1", "S machine=m slot=0 pages=576"]

  state = state_after(noisy_column())
  expect ask(state, "PAGES 64") == ["OK 1", "S machine=m slot=0 pages=576"]
  expect ask(state, "TRIPS 64") == ["OK 1", "S machine=m slot=0 reason=column"]
  expect ask(state, "FAULTS S") == [
    "OK 2",
    "column bank=0 column=7 addresses=4 reported=4 suppressed=1000",
    "strays addresses=0 reported=0 suppressed=0",
  ]
}

test "a column's noisy page competes with rows and cells for a tight budget" {
  row_and_cell = single_errors("S", ["1 2 3", "1 2 4", "1 2 5", "2 0 600", "2 0 600"])
  state = state_after(noisy_column() + row_and_cell)
  expect ask(state, "PAGES 0") == ["OK 0"]
  for (budget, pages) in [(1, "576"), (2, "5,576"), (3, "130,131,576"), (4, "5,130,131,576")] {
    expect ask(state, "PAGES {budget}") == ["OK 1", "S machine=m slot=0 pages={pages}"]
  }

  expect ask(state, "TRIPS {each(0..5)}") == ["OK 1", "S machine=m slot=0 reason=column"]
}

test "an address in a failing bank earns its page with its second error" {
  bank = single_errors("B", List.filled_by(32, i => "0 {i} {i}"))
  expect ask(state_after(bank), "TRIPS 64") == ["OK 1", "B machine=m slot=0 reason=bank"]
  expect ask(state_after(bank), "PAGES 64") == ["OK 0"]

  state = state_after(bank + single_errors("B", ["0 5 5"]))
  expect ask(state, "PAGES 64") == ["OK 1", "B machine=m slot=0 pages=320"]
  expect ask(state, "ERRORS B").has("bank bank=0 row=5 column=5 reported=2 suppressed=0")
}

test "a report of a page counts as a HOLDS for MODULES and HISTORY" {
  earlier: List<Text> = ["ERROR east 1 0 S 1 2 3 0", "HOLDS west 2 7 T"]
  state = state_after(earlier + ["{each("RETIRED", "STUCK")} west 3 7 S 130"])
  expect ask(state, "MODULES") == ["OK 2", "S machine=west slot=7 errors=1", "T removed errors=0"]
  expect ask(state, "HISTORY S") == ask(state_after(earlier + ["HOLDS west 3 7 S"]), "HISTORY S")
}

// ## Retired and stuck pages

const at_t = "time=2023-11-14T22:13:20.000Z"

// Records whole reports, in which a time is written as T or as T+seconds.
fn State.hear(edit self, reports: [Text]) {
  for text in reports {
    var words = text.words().map(word => "{word}")
    words[4] = "{1_700_000_000 + (words[4].cut('+').1?.to_int() else 0)}"
    @record(report.parse(words.join(" ")))
  }
}

test "the greatest number decides about a page, whatever the times and the order of arrival" {
  var state = State.new()
  reports: List<Text> = ["STUCK m b 8 T 0 S 130", "RETIRED m b 7 T+5 0 S 130"]
  state.hear(each(reports, reports.reversed()))
  expect ask(state, "REPAIRS S") == ["OK 1", "stuck page=130 faulty=no {at_t}"]
}

test "a reboot, a move or a removal puts pages back into use" {
  var state = State.new()
  state.hear(["ERROR m b 1 T 0 S 0 1 1 2", "RETIRED m b 2 T 0 S 64"])
  expect ask(state, "REPAIRS S") == ["OK 1", "retired page=64 faulty=yes {at_t}"]

  state.hear([
    each(
      "HOLDS m c 1 T+1 0 S",
      "HOLDS m b 3 T 1 S",
      "HOLDS w b 1 T 0 S",
      "EMPTY m b 3 T 0",
      "HOLDS m b 3 T 0 S1",
    ),
  ])
  expect ask(state, "REPAIRS S") == ["OK 0"]
}

test "a boot's reports hold again once it has the latest word on the module" {
  var state = State.new()
  state.hear(["HOLDS m c 1 T+100 0 S", "RETIRED m b 1 T 0 S 64"])
  expect ask(state, "REPAIRS S") == ["OK 0"]

  state.hear(["HOLDS m b 2 T+200 0 S"])
  expect ask(state, "REPAIRS S") == ["OK 1", "retired page=64 faulty=no {at_t}"]
}

test "a module that comes back to its slot has its earlier reports again, unless the boot is new" {
  var state = State.new()
  state.hear(["RETIRED m b 1 T 0 S 64", "EMPTY m b 2 T+10 0"])
  expect ask(state, "REPAIRS S") == ["OK 0"]

  state.hear(["HOLDS m b 3 T+20 0 S"])
  expect ask(state, "REPAIRS S") == ["OK 1", "retired page=64 faulty=no {at_t}"]

  state.hear(["HOLDS m c 1 T+30 0 S"])
  expect ask(state, "REPAIRS S") == ["OK 0"]
}

test "pages are in order of their numbers, however many digits those have" {
  var state = State.new()
  for sequence, page in [8_388_607, 1000, 64, 0, 256] {
    state.hear(["RETIRED m b {sequence} T 0 S {page}"])
  }

  expect ask(state, "REPAIRS S")[1..]
    == [0, 64, 256, 1000, 8_388_607].map(page => "retired page={page} faulty=no {at_t}")
}

// Returns the pages that are listed for S in slot 0 of m, which is empty if there's no line.
fn pages_of_s(state: State, budget: Size) -> Text {
  only_line(ask(state, "PAGES {budget}"), "S machine=m slot=0 pages=")
}

// Returns the reason for a trip to S in slot 0 of m, which is empty if there's none.
fn trip_to_s(state: State, budget: Size) -> Text {
  only_line(ask(state, "TRIPS {budget}"), "S machine=m slot=0 reason=")
}

fn only_line(reply: [Text], start: Str) -> Text {
  if reply == ["OK 0"] { return "" }
  expect reply.size == 2 and reply[0] == "OK 1" and reply[1].starts_with(start)
  reply[1].trim_prefix(start)
}

test "a stuck page justifies a trip once it's faulty, and until it's retired" {
  var state = State.new()
  state.hear(["STUCK m b 1 T 0 S 64", "ERROR m b 2 T 0 S 0 1 1 0"])
  expect trip_to_s(state, 0) == ""

  state.hear(["ERROR m b 3 T 0 S 0 1 1 0"])
  expect [0, 64].map(budget => trip_to_s(state, budget)) == ["stuck", "stuck"]

  state.hear(["RETIRED m b 4 T 0 S 64"])
  expect [0, 1].map(budget => trip_to_s(state, budget)) == ["budget", ""]
}

test "a budget that was spent on sound pages justifies a trip only when a fault needs it" {
  var state = State.new()
  state.hear(["RETIRED m b 1 T 0 S 1000", "RETIRED m b 2 T 0 S 1001"])
  expect trip_to_s(state, 0) == ""

  state.hear(["ERROR m b 3 T 0 S 0 1 1 1"])
  expect [1, 2, 3].map(budget => trip_to_s(state, budget)) == ["budget", "budget", ""]
}

test "a retired page is listed no more and uses up budget, until a reboot or a move" {
  var state = State.new()
  state.hear(["ERROR m b 1 T 0 S 0 1 1 2"])
  expect pages_of_s(state, 1) == "64"

  state.hear(["RETIRED m b 2 T 0 S 64"])
  expect (pages_of_s(state, 1), trip_to_s(state, 1)) == ("", "")
  expect ask(state, "REPAIRS S") == ["OK 1", "retired page=64 faulty=yes {at_t}"]

  state.hear(["ERROR m b 3 T 0 S 0 2 2 8"])
  expect (pages_of_s(state, 1), trip_to_s(state, 1)) == ("", "budget")
  expect (pages_of_s(state, 2), trip_to_s(state, 2)) == ("128", "")

  for text in ["HOLDS m c 1 T+100 0 S", "RETIRED m b 4 T+50 0 S 128"] {
    state.hear([text])
    expect ask(state, "REPAIRS S") == ["OK 0"]
    expect pages_of_s(state, 2) == "64,128"
  }

  state.hear(["RETIRED m c 2 T+100 0 S 64"])
  expect pages_of_s(state, 2) == "128"

  state.hear(["HOLDS w c 1 T+200 3 S"])
  expect ask(state, "PAGES 2") == ["OK 1", "S machine=w slot=3 pages=64,128"]

  state.hear(["RETIRED w c 2 T+200 3 S 64", "EMPTY w c 3 T+300 3"])
  expect ask(state, "REPAIRS S") == ["OK 0"]
}

test "a row with one page retired or stuck costs only the other, and is worth all of its errors" {
  var state = State.new()
  for at, address in ["1 2 3", "1 2 4", "1 2 5", "2 0 600", "2 0 600"] {
    state.hear(["ERROR m b {at + 1} T 0 S {address} 0"])
  }

  state.hear(["RETIRED m b 6 T 0 S 130"])
  expect [1, 2, 3].map(budget => pages_of_s(state, budget)) == ["", "131", "5,131"]
  expect [2, 3].map(budget => trip_to_s(state, budget)) == ["budget", ""]

  state.hear(["STUCK m b 8 T 0 S 130", "RETIRED m b 7 T+5 0 S 130"])
  expect ask(state, "REPAIRS S") == ["OK 1", "stuck page=130 faulty=yes {at_t}"]
  expect [1, 2].map(budget => pages_of_s(state, budget)) == ["131", "5,131"]
  expect [0, 64].map(budget => trip_to_s(state, budget)) == ["stuck", "stuck"]

  state.hear(["RETIRED m b 9 T 0 S 130"])
  expect trip_to_s(state, 64) == ""
}

test "sound pages that are retired use up budget, but justify no trip by themselves" {
  var state = State.new()
  state.hear(["RETIRED m b 1 T 0 S 1000", "RETIRED m b 2 T 0 S 1001", "STUCK m b 3 T 0 S 64"])
  expect ask(state, "MODULES") == ["OK 1", "S machine=m slot=0 errors=0"]
  expect ask(state, "REPAIRS S") == [
    "OK 3",
    "stuck page=64 faulty=no {at_t}",
    "retired page=1000 faulty=no {at_t}",
    "retired page=1001 faulty=no {at_t}",
  ]
  expect trip_to_s(state, 0) == ""

  state.hear(["ERROR m b 4 T 0 S 0 1 1 0"])
  expect trip_to_s(state, 0) == ""

  state.hear(["ERROR m b 5 T 0 S 0 1 1 0"])
  expect trip_to_s(state, 0) == "stuck"

  state.hear(["RETIRED m b 6 T 0 S 64"])
  expect [0, 1].map(budget => trip_to_s(state, budget)) == ["budget", ""]

  state.hear(["ERROR m b 7 T 0 S 0 2 2 1"])
  expect (pages_of_s(state, 3), trip_to_s(state, 3)) == ("", "budget")
  expect (pages_of_s(state, 4), trip_to_s(state, 4)) == ("128", "")
}

test "a retired page's errors count as ever, and its column still justifies a trip" {
  var state = State.new()
  state.hear(["ERROR m b 1 T 0 S 0 9 7 1000"])
  state.hear(List.filled_by(3, i => "ERROR m b {2 + i} T 0 S 0 {100 + i} 7 0"))
  state.hear(["RETIRED m b 5 T 0 S 576", "ERROR m b 6 T+900 0 S 0 9 7 0"])
  expect (pages_of_s(state, 64), trip_to_s(state, 64)) == ("", "column")
  expect ask(state, "REPAIRS S") == ["OK 1", "retired page=576 faulty=yes {at_t}"]
  expect ask(state, "FAULTS S") == [
    "OK 2",
    "column bank=0 column=7 addresses=4 reported=5 suppressed=1000",
    "strays addresses=0 reported=0 suppressed=0",
  ]
}

test "with retired and stuck pages too, every answer is the model's" (
  seed: u64,
  count: u8,
  attempts: u8,
  budget: u8,
) {
  (arrivals, state) = drawn_site(seed, count, attempts % 64)
  answers.expect_all(arrivals, budget % 32, line => ask(state, line))
}

test "the drawn sites reach every kind of repair and of trip" {
  var lines = List<Text>()
  for seed in 0..48 {
    (arrivals, state) = drawn_site(u64(seed), 30 + 4 * seed, attempts: 30)
    answers.expect_all(arrivals, seed % 12, line => {
      reply = ask(state, line)
      lines.extend(reply)
      reply
    })
  }

  for outcome in ["retired ", "stuck "] {
    for part in ["faulty=yes", "faulty=no"] {
      expect lines.any(line => line.starts_with(outcome) and line.contains(part))
    }
  }

  for part in ["pages=", "reason=column", "reason=stuck", "reason=budget"] {
    expect lines.any(line => line.contains(part))
  }
}

// Each week's errors are louder than the last, so they'd displace the pages that were listed
// before.
test "a machine that follows every list tries no page twice, and stays within the budget" (
  seed: u64,
) {
  var rng = random.new(seed), state = State.new()
  var tried = Set<Int>(), retired = 0
  for week in 0..52 {
    address = "0 {rng.below(16)} {rng.below(1024)}"
    state.hear(["ERROR m b {100 * week} T+{604_800 * week} 0 S {address} {rng.below(2) * week}"])
    for at, page in pages_of_s(state, 8).split(',').filter_map(number => number.to_int()) {
      expect not tried.has(page)
      tried.add(page)

      verb = if rng.below(5) == 0 { "STUCK" } else { "RETIRED" }
      if verb == "RETIRED" { retired += 1 }
      state.hear(["{verb} m b {100 * week + 1 + at} T+{604_800 * week} 0 S {page}"])
    }
  }

  expect 1 <= retired <= 8
}

// ## Faults that spread to the next row

// Three points in row 100 of bank 1, and two in the next row.
const bad_row: List<Text> = ["1 100 1", "1 100 2", "1 100 3"]
const next_row: List<Text> = ["1 101 10", "1 101 20"]

// Returns the state after an error in S at each of these addresses.
fn state_with(addresses: [Text]) -> State {
  var state = State.new()
  for at, address in addresses { state.hear(["ERROR m b {at + 1} T 0 S {address} 0"]) }
  state
}

test "one error next to a failing row is a stray" {
  state = state_with(bad_row + ["1 101 10"])
  expect ask(state, "ERRORS S").has("stray bank=1 row=101 column=10 reported=1 suppressed=0")
  expect pages_of_s(state, 4) == "6402,6403"
}

test "two errors next to a failing row make a row of their own, in either order" {
  addresses = bad_row + next_row
  state = state_with(each(addresses, addresses.reversed()))
  expect ask(state, "FAULTS S") == [
    "OK 3",
    "row bank=1 row=100 addresses=3 reported=3 suppressed=0",
    "row bank=1 row=101 addresses=2 reported=2 suppressed=0",
    "strays addresses=0 reported=0 suppressed=0",
  ]
  expect ask(state, "ERRORS S")[1..].all(line => line.starts_with("row "))
  expect (pages_of_s(state, 4), trip_to_s(state, 4)) == ("6402,6403,6466,6467", "")
  expect (pages_of_s(state, 3), trip_to_s(state, 3)) == ("6402,6403", "budget")
}

test "a fault spreads both ways, but goes no further until the next row has three points" {
  addresses = bad_row + next_row + ["1 99 30", "1 99 40", "1 102 50", "1 102 60"]
  state = state_with(addresses)
  expect ask(state, "FAULTS S") == [
    "OK 4",
    "row bank=1 row=99 addresses=2 reported=2 suppressed=0",
    "row bank=1 row=100 addresses=3 reported=3 suppressed=0",
    "row bank=1 row=101 addresses=2 reported=2 suppressed=0",
    "strays addresses=2 reported=2 suppressed=0",
  ]
  expect pages_of_s(state, 64) == "6338,6339,6402,6403,6466,6467"

  later = state_with(addresses + ["1 101 70"])
  expect ask(later, "FAULTS S").has("row bank=1 row=102 addresses=2 reported=2 suppressed=0")
  expect pages_of_s(later, 64) == "6338,6339,6402,6403,6466,6467,6530,6531"
}

test "two points aren't enough in another bank, two rows away, or next to two more" {
  elsewhere: List<Text> = ["2 101 10", "2 101 20", "1 102 30", "1 102 40"]
  state = state_with(bad_row + elsewhere + ["5 7 1", "5 7 2", "5 8 3", "5 8 4"])
  expect ask(state, "FAULTS S") == [
    "OK 2",
    "row bank=1 row=100 addresses=3 reported=3 suppressed=0",
    "strays addresses=8 reported=8 suppressed=0",
  ]
}

test "a fault doesn't spread to another module" {
  state = state_after(single_errors("S1", bad_row) + single_errors("S", next_row))
  expect ask(state, "FAULTS S") == ["OK 1", "strays addresses=2 reported=2 suppressed=0"]
}

test "the last row of a bank isn't next to the first row of any" {
  last_row: List<Text> = ["0 131071 1", "0 131071 2", "0 131071 3"]
  state = state_with(last_row + ["0 0 4", "0 0 5", "1 0 4", "1 0 5", "0 131070 4", "0 131070 5"])
  expect pages_of_s(state, 64) == "8388480,8388481,8388544,8388545"
  expect ask(state, "FAULTS S").last() == "strays addresses=4 reported=4 suppressed=0"
}

test "a row that has caught a fault takes in its cells, and is retired like any other" {
  var state = state_with(bad_row + ["1 101 10", "1 101 10", "1 101 600"])
  expect ask(state, "FAULTS S") == [
    "OK 3",
    "row bank=1 row=100 addresses=3 reported=3 suppressed=0",
    "row bank=1 row=101 addresses=2 reported=3 suppressed=0",
    "strays addresses=0 reported=0 suppressed=0",
  ]

  state.hear(["RETIRED m b 7 T 0 S 6467"])
  expect ask(state, "REPAIRS S") == ["OK 1", "retired page=6467 faulty=yes {at_t}"]
  expect [2, 4].map(budget => pages_of_s(state, budget)) == ["6466", "6402,6403,6466"]
}

test "a row that has caught a fault is no evidence for a column" {
  addresses = [101, 200, 300, 400, 500].map(row => "1 {row} 7") + ["1 101 8"]
  expect trip_to_s(state_with(addresses), 64) == "column"

  state = state_with(addresses + bad_row)
  expect (pages_of_s(state, 64), trip_to_s(state, 64)) == ("6402,6403,6466,6467", "")
  expect ask(state, "FAULTS S").last() == "strays addresses=4 reported=4 suppressed=0"
}

test "nor is it for a bank" {
  addresses = List.filled_by(30, i => "1 {200 + i} {200 + i}") + next_row
  expect trip_to_s(state_with(addresses), 64) == "bank"
  expect trip_to_s(state_with(addresses + bad_row), 64) == ""
}

test "a storm that gives a row its third point makes its neighbor fail too" {
  var state = state_with(next_row + ["1 100 1"])
  expect pages_of_s(state, 64) == ""

  state.hear(["ERROR m b 4 T 0 S 1 100 2 5"])
  expect pages_of_s(state, 64) == "6402,6403,6466,6467"
}

// ## When the evidence for a bank or a column appeared

const day = 24h

// A report of an error in S, at an address written as "bank row column", this long after T.
fn error_at(address: Str, after: Duration = 0s, suppressed: Size = 0) -> Text {
  "ERROR m {1_700_000_000 + after.seconds()} 0 S {address} {suppressed}"
}

// Two points in each of the columns from 1 to `count`, a minute apart.
fn storm_across(count: Size) -> List<Text> {
  List.filled_by(count, at => error_at("0 {10 * (at + 1)} {at + 1}", 1m * (at + 1), suppressed: 1))
}

test "an earlier plain error in one of its columns doesn't call off a bank, in either order" {
  expect trip_to_s(state_after(storm_across(16)), 64) == "bank"

  errors = storm_across(16) + [error_at("0 999 16", 500s)]
  state = state_after(each(errors, errors.reversed()))
  expect trip_to_s(state, 64) == "bank"
  expect ask(state, "FAULTS S") == [
    "OK 2",
    "bank bank=0 addresses=17 reported=17 suppressed=16",
    "strays addresses=0 reported=0 suppressed=0",
  ]
}

test "a bank counts one address in each column, the best that first appeared in its week" {
  var errors = storm_across(15) + [error_at("0 998 16", 500s), error_at("0 999 16", 500s)]
  expect trip_to_s(state_after(errors), 64) == ""

  errors.push(error_at("0 160 16", day * 30, suppressed: 1))
  expect trip_to_s(state_after(errors), 64) == ""

  errors.push(error_at("0 999 16", day * 40, suppressed: 1))
  expect trip_to_s(state_after(errors), 64) == "bank"
  expect ask(state_after(errors), "FAULTS S") == [
    "OK 2",
    "bank bank=0 addresses=18 reported=19 suppressed=17",
    "strays addresses=0 reported=0 suppressed=0",
  ]
}

test "five single errors in one column, 200 days apart, are strays" {
  errors = List.filled_by(5, at => error_at("0 {100 * (at + 1)} 7", day * 200 * at))
  state = state_after(errors)
  expect (trip_to_s(state, 0), pages_of_s(state, 64)) == ("", "")
  expect ask(state, "FAULTS S") == ["OK 1", "strays addresses=5 reported=5 suppressed=0"]

  later = state_after(errors + [error_at("0 100 7", day * 800)])
  expect ask(later, "ERRORS S").has("cell bank=0 row=100 column=7 reported=2 suppressed=0")
  expect (trip_to_s(later, 64), pages_of_s(later, 64)) == ("", "6400")
}

test "a column needs its points within 90 days, and then takes its errors of any date" {
  four = [100, 200, 300, 400].map(row => error_at("0 {row} 7"))
  expect trip_to_s(state_after(four + [error_at("0 500 7", 7_776_001s)]), 64) == ""

  five = four + [error_at("0 500 7", 7_776_000s)]
  expect trip_to_s(state_after(five), 64) == "column"

  state = state_after(five + [error_at("0 600 7", day * -400), error_at("0 700 7", day * 800)])
  expect trip_to_s(state, 64) == "column"
  expect ask(state, "FAULTS S") == [
    "OK 2",
    "column bank=0 column=7 addresses=7 reported=7 suppressed=0",
    "strays addresses=0 reported=0 suppressed=0",
  ]
}

test "a late error can complete a column's 90 days, and its noisy pages stay listed" {
  errors =
    [100, 200].map(row => error_at("0 {row} 7", suppressed: 1)) + [error_at("0 300 7", day * 100)]
  state = state_after(errors)
  expect ask(state, "FAULTS S") == [
    "OK 3",
    "cell bank=0 row=100 column=7 addresses=1 reported=1 suppressed=1",
    "cell bank=0 row=200 column=7 addresses=1 reported=1 suppressed=1",
    "strays addresses=1 reported=1 suppressed=0",
  ]
  expect (trip_to_s(state, 64), pages_of_s(state, 64)) == ("", "6400,12800")

  later = state_after(errors + [error_at("0 400 7", day * 50)])
  expect (trip_to_s(later, 64), pages_of_s(later, 64)) == ("column", "6400,12800")
  expect ask(later, "FAULTS S") == [
    "OK 2",
    "column bank=0 column=7 addresses=4 reported=4 suppressed=2",
    "strays addresses=0 reported=0 suppressed=0",
  ]
}

// One point in each of the columns from 1 to 32, which is just enough for a bank.
fn bank_of_plain_errors(after: Duration) -> List<Text> {
  List.filled_by(32, at => error_at("0 {10 * (at + 1)} {at + 1}", after))
}

test "a late error at a known address can move it out of a bank's week, and call off the trip" {
  expect trip_to_s(state_after(bank_of_plain_errors(0s)), 64) == "bank"

  state = state_after(bank_of_plain_errors(0s) + [error_at("0 10 1", -604_801s)])
  expect (trip_to_s(state, 64), pages_of_s(state, 64)) == ("", "640")
  expect ask(state, "FAULTS S") == [
    "OK 2",
    "cell bank=0 row=10 column=1 addresses=1 reported=2 suppressed=0",
    "strays addresses=31 reported=31 suppressed=0",
  ]
}

test "a bank that fails takes in a column that had failed long before" {
  column = [1000, 2000, 3000, 4000, 5000].map(row => error_at("0 {row} 700"))
  expect trip_to_s(state_after(column), 64) == "column"

  state = state_after(column + bank_of_plain_errors(day * 400))
  expect trip_to_s(state, 64) == "bank"
  expect ask(state, "FAULTS S") == [
    "OK 2",
    "bank bank=0 addresses=37 reported=37 suppressed=0",
    "strays addresses=0 reported=0 suppressed=0",
  ]
}

// ## A clock that is set back

test "after a clock is set back, the old boot's pages stay retired until a later HOLDS" {
  var state = state_with(bad_row)
  state.hear(["RETIRED m b 4 T+240 0 S 6402", "RETIRED m b 5 T+240 0 S 6403"])
  state.hear(["HOLDS m c 1 T+120 0 S"])
  expect pages_of_s(state, 64) == ""

  state.hear(["HOLDS m c 2 T+720 0 S"])
  expect pages_of_s(state, 64) == "6402,6403"
  expect ask(state, "REPAIRS S") == ["OK 0"]
  expect ask(state, "HISTORY S")[0] == "OK 1"
}
