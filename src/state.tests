import ./whereabouts { Place }

// Returns whether the store's rules allow this edit of a State that has one error.
fn is_allowed(make_edit: fn(edit State)) -> Bool {
  var before = State.new()
  before.record(report.parse("ERROR m b 1 1000 0 S 1 2 3 0"))

  var after = copy before, tx = saved_state.fake_tx("", Moment.epoch())
  make_edit(edit after)
  saved_state.run_rules(before, after, edit tx)
  tx.broken_rule is none
}

const one_error = Tally { reported: 1, first_seen: Moment.epoch() }
const its_address = Address { bank: 1, row: 2, column: 3 }

expect is_allowed(_ => {})

test "an error can't be moved to another module" {
  expect not is_allowed(state => {
    state.tallies.remove(("S", its_address))
    state.tallies.put(("T", its_address), one_error)
  })
}

test "an error can't be counted without going into a history" {
  expect not is_allowed(state => state.tallies.put(("T", its_address), one_error))
}

test "an address dates from its earliest error, whenever that report arrives" {
  var state = State.new()
  for time in [20, 10, 30] {
    state.record(report.parse("ERROR m b {time} {time} 0 S 1 2 3 0"))
  }

  expect state.spots("S")[0].tally.first_seen == Moment.from_seconds(10)
}

test "a report that reuses an id is ignored, whatever it says" {
  var state = State.new()
  state.record(report.parse("ERROR m b 1 0 0 S 1 2 3 0"))
  state.record(
    report.parse(
      each("ERROR m b 1 9 7 S 1 2 4 5", "HOLDS m b 1 9 7 S", "HOLDS m b 1 9 0 T", "EMPTY m b 1 9 0")
    )
  )
  expect state.spots("S") == [Spot { address: its_address, tally: one_error }]
  expect state.whereabouts.installed() == [("S", Place { machine: "m", slot: 0 })]
}

// S is in slot 0 of m, where a report of an error at 1 2 3 has just filled it.
fn with_full_module() -> State {
  var state = State.new()
  for row in 0..99_999 {
    state.tallies.put(("S", Address { bank: 0, row, column: 0 }), one_error)
  }

  expect not state.is_full("S")

  state.record(report.parse("ERROR m b 1 10 0 S 1 2 3 0"))
  expect state.is_full("S")
  state
}

test "a full module takes no error, even at a known address, and a refusal leaves no trace" {
  var state = with_full_module()
  spots = state.spots("S")
  history = state.whereabouts.history("S")
  for address in ["1 2 3", "1 2 4"] {
    refused = report.parse("ERROR west b 1 20 7 S {address} 0")
    expect state.record(refused) fails ModuleFull {}
    expect not state.receipts.has(refused.id)
  }

  expect state.spots("S") == spots
  expect state.whereabouts.history("S") == history
  expect state.whereabouts.place_of("S") == Place { machine: "m", slot: 0 }
}

test "a full module can still be moved and removed, and stays full" {
  var state = with_full_module()
  state.record(report.parse("HOLDS west b 1 20 7 S"))
  expect state.whereabouts.place_of("S") == Place { machine: "west", slot: 7 }

  state.record(report.parse(each("EMPTY west b 2 30 7", "ERROR west b 2 30 7 S2 1 2 3 0")))
  expect state.whereabouts.place_of("S") is none
  expect state.is_full("S")
}

test "a full module takes reports of its pages" {
  var state = with_full_module()
  state.record(report.parse("{each("RETIRED", "STUCK")} west b 1 20 7 S 130"))
  expect state.whereabouts.place_of("S") == Place { machine: "west", slot: 7 }
}

test "a slot can report 100,000 pages of a module in one boot, and a refusal leaves no trace" {
  set_time_limit(120s)
  var state = State.new()
  for page in 0..100_000 {
    verb = if page % 2 == 0 { "RETIRED" } else { "STUCK" }
    state.record(report.parse("{verb} m b {page} 10 0 S {page}"))
  }

  history = state.whereabouts.history("S")
  for verb in ["RETIRED", "STUCK"] {
    refused = report.parse("{verb} m b 100000 20 0 S 100000")
    expect state.record(refused) fails TooManyPages {}
    expect not state.receipts.has(refused.id)
  }

  expect state.whereabouts.history("S") == history
  expect state.attempts.deciding.size() == 100_000

  // A repeat, a known page, an error, and any other boot, machine, slot or module are all taken.
  for text in [
    "RETIRED m b 0 20 0 S 100000",
    "STUCK m b 100000 20 0 S 8",
    "ERROR m b 100001 20 0 S 1 2 3 0",
    "RETIRED m b1 0 20 0 S 100000",
    "RETIRED m1 b 0 20 0 S 100000",
    "RETIRED m b 100002 20 1 S 100000",
    "RETIRED m b 100003 20 0 S1 100000",
  ] {
    state.record(report.parse(text))
  }

  expect state.attempts.deciding.size() == 100_004
}
