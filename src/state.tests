// Returns whether the store's rules allow this edit of a State that has one error.
fn is_allowed(make_edit: fn(edit State)) -> Bool {
  var before = State.new()
  before.record(report.parse("ERROR m b 1 1000 0 S 1 2 3 0"))

  var after = copy before, tx = saved_state.fake_tx("", Moment.epoch())
  make_edit(edit after)
  saved_state.run_rules(before, after, edit tx)
  tx.broken_rule is none
}

const one_error = Tally { reported: 1, first_seen: Moment.epoch() }
const its_address = Address { bank: 1, row: 2, column: 3 }

expect is_allowed(_ => {})

test "an error can't be moved to another module" {
  expect not is_allowed(state => {
    state.tallies.remove(("S", its_address))
    state.tallies.put(("T", its_address), one_error)
  })
}

test "an error can't be counted without going into a history" {
  expect not is_allowed(state => state.tallies.put(("T", its_address), one_error))
}

test "an address dates from its earliest error, whenever that report arrives" {
  var state = State.new()
  for time in [20, 10, 30] {
    state.record(report.parse("ERROR m b {time} {time} 0 S 1 2 3 0"))
  }

  expect state.spots("S")[0].tally.first_seen == Moment.from_seconds(10)
}
