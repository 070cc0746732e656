// Records reports that are written without their boot and sequence number.
fn state_after(reports: [Str]) -> State {
  var state = State.new()
  for sequence, text in reports {
    words = text.words().list()
    state.record(report.parse("{words[..2].join(" ")} boot {sequence} {words[2..].join(" ")}"))
  }

  state
}

fn ask(state: State, line: Str) -> List<Text> {
  answer(state, parse(line) else panic("it isn't a question")).lines().map(each => "{each}")
}

test "faults are listed with the strays, and each address names what it belongs to" {
  state = state_after([
    "ERROR m 1 0 S 1 2 3 0",
    "ERROR m 2 0 S 1 2 600 70",
    "ERROR m 3 0 S 0 5 5 0",
    "ERROR m 4 0 S 0 5 5 0",
    "ERROR m 5 0 S 0 1 1 0",
  ])
  expect ask(state, "FAULTS S") == [
    "OK 3",
    "row bank=1 row=2 addresses=2 reported=2 suppressed=70",
    "cell bank=0 row=5 column=5 addresses=1 reported=2 suppressed=0",
    "strays addresses=1 reported=1 suppressed=0",
  ]
  expect ask(state, "ERRORS S") == [
    "OK 4",
    "row bank=1 row=2 column=3 reported=1 suppressed=0",
    "row bank=1 row=2 column=600 reported=1 suppressed=70",
    "cell bank=0 row=5 column=5 reported=2 suppressed=0",
    "stray bank=0 row=1 column=1 reported=1 suppressed=0",
  ]
}
