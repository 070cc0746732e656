// The technicians' questions, and the lines that answer them.
import ./layout { Address }
import ./report { Name, Serial }
import ./state { State }
import ./tally { Tally }

pub type Query = errors(Serial)

pub fn parse(line: Str) -> Query? {
  match line.words().list() {
    ["ERRORS", serial] => :errors(try Name.of(serial))
    else => none
  }
}

// Returns the whole reply, in which every line ends with a newline.
pub fn answer(state: State, query: Query) -> Text {
  lines = match query {
    :errors(serial) => error_lines(state, serial)
  }

  var reply = "OK {lines.size}\n"
  for line in lines { reply.add("{line}\n") }
  reply
}

fn error_lines(state: State, serial: Serial) -> List<Text> {
  state.spots(serial).map(spot => "{address_text(spot.address)} {tally_text(spot.tally)}")
}

fn address_text(address: Address) -> Text {
  "bank={address.bank} row={address.row} column={address.column}"
}

fn tally_text(tally: Tally) -> Text { "reported={tally.reported} suppressed={tally.suppressed}" }
