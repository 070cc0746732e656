// What a machine tells the collector, and how that's written in a datagram.
import ./layout { Address, Bank, Column, Page, Row }

const max_name_size = 64

pub type Name = Text where 1 <= it.size <= max_name_size and it.bytes.all(byte => is_in_name(byte))
pub type Serial = Name
pub type Slot = Int where 0 <= it <= 255
pub type Sequence = Int where it >= 0

fn is_in_name(byte: u8) -> Bool {
  byte.is_letter() or byte.is_digit() or byte is '-' | '_' | '.'
}

// A machine picks a new `boot` whenever it starts to number its reports afresh.
pub data ReportId { machine: Name, boot: Name, sequence: Sequence }

pub ReportId is Ordered

// `suppressed` counts the module's errors since its last report that got no report of their own.
pub data CorrectedError { address: Address, suppressed: u32 }

// A machine has taken a page out of use, or it has tried and couldn't.
pub type Outcome = retired | stuck

// A slot's module has had an error, or an attempt to retire a page. Or the slot just holds that
// module, or it holds none.
pub type Event =
  | error(Serial, CorrectedError)
  | attempt(Serial, Page, Outcome)
  | holds(Serial)
  | empty

pub fn Event.serial(self) -> Serial? {
  match self {
    :error(serial, _) | :attempt(serial, _, _) | :holds(serial) => serial
    :empty => none
  }
}

pub fn Event.errors(self) -> Size {
  if self is :error(_, error) { 1 + Int(error.suppressed) } else { 0 }
}

pub data Report { id: ReportId, time: Moment, slot: Slot, event: Event }

pub spec fn Report.has_placeholder(self) -> Bool {
  @event is :error(serial, _) | :attempt(serial, _, _) | :holds(serial)
    and ((every byte in serial.bytes { byte == '0' })
      or every byte in serial.bytes { byte == 'F' or byte == 'f' })
}

// A malformed report still has an id, so that its sender can be told to stop repeating it.
pub type ParseError = not_a_report | malformed(ReportId)

pub fn parse(text: Str) -> Report fails ParseError {
  words = text.words().list()
  [verb, machine, boot, sequence, ..] = words[..] else fail :not_a_report
  if verb is not "ERROR" | "RETIRED" | "STUCK" | "HOLDS" | "EMPTY" { fail :not_a_report }
  id = parse_id(machine, boot, sequence) else fail :not_a_report
  parse_body(id, verb, words[4..]) else fail :malformed(id)
}

// Reads a decimal number that has no sign.
pub fn parse_number(word: Str) -> Int? { Int.of(try word.to_u64()) }

fn parse_id(machine: Str, boot: Str, sequence: Str) -> ReportId? {
  ReportId {
    machine: try Name.of(machine),
    boot: try Name.of(boot),
    sequence: try Sequence.of(try parse_number(sequence)),
  }
}

fn parse_body(id: ReportId, verb: Str, words: [Str]) -> Report? {
  [time, slot, ..] = words else return none
  Report {
    id,
    time: try Moment.checked_from_seconds(try parse_number(time)),
    slot: try Slot.of(try parse_number(slot)),
    event: try parse_event(verb, words[2..]),
  }
}

fn parse_event(verb: Str, words: [Str]) -> Event? {
  match (verb, words) {
    ("ERROR", [serial, bank, row, column, suppressed]) => {
      address = try parse_address(bank, row, column)
      error = CorrectedError { address, suppressed: try u32.of(try parse_number(suppressed)) }
      :error(try Name.of(serial), error)
    }
    ("RETIRED", [serial, page]) => :attempt(try Name.of(serial), try parse_page(page), :retired)
    ("STUCK", [serial, page]) => :attempt(try Name.of(serial), try parse_page(page), :stuck)
    ("HOLDS", [serial]) => :holds(try Name.of(serial))
    ("EMPTY", []) => :empty
    else => none
  }
}

fn parse_page(word: Str) -> Page? { Page.of(try parse_number(word)) }

fn parse_address(bank: Str, row: Str, column: Str) -> Address? {
  Address {
    bank: try Bank.of(try parse_number(bank)),
    row: try Row.of(try parse_number(row)),
    column: try Column.of(try parse_number(column)),
  }
}
