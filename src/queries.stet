// The technicians' questions, and the lines that answer them.
import ./advice { Repair, Retirement, Trip }
import ./faults { Diagnosis, Region, diagnose }
import ./layout { Address }
import ./report { Name, Serial }
import ./state { State }
import ./tally { Spot }
import ./whereabouts { Place, Whereabouts }

pub type Query =
  | modules
  | history(Serial)
  | faults(Serial)
  | errors(Serial)
  | repairs(Serial)
  | pages(budget: Size)
  | trips(budget: Size)

pub fn parse(line: Str) -> Query? {
  match line.words().list() {
    ["MODULES"] => :modules
    ["HISTORY", serial] => :history(try Name.of(serial))
    ["FAULTS", serial] => :faults(try Name.of(serial))
    ["ERRORS", serial] => :errors(try Name.of(serial))
    ["REPAIRS", serial] => :repairs(try Name.of(serial))
    ["PAGES", budget] => :pages(try parse_budget(budget))
    ["TRIPS", budget] => :trips(try parse_budget(budget))
    else => none
  }
}

fn parse_budget(word: Str) -> Size? { Size.of(try report.parse_number(word)) }

// Returns the whole reply, in which every line ends with a newline.
pub fn answer(state: State, query: Query) -> Text {
  if query is :history(serial) | :faults(serial) | :errors(serial) | :repairs(serial)
      and not state.whereabouts.knows(serial) {
    return "ERR unknown-module\n"
  }

  lines = match query {
    :modules => module_lines(state.whereabouts)
    :history(serial) => history_lines(state.whereabouts, serial)
    :faults(serial) => fault_lines(diagnose(state.spots(serial)))
    :errors(serial) => error_lines(diagnose(state.spots(serial)))
    :repairs(serial) => advice.repairs(state, serial).map(repair_line)
    :pages(budget) => advice.retirements(state, budget).map(retirement_line)
    :trips(budget) => advice.trips(state, budget).map(trip_line)
  }

  var reply = "OK {lines.size}\n"
  for line in lines { reply.add("{line}\n") }
  reply
}

fn module_lines(whereabouts: Whereabouts) -> List<Text> {
  whereabouts.serials().map(serial => {
    errors = whereabouts.history(serial).sum(((_, stay)) => stay.errors)
    "{serial} {whereabouts.place_of(serial).map(place_text) else "removed"} errors={errors}"
  })
}

fn history_lines(whereabouts: Whereabouts, serial: Serial) -> List<Text> {
  whereabouts.history(serial).map(((place, stay)) => {
    "{place_text(place)} first={stay.first} last={stay.last} errors={stay.errors}"
  })
}

fn fault_lines(diagnosis: Diagnosis) -> List<Text> {
  diagnosis.faults.map(fault => "{region_text(fault.region)} {totals_text(fault.spots)}")
    + ["strays {totals_text(diagnosis.strays)}"]
}

fn error_lines(diagnosis: Diagnosis) -> List<Text> {
  var lines = List<Text>()
  for fault in diagnosis.faults {
    for spot in fault.spots { lines.push("{fault.region.kind().name} {spot_text(spot)}") }
  }

  for spot in diagnosis.strays { lines.push("stray {spot_text(spot)}") }
  lines
}

fn repair_line(repair: Repair) -> Text {
  faulty = if repair.is_faulty { "yes" } else { "no" }
  "{repair.attempt.outcome.name} page={repair.page} faulty={faulty} time={repair.attempt.time}"
}

fn retirement_line(retirement: Retirement) -> Text {
  numbers = retirement.pages.sorted().map(page => "{page}").join(",")
  "{retirement.serial} {place_text(retirement.place)} pages={numbers}"
}

fn trip_line(trip: Trip) -> Text {
  "{trip.serial} {place_text(trip.place)} reason={trip.reason.name}"
}

fn place_text(place: Place) -> Text { "machine={place.machine} slot={place.slot}" }

fn region_text(region: Region) -> Text {
  match region {
    :row(bank, row) => "row bank={bank} row={row}"
    :column(bank, column) => "column bank={bank} column={column}"
    :bank(bank) => "bank bank={bank}"
    :cell(address) => "cell {address_text(address)}"
  }
}

fn address_text(address: Address) -> Text {
  "bank={address.bank} row={address.row} column={address.column}"
}

fn spot_text(spot: Spot) -> Text {
  "{address_text(spot.address)} reported={spot.tally.reported} suppressed={spot.tally.suppressed}"
}

fn totals_text(spots: [Spot]) -> Text {
  reported = spots.sum(spot => spot.tally.reported)
  suppressed = spots.sum(spot => spot.tally.suppressed)
  "addresses={spots.size} reported={reported} suppressed={suppressed}"
}
