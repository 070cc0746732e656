// A slow model of the collector, from the words of README.md and NOTES.md. It works from a plain
// list of reports, and calls none of the collector's code, so that it shares none of its mistakes.
import ./faults { Region }
import ./layout { Address }
import ./report { Outcome, Report, Serial }
import ./tally { Spot, Tally }
import ./whereabouts { Place, Stay }

// The first report under each id stands.
pub fn counted(arrivals: [Report]) -> List<Report> {
  arrivals.group_by(report => report.id).map((_, copies) => copies[0])
}

// Why a report with a new id is refused. This is for a module that has reached neither limit.
pub fn refusal(report: Report, now: Moment) -> Text? {
  if report.time.seconds() < 1_577_836_800 { return "past" }
  if report.time.seconds() > now.seconds() + 300 { return "future" }
  serial = try serial_in(report)
  placeholders = ["0".repeat(serial.size), "f".repeat(serial.size)]
  if placeholders.has(serial.lower_ascii()) { "serial" } else { none }
}

fn serial_in(report: Report) -> Serial? {
  (:error(serial, _) | :attempt(serial, _, _) | :holds(serial)) = report.event else return none
  serial
}

pub fn reports_of(serial: Serial, reports: [Report]) -> List<Report> {
  reports.filter(report => serial_in(report) == serial)
}

pub fn errors_in(reports: [Report]) -> Int {
  reports.sum(report => if report.event is :error(_, error) {
    1 + Int(error.suppressed)
  } else {
    0
  })
}

pub fn spots_of(serial: Serial, reports: [Report]) -> List<Spot> {
  errors = reports_of(serial, reports).filter_map(report => {
    if report.event is :error(_, error) { some((error.address, report)) } else { none }
  })

  errors.group_by(((address, _)) => address).map((address, group) => {
    there = group.map(((_, report)) => report)
    suppressed = errors_in(there) - there.size
    Spot {
      address,
      tally: Tally { reported: there.size, suppressed, first_seen: stay_over(there).first },
    }
  })
}

// ## Where modules are

fn place_in(report: Report) -> Place { Place { machine: report.id.machine, slot: report.slot } }

fn latest(reports: [Report]) -> Report? {
  reports.max_by(report => (report.time, report.id.machine, report.id.boot, report.id.sequence))
}

pub fn place_of(serial: Serial, reports: [Report]) -> Place? {
  last_seen = try latest(reports_of(serial, reports))
  place = place_in(last_seen)
  if latest(reports.filter(report => place_in(report) == place)) == last_seen {
    place
  } else {
    none
  }
}

pub fn history(serial: Serial, reports: [Report]) -> List<(Place, Stay)> {
  own = reports_of(serial, reports)
  in_order = own.sorted_by(report => {
    place = place_in(report)
    stay =
      stay_over(own.filter(other => place_in(other) == place and other.id.boot == report.id.boot))
    (stay.first, stay.last, place)
  })

  in_order.chunks_by(report => place_in(report)).map(run => (place_in(run[0]), stay_over(run)))
}

fn stay_over(reports: [Report]) -> Stay {
  times = reports.map(report => report.time).sorted()
  Stay { first: times[0], last: times[times.size - 1], errors: errors_in(reports) }
}

// ## Faults

fn points(spots: [Spot]) -> Int { spots.size + spots.count(spot => spot.tally.suppressed != 0) }

fn in_row(spots: [Spot], bank: Int, row: Int) -> List<Spot> {
  spots.filter(spot => spot.address.bank == bank and spot.address.row == row)
}

pub fn regions(spots: [Spot]) -> Map<Address, Region> {
  var found = Map<Address, Region>()
  for spot in spots {
    Address { bank, row, .. } = spot.address
    line = in_row(spots, bank, row)
    has_bad_neighbor = [row - 1, row + 1].any(next => points(in_row(spots, bank, next)) >= 3)
    needed = if has_bad_neighbor { 2 } else { 3 }
    if line.size > 1 and points(line) >= needed { found[spot.address] = :row(bank, row) }
  }

  outside_rows = spots.filter(spot => not found.has(spot.address))
  for bank, in_bank in outside_rows.group_by(spot => spot.address.bank) {
    if not has_bad_week(in_bank) { continue }
    for spot in in_bank { found[spot.address] = :bank(bank) }
  }

  left = spots.filter(spot => not found.has(spot.address))
  for spot in left {
    Address { bank, column, .. } = spot.address
    line = left.filter(other => other.address.bank == bank and other.address.column == column)
    if has_bad_quarter(line) {
      found[spot.address] = :column(bank, column)
    } else if spot.tally.reported + spot.tally.suppressed > 1 {
      found[spot.address] = :cell(spot.address)
    }
  }

  found
}

fn has_bad_week(spots: [Spot]) -> Bool {
  spots.any(first => {
    start = first.tally.first_seen
    week = spots.filter(spot => start <= spot.tally.first_seen <= start + 168h)
    columns = week.group_by(spot => spot.address.column)
    columns.map((_, column) => column.map(spot => points([spot])).max() else 0).sum() >= 32
  })
}

fn has_bad_quarter(spots: [Spot]) -> Bool {
  spots.any(first => {
    start = first.tally.first_seen
    points(spots.filter(spot => start <= spot.tally.first_seen <= start + 7_776_000s)) >= 5
  })
}

// ## Repairs

pub fn pages_of(region: Region) -> List<Int> {
  match region {
    :cell(address) => [(address.row * 32 + address.bank) * 2 + address.column / 512]
    :row(bank, row) => [(row * 32 + bank) * 2, (row * 32 + bank) * 2 + 1]
    :column(_, _) | :bank(_) => []
  }
}

// Returns each set of pages that can be retired, and the errors that it covers.
pub fn repairs(spots: [Spot]) -> Map<List<Int>, Int> {
  found = regions(spots)
  var covered = Map<List<Int>, Int>()
  for spot in spots {
    errors = spot.tally.reported + spot.tally.suppressed
    if found.get(spot.address) is some(:row(bank, row)) {
      covered.get_or_insert(pages_of(:row(bank, row)), 0) += errors
    } else if errors >= 2 {
      covered.get_or_insert(pages_of(:cell(spot.address)), 0) += errors
    }
  }

  covered
}

pub fn faulty_pages(spots: [Spot]) -> Set<Int> {
  Set.of(repairs(spots).keys().flat_map(pages => pages))
}

// For each retired or stuck page, which it is, and the time of the report that decided.
pub type Outcomes = Map<Int, (Outcome, Moment)>

pub fn outcomes(serial: Serial, reports: [Report]) -> Outcomes {
  var found = Outcomes()
  own = reports_of(serial, reports)
  last_seen = latest(own) else return found
  for report in own.sorted_by(report => report.id.sequence) {
    :attempt(_, page, outcome) = report.event else continue
    if place_of(serial, reports) == place_in(report) and report.id.boot == last_seen.id.boot {
      found[page] = (outcome, report.time)
    }
  }

  found
}

// A repair costs only its pages that are neither retired nor stuck, and is worth all of its errors.
pub fn repairs_left(spots: [Spot], done: Outcomes) -> Map<List<Int>, Int> {
  var left = Map<List<Int>, Int>()
  for pages, errors in repairs(spots) {
    needed = pages.filter(page => not done.has(page))
    if not needed.is_empty() { left[needed] = errors }
  }

  left
}

pub fn budget_left(budget: Size, done: Outcomes) -> Size {
  Size.of(budget - done.count((_, (outcome, _)) => outcome is :retired)) else 0
}

// Returns the most errors that the budget can cover, and the fewest pages that do so.
pub fn best_cover(choices: Map<List<Int>, Int>, budget: Size) -> (Int, Int) {
  var most = List.filled(budget + 1, 0)
  for pages, errors in choices {
    for room in reverse pages.size..budget + 1 {
      most[room] = max(most[room], most[room - pages.size] + errors)
    }
  }

  (most[budget], most.count(errors => errors < most[budget]))
}

// This is for a module that isn't full.
pub fn trip_reason(spots: [Spot], budget: Size, done: Outcomes, listed: [Int]) -> Text? {
  found = regions(spots).values()
  if found.any(region => region is :bank(_)) { return "bank" }
  if found.any(region => region is :column(_, _)) { return "column" }

  faulty = faulty_pages(spots)
  if faulty.any(page => done.get(page) is some((:stuck, _))) { return "stuck" }
  is_passed_over =
    faulty.any(page => done.get(page) is not some((:retired, _)) and not listed.has(page))
  if faulty.size > budget or is_passed_over { "budget" } else { none }
}
