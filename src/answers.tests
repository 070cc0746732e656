// Compares the lines that a technician reads with what the model expects.
import ./faults { Region }
import ./model
import ./report { Report, Serial }
import ./samples
import ./tally { Spot }
import ./whereabouts { Place }

data Module { spots: List<Spot>, outcomes: model.Outcomes }

// Asks every question. `ask` returns the lines of the collector's reply.
pub fn expect_all(arrivals: [Report], budget: Size, ask: fn(Str) -> List<Text>) {
  reports = model.counted(arrivals)
  var modules = List<Text>(), installed = Map<Text, Module>()
  named = reports.filter_map(report => copy report.event.serial())
  for serial in Set.of(samples.serials + named).keys().sorted() {
    own = model.reports_of(serial, reports)
    if own.is_empty() {
      expect ask("FAULTS {serial}") == ["ERR unknown-module"]
      expect ask("REPAIRS {serial}") == ["ERR unknown-module"]
      continue
    }

    spots = model.spots_of(serial, reports)
    expect body(ask("HISTORY {serial}")) == history_lines(serial, reports)
    expect body(ask("ERRORS {serial}")).sorted() == error_lines(spots).sorted()
    expect_faults(body(ask("FAULTS {serial}")), spots)

    outcomes = model.outcomes(serial, reports)
    expect body(ask("REPAIRS {serial}")) == repair_lines(spots, outcomes)

    place = model.place_of(serial, reports)
    label = "{serial} {place.map(place_text) else "removed"}"
    modules.push("{label} errors={model.errors_in(own)}")
    if place is not none { installed[label] = Module { spots, outcomes } }
  }

  expect body(ask("MODULES")) == modules
  lists = expect_pages(body(ask("PAGES {budget}")), installed, budget)
  expect body(ask("TRIPS {budget}")) == installed.filter_map((label, module) => {
    model.trip_reason(module.spots, budget, module.outcomes, lists[label])
      .map(reason => "{label} reason={reason}")
  })
}

fn body(reply: [Text]) -> List<Text> {
  expect reply[0] == "OK {reply.size - 1}"
  copy reply[1..]
}

fn place_text(place: Place) -> Text { "machine={place.machine} slot={place.slot}" }

fn history_lines(serial: Serial, reports: [Report]) -> List<Text> {
  model.history(serial, reports).map(((place, stay)) => {
    "{place_text(place)} first={stay.first} last={stay.last} errors={stay.errors}"
  })
}

fn region_text(region: Region) -> Text {
  match region {
    :row(bank, row) => "row bank={bank} row={row}"
    :bank(bank) => "bank bank={bank}"
    :column(bank, column) => "column bank={bank} column={column}"
    :cell(cell) => "cell bank={cell.bank} row={cell.row} column={cell.column}"
  }
}

fn counts_text(spots: [Spot]) -> Text {
  reported = spots.sum(spot => spot.tally.reported)
  "reported={reported} suppressed={spots.sum(spot => spot.tally.suppressed)}"
}

fn error_lines(spots: [Spot]) -> List<Text> {
  regions = model.regions(spots)
  spots.map(spot => {
    address = spot.address
    owner = regions.get(address).map(region_text) else "stray"
    kind = owner.cut(' ').0
    "{kind} bank={address.bank} row={address.row} column={address.column} {counts_text([spot])}"
  })
}

fn repair_lines(spots: [Spot], outcomes: model.Outcomes) -> List<Text> {
  faulty = model.faulty_pages(spots)
  outcomes.entry_list().sorted_by(entry => entry.key).map(entry => {
    (outcome, time) = entry.value
    word = if outcome is :retired { "retired" } else { "stuck" }
    "{word} page={entry.key} faulty={if faulty.has(entry.key) { "yes" } else { "no" }} time={time}"
  })
}

// The faults may come in any order, but the strays come last.
fn expect_faults(lines: [Text], spots: [Spot]) {
  regions = model.regions(spots)
  faults = spots.group_by(spot => copy regions.get(spot.address)).filter_map((region, inside) => {
    some("{region_text(try region)} addresses={inside.size} {counts_text(inside)}")
  })

  strays = spots.filter(spot => not regions.has(spot.address))
  expect lines[..lines.size - 1].sorted() == faults.sorted()
  expect lines.last() == "strays addresses={strays.size} {counts_text(strays)}"
}

// Several lists can be equally good, so this accepts any whole faults that do as well as the best.
// It returns the pages that were listed for each module.
fn expect_pages(lines: [Text], installed: Map<Text, Module>, budget: Size) -> Map<Text, List<Int>> {
  var next = 0, lists = Map<Text, List<Int>>()
  for label, module in installed {
    lists[label] = []
    repairs = model.repairs_left(module.spots, module.outcomes)
    best = model.best_cover(repairs, model.budget_left(budget, module.outcomes))
    if best == (0, 0) { continue }

    line = lines[next]
    next += 1
    listed = (line.cut_last('=').1 else "").split(',').filter_map(number => number.to_int())
    chosen = repairs.entry_list().filter(repair => listed.has(repair.key[0]))
    pages = chosen.flat_map(repair => repair.key).sorted()
    expect line == "{label} pages={pages.map(page => "{page}").join(",")}"
    expect (chosen.sum(repair => repair.value), pages.size) == best
    lists[label] = pages
  }

  expect lines.size == next
  lists
}
