// Sorts one module's errors into failing rows, columns, banks and cells, and strays.
// `diagnose` tries the kinds in turn, and `Region.is_failing` has the rule for each.
part window, specs/faults, proofs/faults, proofs/window

import ./layout { Address, Bank, Column, Row }
import ./tally { Spot }

// A cell fails once it has this many errors, and any other region once it has this many points.
pub table Kind | threshold: Int {
  row          | 3
  bank         | 32
  column       | 5
  cell         | 2
}

// How much an address says about the region around it, which repeats don't add to. One that was
// seen in a storm counts double, since its neighbors' reports may have been suppressed.
const plain_points = 1
const storm_points = 2

// Faults spread, so this is enough for a row whose neighbor has reached the threshold by itself.
const threshold_beside_fault = 2

// Evidence has to appear within these times, or years of strays would add up to a trip.
const bank_window = 24h * 7
const column_window = 24h * 90

pub type Region = row(Bank, Row) | column(Bank, Column) | bank(Bank) | cell(Address)

pub fn Region.kind(self) -> Kind {
  match self {
    :row(_, _) => :row
    :column(_, _) => :column
    :bank(_) => :bank
    :cell(_) => :cell
  }
}

// Whether it has a page in every row, and so can't be retired.
pub fn Region.is_wide(self) -> Bool { self is :column(_, _) | :bank(_) }

pub data Fault { region: Region, spots: List<Spot> }

pub fn Fault.errors(self) -> Int {
  claim result >= 0 and every spot in @spots { result >= spot.tally.reported }

  @spots.sum(spot => spot.tally.errors())
}

pub data Diagnosis { faults: List<Fault>, strays: List<Spot> }

// Takes one spot for each address.
pub fn diagnose(spots: [Spot]) -> Diagnosis {
  // No error is dropped, made up or put in two places.
  claim every spot: Spot { result.times_placed(spot) == times_in(spots, spot) }
  claim every fault in result.faults { fault.is_sound() }

  // Strays are never taken for a fault, which would cost a page or a trip.
  claim every fault in result.faults { fault.has_evidence(spots) }

  // Neighbors never take a row's errors away, or call off a row that has 3 points of its own.
  claim every spot in spots {
    own = spots_in(row_of(spot), spots)
    if is_spread(own) and own.sum(worth) >= 3 {
      any fault in result.faults { fault.region == row_of(spot) and fault.spots == own }
    }
  }

  // A weaker row never fails unless it's next to such a row, so a fault can't run through strays.
  claim every fault in result.faults {
    if fault.region is :row(_, _) and spots_in(fault.region, spots).sum(worth) < 3 {
      has_bad_neighbor(fault.region, spots)
    }
  }

  // An address that has had several errors is never dismissed as a stray.
  claim every spot in result.strays { spot.tally.reported + spot.tally.suppressed <= 1 }
  claim every spot in spots {
    if spot.is_noisy() {
      any fault in result.faults { fault.spots.has(spot) }
    }
  }

  // Nor is a failing row, bank or column.
  claim result.has_failing_rows(spots)
  claim result.misses_no_burst(spots)
  claim every spot in result.strays { not shows_fault(column_of(spot), result.strays) }

  // A failing row's errors are no evidence for a bank or a column.
  claim every fault in result.faults {
    if fault.region.is_wide() { is_outside_rows(fault.region, fault.spots, spots) }
  }

  // No fault is split over two lines of an answer.
  claim result.faults.all_distinct(fault => fault.region)
  claim has_no_cell_in_row(result.faults)
  claim has_no_wide_fault_in_row(result.faults)

  // Each kind gets the errors that the earlier ones left. Rows go first, since retiring a row needs
  // no trip. Banks go before columns, since a dying bank's errors line up in many by chance.
  rows = find_faults(:row, spots)
  banks = find_faults(:bank, rows.strays)
  columns = find_faults(:column, banks.strays)
  cells = find_faults(:cell, columns.strays)
  proof rows_leave_no_cell(spots, rows, columns.strays, cells)
  proof bursts_are_found(spots, rows, banks, columns)
  proof cells_leave_no_column(banks.strays, columns, cells)

  Diagnosis {
    faults: rows.faults + banks.faults + columns.faults + cells.faults,
    strays: cells.strays,
  }
}

// The errors of each region of one kind that has any.
type Suspects = Map<Region, List<Spot>>

// Makes a fault of each failing region of this kind, and leaves the other errors as strays.
fn find_faults(kind: Kind, spots: [Spot]) -> Diagnosis {
  claim result.sorts_out(kind, spots)
  claim every spot: Spot { result.times_placed(spot) == times_in(spots, spot) }

  suspects = spots.group_by(spot => kind.region_at(spot.address))
  prove are_suspects(suspects, kind, spots)

  var found = Diagnosis { faults: [], strays: [] }
  for region, inside in suspects {
    invariant found.sorts_out_all_but(_rest, kind, spots)

    proof region_keeps_its_errors(region, spots)
    if region.is_failing(inside, suspects) {
      found.faults.push(Fault { region, spots: inside })
    } else {
      found.strays.extend(inside)
    }
  }

  found
}

fn Kind.region_at(self, address: Address) -> Region {
  claim every region: Region {
    (region == result) == (region.kind() == self and region.contains(address))
  }

  match self {
    :row => :row(address.bank, address.row)
    :column => :column(address.bank, address.column)
    :bank => :bank(address.bank)
    :cell => :cell(address)
  }
}

fn Region.is_failing(self, inside: [Spot], suspects: Suspects) -> Bool {
  claim every spots: List<Spot> {
    if inside == spots_in(self, spots) and are_suspects(suspects, @kind(), spots) {
      result == shows_fault(self, spots)
    }
  }

  threshold = @kind().threshold
  match self {
    :row(bank, row) => has_several_addresses(inside)
      and (inside.sum(points) >= threshold
        or (inside.sum(points) >= threshold_beside_fault and is_beside_fault(bank, row, suspects)))
    :bank(_) => has_several_addresses(inside)
      and has_bad_window(inside, threshold, bank_window, spot => spot.address.column)
    :column(_, _) => has_several_addresses(inside)
      and has_bad_window(inside, threshold, column_window, spot => spot.address.row)
    :cell(_) => inside.any(spot => spot.tally.errors() >= threshold)
  }
}

// A neighbor counts only if it has enough points without such help itself, or one fault could run
// through a whole bank of strays.
fn is_beside_fault(bank: Bank, row: Row, suspects: Suspects) -> Bool {
  claim every spots: List<Spot> {
    if are_suspects(suspects, :row, spots) { result == has_bad_neighbor(:row(bank, row), spots) }
  }

  [row - 1, row + 1].any(number => {
    Row.of(number) is some(neighbor)
      and suspects.get(:row(bank, neighbor)) is some(inside)
      and inside.sum(points) >= Kind.row.threshold
  })
}

// One address never makes more than a cell, however the thresholds are tuned.
fn has_several_addresses(spots: [Spot]) -> Bool {
  spots.any(spot => spot.address != spots[0].address)
}

fn points(spot: Spot) -> Int {
  if spot.tally.suppressed > 0 { storm_points } else { plain_points }
}

// An error at a new address never calls off a bank or a column, unless it makes a row fail. The
// same goes for any number of them. At most, a column becomes part of a failing bank.
pub proof fn new_addresses_call_off_no_trip(spots: [Spot], more: [Spot]) {
  require every spot in spots { more.has(spot) }
  require every spot in spots {
    if shows_fault(row_of(spot), more) { shows_fault(row_of(spot), spots) }
  }

  claim every fault in diagnose(spots).faults {
    if fault.region.is_wide() { diagnose(more).has_fault_over(fault.region) }
  } by {
    evidence_is_found_again(fault, more, diagnose(more))
  }
}
