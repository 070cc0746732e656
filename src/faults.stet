// Sorts one module's errors into failing rows, columns, banks and cells, and strays.
part window, specs/faults, proofs/faults, proofs/window

import ./layout { Address, Bank, Column, Row }
import ./tally { Spot }

// A region fails once it has this much evidence. Kinds are tried in this order, each on the errors
// that the earlier ones left. Rows go first, since retiring a row needs no trip. Banks go before
// columns, since a dying bank's errors line up in many columns by chance.
pub table Kind | threshold: Int {
  row          | 3
  bank         | 32
  column       | 5
  cell         | 2
}

// How much an address says about the region around it, which repeats don't add to. One that was
// seen in a storm counts double, since its neighbors' reports may have been suppressed.
const plain_points = 1
const storm_points = 2

// Faults spread, so this is enough for a row whose neighbor has reached the threshold by itself.
const threshold_beside_fault = 2

// Evidence has to appear within these times, or years of strays would add up to a trip.
const bank_window = 24h * 7
const column_window = 24h * 90

pub type Region = row(Bank, Row) | column(Bank, Column) | bank(Bank) | cell(Address)

pub fn Region.kind(self) -> Kind {
  match self {
    :row(_, _) => :row
    :column(_, _) => :column
    :bank(_) => :bank
    :cell(_) => :cell
  }
}

// Whether it has a page in every row, and so can't be retired.
pub fn Region.is_wide(self) -> Bool { self is :column(_, _) | :bank(_) }

pub data Fault { region: Region, spots: List<Spot> }

pub fn Fault.errors(self) -> Int {
  claim result >= 0 and every spot in @spots { result >= spot.tally.reported }

  @spots.sum(spot => spot.tally.errors())
}

pub data Diagnosis { faults: List<Fault>, strays: List<Spot> }

// Takes one spot for each address.
pub fn diagnose(spots: [Spot]) -> Diagnosis {
  // No error is dropped, made up or put in two places.
  claim every spot: Spot { result.times_placed(spot) == times_in(spots, spot) }
  claim every fault in result.faults { fault.is_sound() }

  // Strays are never taken for a fault, which would cost a page or a trip.
  claim every fault in result.faults { fault.has_evidence(spots) }

  // Neighbors never take a row's errors away, or call off a row that has 3 points of its own.
  claim every spot in spots {
    own = spots_in(row_of(spot), spots)
    if is_spread(own) and own.sum(worth) >= 3 {
      any fault in result.faults { fault.region == row_of(spot) and fault.spots == own }
    }
  }

  // A weaker row never fails unless it's next to such a row, so a fault can't run through strays.
  claim every fault in result.faults {
    if fault.region is :row(_, _) and spots_in(fault.region, spots).sum(worth) < 3 {
      has_bad_neighbor(fault.region, spots)
    }
  }

  // An address that has had several errors is never dismissed as a stray.
  claim every spot in result.strays { spot.tally.reported + spot.tally.suppressed <= 1 }
  claim every spot in spots {
    if spot.is_noisy() {
      any fault in result.faults { fault.spots.has(spot) }
    }
  }

  // Nor is a failing row, bank or column.
  claim result.has_failing_rows(spots)
  claim result.has_failing_banks(spots)
  claim result.has_failing_columns(spots)
  claim has_no_failing_column(result.strays)

  // A failing row's errors are no evidence for a bank or a column.
  claim every fault in result.faults {
    if fault.region.is_wide() { is_outside_rows(fault.region, fault.spots, spots) }
  }

  // No fault is split over two lines of an answer.
  claim result.faults.all_distinct(fault => fault.region)
  claim has_no_cell_in_row(result.faults)
  claim has_no_wide_fault_in_row(result.faults)

  var diagnosis = Diagnosis { faults: [], strays: spots }
  for done, kind in Kind.all {
    invariant if done == 0 { diagnosis.strays == spots } else { diagnosis.has_failing_rows(spots) }

    // Rows are judged on all of the errors, so each has every one that's in it.
    invariant every fault in diagnosis.faults {
      if fault.region is :row(_, _) { fault.spots == spots_in(fault.region, spots) }
    }

    // Banks get every error that the rows left, so a burst among those is still whole.
    invariant if done == Int(Kind.bank) {
      every spot in spots {
        diagnosis.strays.has(spot) or is_failing_line(row_of(spot), spots)
      }
    }

    invariant if done > Int(Kind.bank) { diagnosis.has_failing_banks(spots) }

    // Columns get every error that the rows and banks left.
    invariant if done == Int(Kind.column) {
      every spot in spots {
        diagnosis.strays.has(spot)
          or is_failing_line(row_of(spot), spots)
          or any fault in diagnosis.faults { fault.region == :bank(spot.address.bank) }
      }
    }

    invariant if done > Int(Kind.column) { diagnosis.has_failing_columns(spots) }
    invariant every spot in diagnosis.strays {
      spots.has(spot) and if done > 0 { not is_failing_line(row_of(spot), spots) }
    }

    // Rows come first and leave no stray behind, so no later fault has an error in one.
    invariant diagnosis.has_no_stray_in_fault()
    invariant if done == 0 { diagnosis.faults.is_empty() }
    invariant has_no_cell_in_row(diagnosis.faults)  // So a cell never shares a row's pages.

    // The kinds after columns only take strays away, which can't make a column fail.
    invariant if done > Int(Kind.column) { has_no_failing_column(diagnosis.strays) }

    spec before = diagnosis.strays
    diagnosis.find_faults(kind)
    prove every bank: Bank, column: Column, burst: List<Spot> {
      if is_burst(:column, burst)
          and (every spot in burst {
            before.has(spot) and column_of(spot) == :column(bank, column)
          }) {
        is_failing_line(:column(bank, column), before) and burst.size > 0 and before.has(burst[0])
      }
    } by {
      burst_fails_column(bank, column, burst, before)
    }

    prove every spot in diagnosis.strays {
      if is_failing_line(column_of(spot), diagnosis.strays) {
        is_failing_line(column_of(spot), before)
      }
    } by {
      more_errors_fail_too(column_of(spot), diagnosis.strays, before)
    }
  }

  diagnosis
}

// An error at a new address never calls off a bank or a column, unless it makes a row fail. The
// same goes for any number of them. At most, a column becomes part of a failing bank.
pub proof fn new_addresses_call_off_no_trip(spots: [Spot], more: [Spot]) {
  require every spot in spots { more.has(spot) }
  require every spot in spots {
    if is_failing_line(row_of(spot), more) { is_failing_line(row_of(spot), spots) }
  }

  claim every fault in diagnose(spots).faults {
    if fault.region.is_wide() { diagnose(more).has_fault_over(fault.region) }
  } by {
    evidence_is_found_again(fault, more, diagnose(more))
  }
}

// Makes a fault of each group of strays that shows a region of this kind to be failing.
fn Diagnosis.find_faults(edit self, kind: Kind) {
  claim every fault in @faults {
    (old @faults).has(fault)
      or (fault.is_sound()
        and fault.has_evidence(old @strays)
        and fault.spots == spots_in(fault.region, old @strays))
  }

  claim every spot: Spot { @times_placed(spot) == (old self).times_placed(spot) }
  claim if kind is :cell {
    every spot in @strays { spot.tally.errors() <= 1 }
  }

  // A failing line takes all of the strays that are in it.
  claim every spot in old @strays {
    if is_failing_line(kind.region_at(spot.address), old @strays) {
      any fault in @faults {
        fault.region == kind.region_at(spot.address) and fault.spots.has(spot)
      }
    }
  }

  claim every spot in @strays {
    (old @strays).has(spot) and not is_failing_line(kind.region_at(spot.address), old @strays)
  }

  // An error leaves the strays only for the fault that's around it.
  claim every spot in old @strays {
    @strays.has(spot) or any fault in @faults { fault.region == kind.region_at(spot.address) }
  }

  // Rows take only their own errors, and a burst among the rest makes a bank.
  claim if kind is :row {
    every spot in old @strays {
      @strays.has(spot) or is_failing_line(row_of(spot), old @strays)
    }
  }

  claim every bank: Bank, burst: List<Spot> {
    if kind is :bank and is_burst_in(bank, burst, old @strays) {
      any fault in @faults { fault.region == :bank(bank) }
    }
  }

  // The earlier faults stay, and no stray is left in a new one's region.
  claim every fault in old @faults { @faults.has(fault) }
  claim every fault in @faults {
    (old @faults).has(fault)
      or (fault.region.kind() == kind
        and (any spot in old @strays { fault.region.contains(spot.address) })
        and every spot in @strays { not fault.region.contains(spot.address) })
  }

  claim every fault in @faults, spot in fault.spots {
    (old @faults).has(fault) or (old @strays).has(spot)
  }

  claim if (old self).has_no_stray_in_fault()
      and (old @faults).all_distinct(fault => fault.region) {
    @faults.all_distinct(fault => fault.region)
  }

  suspects = kind.suspects(@strays)
  sources = spreading_rows(suspects)
  @strays = []
  for at, suspect in suspects {
    // Only a suspect with enough evidence becomes a fault.
    invariant every fault in @faults {
      (old @faults).has(fault) or (fault.is_sound() and fault.has_evidence(old @strays))
    }

    invariant if kind is :cell {
      every spot in @strays { spot.tally.reported + spot.tally.suppressed <= 1 }
    }

    invariant every spot: Spot {
      @times_placed(spot) + suspects[at..].sum(later => times_in(later.spots, spot))
        == (old self).times_placed(spot)
    }

    invariant every done in suspects[..at], spot in done.spots {
      @strays.has(spot) or @faults.has(done)
    }

    // No fault is withdrawn.
    invariant every fault in old @faults { @faults.has(fault) }
    invariant every done in suspects[..at] {
      if is_failing_line(done.region, old @strays) { @faults.has(done) }
    }

    // No failing line's errors have gone back to the strays.
    invariant every spot in @strays {
      (old @strays).has(spot) and not is_failing_line(kind.region_at(spot.address), old @strays)
    }

    invariant every spot in @strays, later in suspects[at..] {
      not later.region.contains(spot.address)
    }

    invariant every fault in @faults {
      (old @faults).has(fault)
        or (suspects[..at].has(fault)
          and every spot in @strays { not fault.region.contains(spot.address) })
    }

    invariant if (old self).has_no_stray_in_fault()
        and (old @faults).all_distinct(fault => fault.region) {
      @faults.all_distinct(fault => fault.region)
        and every fault in @faults, later in suspects[at..] { fault.region != later.region }
    }

    invariant every done in suspects[..at], spot in done.spots {
      if kind is :row {
        @strays.has(spot) or is_failing_line(done.region, old @strays)
      }
    }

    invariant every done in suspects[..at], bank: Bank, burst: List<Spot> {
      if done.region == :bank(bank) and is_burst_in(bank, burst, old @strays) { @faults.has(done) }
    }

    prove every bank: Bank, burst: List<Spot> {
      if suspect.region == :bank(bank) and is_burst_in(bank, burst, old @strays) {
        is_burst_in(bank, burst, suspect.spots)
      }
    }

    // A row with any points is a suspect, so `sources` misses no bad neighbor.
    prove (suspect.region is :row(bank, row)
        and (sources.has((bank, row - 1)) or sources.has((bank, row + 1))))
      == has_bad_neighbor(suspect.region, old @strays)

    if kind.is_failing(suspect.spots) or suspect.has_caught_fault(sources) {
      @faults.push(suspect)
    } else {
      @strays.extend(suspect.spots)
    }
  }
}

// Returns a would-be fault for each region of this kind that has errors.
fn Kind.suspects(self, spots: [Spot]) -> List<Fault> {
  claim every spot: Spot {
    result.sum(suspect => times_in(suspect.spots, spot)) == times_in(spots, spot)
  }

  claim every suspect in result {
    suspect.region.kind() == self
      and suspect.spots.size > 0
      and suspect.spots == spots_in(suspect.region, spots)
  }

  claim every spot in spots {
    any suspect in result {
      suspect.region == @region_at(spot.address) and suspect.spots.has(spot)
    }
  }

  claim result.all_distinct(suspect => suspect.region)

  by_region = spots.group_by(spot => @region_at(spot.address))
  prove every spot: Spot {
    by_region.entry_list().sum(group => times_in(group.value, spot)) == times_in(spots, spot)
  } by {
    sum_by_groups(spots, each => @region_at(each.address), by_region, each => if each == spot {
      1
    } else {
      0
    })
  }

  by_region.map((region, inside) => Fault { region, spots: inside })
}

fn Kind.region_at(self, address: Address) -> Region {
  claim every region: Region {
    (region == result) == (region.kind() == self and region.contains(address))
  }

  match self {
    :row => :row(address.bank, address.row)
    :column => :column(address.bank, address.column)
    :bank => :bank(address.bank)
    :cell => :cell(address)
  }
}

fn Kind.is_failing(self, spots: [Spot]) -> Bool {
  claim if result { is_enough(self, spots) }
  claim if self is :row | :column { result == (is_spread(spots) and is_enough(self, spots)) }
  claim every bank: Bank, burst: List<Spot> {
    if self is :bank and is_burst_in(bank, burst, spots) { result }
  }

  match self {
    :row => has_several_addresses(spots) and spots.sum(points) >= @threshold
    :column => has_several_addresses(spots)
      and has_bad_window(spots, @threshold, column_window, spot => spot.address.row)
    :bank => has_bad_window(spots, @threshold, bank_window, spot => spot.address.column)
    :cell => spots.any(spot => spot.tally.errors() >= @threshold)
  }
}

// Returns the bank and number of each row that has enough points without a neighbor's help. Only
// those count against their neighbors, or one fault could run through a whole bank of strays.
fn spreading_rows(suspects: [Fault]) -> Set<(Bank, Int)> {
  claim every bank: Bank, row: Int {
    result.has((bank, row)) == any suspect in suspects {
      suspect.region is :row(its_bank, its_row)
        and its_bank == bank
        and its_row == row
        and suspect.spots.sum(worth) >= 3
    }
  }

  var rows = Set<(Bank, Int)>()
  for suspect in suspects {
    if suspect.region is :row(bank, row) and suspect.spots.sum(points) >= Kind.row.threshold {
      rows.add((bank, row))
    }
  }

  rows
}

// Whether it's a row that has enough evidence, given that it's next to one of these.
fn Fault.has_caught_fault(self, sources: Set<(Bank, Int)>) -> Bool {
  @region is :row(bank, row)
    and has_several_addresses(@spots)
    and @spots.sum(points) >= threshold_beside_fault
    and (sources.has((bank, row - 1)) or sources.has((bank, row + 1)))
}

// One address never makes a row or a column, however the thresholds are tuned.
fn has_several_addresses(spots: [Spot]) -> Bool {
  spots.any(spot => spot.address != spots[0].address)
}

fn points(spot: Spot) -> Int {
  if spot.tally.suppressed > 0 { storm_points } else { plain_points }
}
