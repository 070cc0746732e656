// Lemmas for the claims on `diagnose`, and the terms that only their proofs use.
part of faults

spec fn are_suspects(suspects: Suspects, kind: Kind, spots: [Spot]) -> Bool {
  every region: Region {
    if suspects.get(region) is some(inside) {
      region.kind() == kind and inside == spots_in(region, spots)
    } else {
      region.kind() != kind or spots_in(region, spots).is_empty()
    }
  }
}

// It's a failing region of this kind, with all of these errors that lie in it.
spec fn Fault.is_shown_by(self, kind: Kind, spots: [Spot]) -> Bool {
  claim if result { @is_sound() and @has_evidence(spots) }

  @region.kind() == kind and shows_fault(@region, spots) and @spots == spots_in(@region, spots)
}

// Its faults are just the failing regions of this kind, each once, and its strays are the rest.
spec fn Diagnosis.sorts_out(self, kind: Kind, spots: [Spot]) -> Bool {
  claim if result {
    every spot in spots {
      @strays.has(spot) or any fault in @faults {
        fault.region == kind.region_at(spot.address) and fault.spots.has(spot)
      }
    }
  }

  (every fault in @faults { fault.is_shown_by(kind, spots) })
    and @faults.all_distinct(fault => fault.region)
    and (every spot in spots {
      if shows_fault(kind.region_at(spot.address), spots) {
        any fault in @faults { fault.region == kind.region_at(spot.address) }
      }
    })
    and every spot: Spot {
      @strays.has(spot)
        == (spots.has(spot) and not shows_fault(kind.region_at(spot.address), spots))
    }
}

// The same, partway through. It has all the errors of the regions that are done, and no others.
spec fn Diagnosis.sorts_out_all_but(
  self,
  rest: SpecMap<Region, List<Spot>>,
  kind: Kind,
  spots: [Spot],
) -> Bool {
  (every fault in @faults {
    fault.is_shown_by(kind, spots) and not rest.has(fault.region)
  })
    and @faults.all_distinct(fault => fault.region)
    and (every spot in spots {
      region = kind.region_at(spot.address)
      if not rest.has(region) and shows_fault(region, spots) {
        any fault in @faults { fault.region == region }
      }
    })
    and (every spot: Spot {
      region = kind.region_at(spot.address)
      @strays.has(spot)
        == (spots.has(spot) and not rest.has(region) and not shows_fault(region, spots))
    })
    and every spot: Spot {
      @times_placed(spot)
        == if rest.has(kind.region_at(spot.address)) { 0 } else { times_in(spots, spot) }
    }
}

proof fn region_keeps_its_errors(region: Region, spots: [Spot]) {
  claim every spot: Spot {
    times_in(spots_in(region, spots), spot)
      == if region.contains(spot.address) { times_in(spots, spot) } else { 0 }
  }
}

// A failing row leaves no error behind, from which a cell could be made.
proof fn rows_leave_no_cell(spots: [Spot], rows: Diagnosis, left: [Spot], cells: Diagnosis) {
  require rows.sorts_out(:row, spots), cells.sorts_out(:cell, left)
  require every spot in left { rows.strays.has(spot) }
  claim every one in cells.faults, other in rows.faults {
    if one.region is :cell(cell) { other.region != :row(cell.bank, cell.row) }
  }
}

proof fn burst_shows_fault(region: Region, burst: [Spot], spots: [Spot]) {
  require is_burst(region.kind(), burst)
  require every spot in burst { spots.has(spot) and region.contains(spot.address) }
  claim shows_fault(region, spots)
  claim any spot in spots { region.kind().region_at(spot.address) == region }

  prove every spot in burst { spots_in(region, spots).has(spot) }
  prove spots.has(burst[0])
}

// Rows leave a burst that's outside them whole, and so do banks, unless they take all of it.
proof fn bursts_are_found(spots: [Spot], rows: Diagnosis, banks: Diagnosis, columns: Diagnosis) {
  require rows.sorts_out(:row, spots), banks.sorts_out(:bank, rows.strays)
  require columns.sorts_out(:column, banks.strays)
  claim every region: Region, burst: List<Spot> {
    if is_burst(region.kind(), burst) and is_outside_rows(region, burst, spots) {
      banks.has_fault_over(region) or columns.has_fault_over(region)
    }
  } by {
    burst_is_found(region, burst, rows.strays, banks, columns)
  }
}

proof fn burst_is_found(
  region: Region,
  burst: [Spot],
  spots: [Spot],
  banks: Diagnosis,
  columns: Diagnosis,
) {
  require is_burst(region.kind(), burst)
  require every spot in burst { spots.has(spot) and region.contains(spot.address) }
  require banks.sorts_out(:bank, spots), columns.sorts_out(:column, banks.strays)
  claim banks.has_fault_over(region) or columns.has_fault_over(region)

  burst_shows_fault(region, burst, spots)
  if region is :column(bank, _) and not shows_fault(:bank(bank), spots) {
    burst_shows_fault(region, burst, banks.strays)
  }
}

// A column that wasn't failing still isn't, once its cells have been taken out.
proof fn cells_leave_no_column(spots: [Spot], columns: Diagnosis, cells: Diagnosis) {
  require columns.sorts_out(:column, spots), cells.sorts_out(:cell, columns.strays)
  claim every spot in cells.strays { not shows_fault(column_of(spot), cells.strays) } by {
    more_errors_fail_too(column_of(spot), cells.strays, spots)
  }
}

proof fn more_errors_fail_too(region: Region, fewer: [Spot], more: [Spot]) {
  require region.is_wide(), every spot in fewer { more.has(spot) }
  claim if shows_fault(region, fewer) { shows_fault(region, more) }

  prove every spot in spots_in(region, fewer) { spots_in(region, more).has(spot) }
  prove if has_burst(region.kind(), spots_in(region, fewer)) {
    has_burst(region.kind(), spots_in(region, more))
  }
}

// The burst that made a bank or a column fail does so among any errors whose rows leave it whole.
proof fn evidence_is_found_again(fault: Fault, spots: [Spot], diagnosis: Diagnosis) {
  require diagnosis.misses_no_burst(spots)
  claim if has_burst(fault.region.kind(), fault.spots)
      and is_outside_rows(fault.region, fault.spots, spots) {
    diagnosis.has_fault_over(fault.region)
  }

  prove every burst: List<Spot> {
    if is_burst(fault.region.kind(), burst)
        and (every spot in burst { fault.spots.has(spot) })
        and is_outside_rows(fault.region, fault.spots, spots) {
      diagnosis.has_fault_over(fault.region)
    }
  }
}
