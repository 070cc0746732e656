// The terms that the claims on `diagnose` use. They follow README.md's words, and stay apart from
// the code that they check, so that one slip can't change both.
part of faults

spec fn times_in(spots: [Spot], spot: Spot) -> Int {
  spots.sum(each => if each == spot { 1 } else { 0 })
}

spec fn Diagnosis.times_placed(self, spot: Spot) -> Int {
  @faults.sum(fault => times_in(fault.spots, spot)) + times_in(@strays, spot)
}

pub spec fn Region.contains(self, address: Address) -> Bool {
  match self {
    :row(bank, row) => address.bank == bank and address.row == row
    :column(bank, column) => address.bank == bank and address.column == column
    :bank(bank) => address.bank == bank
    :cell(cell) => address == cell
  }
}

spec fn is_spread(spots: [Spot]) -> Bool {
  any one in spots, other in spots { one.address != other.address }
}

spec fn spans_columns(spots: [Spot]) -> Bool {
  any one in spots, other in spots { one.address.column != other.address.column }
}

// A fault's errors all lie in its region, and spread over several addresses or columns of it.
spec fn Fault.is_sound(self) -> Bool {
  (every spot in @spots { @region.contains(spot.address) }) and match @region.kind() {
    :row | :column => is_spread(@spots)
    :bank => spans_columns(@spots)
    :cell => true
  }
}

spec fn worth(spot: Spot) -> Int {
  if spot.tally.suppressed == 0 { 1 } else { 2 }
}

spec fn appeared_within(span: Duration, spots: [Spot]) -> Bool {
  every one in spots, other in spots { one.tally.first_seen - other.tally.first_seen <= span }
}

// Errors that are enough for a bank or a column, and that first appeared close enough together.
spec fn is_burst(kind: Kind, spots: [Spot]) -> Bool {
  claim if result { spots.size >= 2 and spots[0].address != spots[1].address }

  match kind {
    :bank => spots.sum(worth) >= 32
      and spots.all_distinct(spot => spot.address.column)
      and appeared_within(168h, spots)
    :column => spots.sum(worth) >= 5
      and spots.all_distinct(spot => spot.address.row)
      and appeared_within(7_776_000s, spots)
    :row | :cell => false
  }
}

spec fn has_burst(kind: Kind, spots: [Spot]) -> Bool {
  claim if result {
    is_spread(spots) and if kind is :bank { spans_columns(spots) }
  }

  any burst: List<Spot> {
    is_burst(kind, burst) and every spot in burst { spots.has(spot) }
  }
}

spec fn is_enough(kind: Kind, spots: [Spot]) -> Bool {
  match kind {
    :row => spots.sum(worth) >= 3
    :bank | :column => has_burst(kind, spots)
    :cell => any spot in spots { spot.tally.reported + spot.tally.suppressed >= 2 }
  }
}

spec fn spots_in(region: Region, spots: [Spot]) -> [Spot] {
  spots.filter(spot => region.contains(spot.address))
}

spec fn are_neighbors(one: Region, other: Region) -> Bool {
  one is :row(bank, row)
    and other is :row(other_bank, other_row)
    and bank == other_bank
    and (row - other_row).abs() == 1
}

spec fn has_bad_neighbor(region: Region, spots: [Spot]) -> Bool {
  any other: Region {
    are_neighbors(region, other) and spots_in(other, spots).sum(worth) >= 3
  }
}

// A fault's own errors are enough for it, given what its neighbors have among all of these.
spec fn Fault.has_evidence(self, all: [Spot]) -> Bool {
  is_enough(@region.kind(), @spots) or (@spots.sum(worth) >= 2 and has_bad_neighbor(@region, all))
}

// Whether these errors show the region to be failing, if no other kind has taken any of them.
spec fn shows_fault(region: Region, spots: [Spot]) -> Bool {
  inside = spots_in(region, spots)
  if region is not :row(_, _) { return is_enough(region.kind(), inside) }
  is_spread(inside)
    and (is_enough(:row, inside) or (inside.sum(worth) >= 2 and has_bad_neighbor(region, spots)))
}

spec fn row_of(spot: Spot) -> Region { :row(spot.address.bank, spot.address.row) }

spec fn column_of(spot: Spot) -> Region { :column(spot.address.bank, spot.address.column) }

// Each failing row is a fault, which has all of that row's errors.
spec fn Diagnosis.has_failing_rows(self, spots: [Spot]) -> Bool {
  every spot in spots {
    if shows_fault(row_of(spot), spots) {
      any fault in @faults { fault.region == row_of(spot) and fault.spots.has(spot) }
    }
  }
}

// The column or the bank is a fault, or else lies in a bank that is.
spec fn Diagnosis.has_fault_over(self, region: Region) -> Bool {
  any fault in @faults {
    fault.region == region or (region is :column(bank, _) and fault.region == :bank(bank))
  }
}

// A burst outside the failing rows fails its bank or column, whatever other errors there have been.
spec fn Diagnosis.misses_no_burst(self, spots: [Spot]) -> Bool {
  every region: Region, burst: List<Spot> {
    if is_burst(region.kind(), burst) and is_outside_rows(region, burst, spots) {
      @has_fault_over(region)
    }
  }
}

// They're among these errors and in this region, and none is in a failing row.
spec fn is_outside_rows(region: Region, inside: [Spot], spots: [Spot]) -> Bool {
  every spot in inside {
    spots.has(spot) and region.contains(spot.address) and not shows_fault(row_of(spot), spots)
  }
}

// No failing cell is in a failing row, so the two never share a page.
pub spec fn has_no_cell_in_row(faults: [Fault]) -> Bool {
  every one in faults, other in faults {
    if one.region is :cell(cell) { other.region != :row(cell.bank, cell.row) }
  }
}

// Nor is any error of a failing column or bank.
pub spec fn has_no_wide_fault_in_row(faults: [Fault]) -> Bool {
  every one in faults, other in faults, spot in one.spots {
    if one.region.is_wide() { other.region != row_of(spot) }
  }
}
