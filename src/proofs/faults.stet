// Lemmas for the claims on `diagnose`.
part of faults

spec fn Diagnosis.has_no_stray_in_fault(self) -> Bool {
  every fault in @faults, spot in @strays { not fault.region.contains(spot.address) }
}

// So a column that wasn't failing still isn't, once its cells have been taken out.
proof fn more_errors_fail_too(region: Region, fewer: [Spot], more: [Spot]) {
  require region is :column(_, _), every spot in fewer { more.has(spot) }
  claim if is_failing_line(region, fewer) { is_failing_line(region, more) }

  prove every spot in spots_in(region, fewer) { spots_in(region, more).has(spot) }
  prove if has_burst(:column, spots_in(region, fewer)) {
    has_burst(:column, spots_in(region, more))
  }
}

proof fn burst_fails_column(bank: Bank, column: Column, burst: [Spot], spots: [Spot]) {
  require is_burst(:column, burst)
  require every spot in burst { spots.has(spot) and column_of(spot) == :column(bank, column) }
  claim burst.size >= 2 and is_failing_line(:column(bank, column), spots)

  inside = spots_in(:column(bank, column), spots)
  prove every spot in burst { inside.has(spot) }
  prove inside.has(burst[0]) and inside.has(burst[1]) and burst[0].address != burst[1].address
}

// The burst that made a bank or a column fail does so among any errors whose rows leave it whole.
proof fn evidence_is_found_again(fault: Fault, spots: [Spot], diagnosis: Diagnosis) {
  require diagnosis.has_failing_banks(spots), diagnosis.has_failing_columns(spots)
  claim if has_burst(fault.region.kind(), fault.spots)
      and is_outside_rows(fault.region, fault.spots, spots) {
    diagnosis.has_fault_over(fault.region)
  }

  prove every burst: List<Spot> {
    if is_burst(fault.region.kind(), burst)
        and (every spot in burst { fault.spots.has(spot) })
        and is_outside_rows(fault.region, fault.spots, spots) {
      diagnosis.has_fault_over(fault.region)
    }
  } by {
    prove is_outside_rows(fault.region, burst, spots)
    prove if fault.region is :bank(bank) { is_burst_in(bank, burst, spots) }
  }
}
