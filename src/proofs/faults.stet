// Lemmas for the claims on `diagnose`.
part of faults

spec fn Diagnosis.has_no_stray_in_fault(self) -> Bool {
  every fault in @faults, spot in @strays { not fault.region.contains(spot.address) }
}

spec fn are_among(fewer: [Spot], more: [Spot]) -> Bool {
  every spot: Spot { times_in(fewer, spot) <= times_in(more, spot) }
}

proof fn more_errors_are_worth_more(region: Region, fewer: [Spot], more: [Spot]) {
  require are_among(fewer, more)
  claim spots_in(region, fewer).sum(worth) <= spots_in(region, more).sum(worth)

  last = fewer.last() else return
  prove times_in(fewer, last) >= 1
  at = more.find(last) else return
  more_errors_are_worth_more(region, fewer[..fewer.size - 1], more.without(at))
}

// So a column that wasn't failing still isn't, once its cells have been taken out.
proof fn more_errors_fail_too(region: Region, fewer: [Spot], more: [Spot]) {
  require region is :column(_, _), are_among(fewer, more), every spot in fewer { more.has(spot) }
  claim if is_failing_line(region, fewer) { is_failing_line(region, more) }

  more_errors_are_worth_more(region, fewer, more)
}
