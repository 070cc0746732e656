// Lemmas for the claims on `diagnose`.
part of faults

spec fn Diagnosis.has_no_stray_in_fault(self) -> Bool {
  every fault in @faults, spot in @strays { not fault.region.contains(spot.address) }
}

spec fn are_among(fewer: [Spot], more: [Spot]) -> Bool {
  every spot: Spot { times_in(fewer, spot) <= times_in(more, spot) }
}

proof fn more_errors_are_worth_more(region: Region, fewer: [Spot], more: [Spot]) {
  require are_among(fewer, more)
  claim spots_in(region, fewer).sum(worth) <= spots_in(region, more).sum(worth)

  last = fewer.last() else return
  prove times_in(fewer, last) >= 1
  at = more.find(last) else return
  more_errors_are_worth_more(region, fewer[..fewer.size - 1], more.without(at))
}

// So a column that wasn't failing still isn't, once its cells have been taken out.
proof fn more_errors_fail_too(region: Region, fewer: [Spot], more: [Spot]) {
  require region is :column(_, _), are_among(fewer, more), every spot in fewer { more.has(spot) }
  claim if is_failing_line(region, fewer) { is_failing_line(region, more) }

  more_errors_are_worth_more(region, fewer, more)
}

spec fn is_oldest_first(spots: [Spot]) -> Bool {
  every i in 0..spots.size, j in i..spots.size {
    spots[i].tally.first_seen <= spots[j].tally.first_seen
  }
}

spec fn has_columns_of_first_week(week: [Spot], by_age: [Spot]) -> Bool {
  every spot in by_age {
    if spot.tally.first_seen - by_age[0].tally.first_seen <= 168h {
      any counted in week {
        counted.address.column == spot.address.column
          and counted.tally.first_seen <= spot.tally.first_seen
      }
    }
  }
}

// A burst that had the oldest address would lie in the first week, which has too few columns.
proof fn short_week_begins_no_burst(bank: Bank, burst: [Spot], week: [Spot], by_age: [Spot]) {
  require by_age.size > 0, is_oldest_first(by_age)
  require has_columns_of_first_week(week, by_age), week.size < 32
  claim if is_burst_in(bank, burst, by_age) { is_burst_in(bank, burst, by_age[1..]) }

  if is_burst_in(bank, burst, by_age) and burst.has(by_age[0]) {
    pigeonhole(burst, spot => spot.address.column, week.map(spot => spot.address.column))
  }
}

proof fn full_week_is_enough(week: [Spot], by_age: [Spot], at: Size) {
  require at < by_age.size, is_oldest_first(by_age)
  require week.sum(worth) >= 32, week.all_distinct(spot => spot.address.column)
  require every spot in week {
    by_age[at..].has(spot) and spot.tally.first_seen - by_age[at].tally.first_seen <= 168h
  }

  require every end: Moment { worth_in_week(week, end) <= worth_in_week(by_age[at..], end) }
  claim is_enough(:bank, by_age)

  last = by_age[at].tally.first_seen + 168h
  prove worth_in_week(by_age[at..], last) <= worth_in_week(by_age, last)
}
