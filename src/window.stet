// Slides a window over the times when addresses first appeared, to judge a bank or a column.
part of faults

// Tries the window that begins at each address. Only that window's best address in each line
// counts, which keeps one bad column from passing for a bank. So a line gives a point if it has any
// address, and a second if it has one from a storm.
fn has_bad_window(spots: [Spot], threshold: Int, window: Duration, line: fn(Spot) -> Int) -> Bool {
  require threshold > 0, window >= 0s
  claim result == any burst: List<Spot> { fills_window(burst, spots, threshold, window, line) }

  by_age = spots.sorted_by(spot => spot.tally.first_seen)

  // These stay short, since the loop ends once they have enough points.
  var seen = List<Spot>(), in_storm = List<Spot>()
  for at, first in reverse by_age {
    invariant has_lines_of_first_window(seen, by_age[at..], 1, window, line)
    invariant has_lines_of_first_window(in_storm, by_age[at..], 2, window, line)
    invariant every burst: List<Spot> {
      not fills_window(burst, by_age[at..], threshold, window, line)
    }

    prove is_oldest_first(by_age[at..])
    begin_window_at(first, edit seen, 1, window, line)
    begin_window_at(first, edit in_storm, 2, window, line)
    if seen.size + in_storm.size >= threshold {
      proof strong_window_has_burst(seen, in_storm, by_age[at..], spots, threshold, window, line)
      return true
    }

    prove every burst: List<Spot> {
      not fills_window(burst, by_age[at..], threshold, window, line)
    } by {
      weak_window_begins_no_burst(burst, seen, in_storm, by_age[at..], threshold, window, line)
    }
  }

  false
}

// Moves a window back in time. Of its addresses that have `min_points`, `kept` has the earliest in
// each line, since that's the last to drop out.
fn begin_window_at(
  first: Spot,
  edit kept: List<Spot>,
  min_points: Int,
  window: Duration,
  line: fn(Spot) -> Int,
) {
  claim every by_age: List<Spot> {
    if window >= 0s
        and by_age.first() == first
        and is_oldest_first(by_age)
        and has_lines_of_first_window(old kept, by_age[1..], min_points, window, line) {
      has_lines_of_first_window(kept, by_age, min_points, window, line)
    }
  }

  counts = points(first) >= min_points
  kept.retain(later => {
    later.tally.first_seen - first.tally.first_seen <= window
      and not (counts and line(later) == line(first))
  })

  if counts { kept.push(first) }
}
