// Slides a window over the times when addresses first appeared, to judge a bank or a column.
//
// An address's position is its column within a bank, or its row within a column. Only a window's
// best address at each position counts, which keeps one bad column from passing for a bank.
part of faults

// Tries the window of this span that begins at each address.
fn has_bad_window(
  spots: [Spot],
  threshold: Int,
  span: Duration,
  position: fn(Spot) -> Int,
) -> Bool {
  require threshold > 0, span >= 0s
  claim result == any burst: List<Spot> { fills_window(burst, spots, threshold, span, position) }

  by_age = spots.sorted_by(spot => spot.tally.first_seen)
  var window = Window {}
  for at, first in reverse by_age {
    invariant window.is_first_of(by_age[at..], span, position)
    invariant every burst: List<Spot> {
      not fills_window(burst, by_age[at..], threshold, span, position)
    }

    window.begin_at(first, span, position)
    if window.points() >= threshold {
      proof strong_window_has_burst(window, by_age[at..], spots, threshold, span, position)
      return true
    }

    prove every burst: List<Spot> {
      not fills_window(burst, by_age[at..], threshold, span, position)
    } by {
      weak_window_begins_no_burst(burst, window, by_age[at..], threshold, span, position)
    }
  }

  false
}

// A window's earliest address at each position, which is the last to drop out, and its earliest
// from a storm. These stay short, since the search ends once they have enough points.
data Window { seen: List<Spot> = [], in_storm: List<Spot> = [] }

// A position gives a point if it has any address, and a second if it has one from a storm.
fn Window.points(self) -> Int { @seen.size + @in_storm.size }

// Moves the window back in time, to the next older address.
fn Window.begin_at(edit self, first: Spot, span: Duration, position: fn(Spot) -> Int) {
  keep_earliest(edit @seen, first, plain_points, span, position)
  keep_earliest(edit @in_storm, first, storm_points, span, position)
}

// Does that for one of its lists, which only takes addresses that have `min_points`.
fn keep_earliest(
  edit kept: List<Spot>,
  first: Spot,
  min_points: Int,
  span: Duration,
  position: fn(Spot) -> Int,
) {
  claim every by_age: List<Spot> {
    if span >= 0s
        and by_age.first() == first
        and is_oldest_first(by_age)
        and has_earliest_in_window(old kept, by_age[1..], min_points, span, position) {
      has_earliest_in_window(kept, by_age, min_points, span, position)
    }
  }

  counts = points(first) >= min_points
  kept.retain(later => {
    later.tally.first_seen - first.tally.first_seen <= span
      and not (counts and position(later) == position(first))
  })

  if counts { kept.push(first) }
}
