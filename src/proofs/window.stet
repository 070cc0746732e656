// Lemmas for the claim on `has_bad_window`.
part of faults

// Some of the errors, at different positions, that have enough points and appeared within the
// window.
spec fn fills_window(
  burst: [Spot],
  spots: [Spot],
  threshold: Int,
  span: Duration,
  position: fn(Spot) -> Int,
) -> Bool {
  burst.sum(worth) >= threshold
    and burst.all_distinct(position)
    and appeared_within(span, burst)
    and every spot in burst { spots.has(spot) }
}

spec fn is_oldest_first(spots: [Spot]) -> Bool {
  every i in 0..spots.size, j in i..spots.size {
    spots[i].tally.first_seen <= spots[j].tally.first_seen
  }
}

// Of the first window's addresses that have `min_points`, `kept` has the earliest at each position.
spec fn has_earliest_in_window(
  kept: [Spot],
  by_age: [Spot],
  min_points: Int,
  span: Duration,
  position: fn(Spot) -> Int,
) -> Bool {
  kept.all_distinct(position)
    and (every spot in kept {
      by_age.has(spot)
        and worth(spot) >= min_points
        and spot.tally.first_seen - by_age[0].tally.first_seen <= span
    })
    and every spot in by_age {
      if worth(spot) >= min_points and spot.tally.first_seen - by_age[0].tally.first_seen <= span {
        any counted in kept {
          position(counted) == position(spot) and counted.tally.first_seen <= spot.tally.first_seen
        }
      }
    }
}

// Whether it's the window that begins at the oldest of these addresses.
spec fn Window.is_first_of(
  self,
  by_age: [Spot],
  span: Duration,
  position: fn(Spot) -> Int,
) -> Bool {
  has_earliest_in_window(@seen, by_age, min_points: 1, span: span, position: position)
    and has_earliest_in_window(@in_storm, by_age, min_points: 2, span: span, position: position)
}

// A burst that had the oldest address would lie in the first window, which has too few points.
proof fn weak_window_begins_no_burst(
  burst: [Spot],
  window: Window,
  by_age: [Spot],
  threshold: Int,
  span: Duration,
  position: fn(Spot) -> Int,
) {
  require by_age.size > 0, window.seen.size + window.in_storm.size < threshold
  require window.is_first_of(by_age, span, position)
  claim if fills_window(burst, by_age, threshold, span, position) {
    fills_window(burst, by_age[1..], threshold, span, position)
  }

  if fills_window(burst, by_age, threshold, span, position) and burst.has(by_age[0]) {
    doubled = burst.filter(spot => worth(spot) == 2)

    // Each address has a point for its position, and each from a storm has another.
    prove burst.sum(worth) == burst.size + doubled.size
    pigeonhole(burst, position, window.seen.map(position))
    pigeonhole(doubled, position, window.in_storm.map(position))
  }
}

// One address for each position, from a storm if it has one.
spec fn best_addresses(seen: [Spot], in_storm: [Spot], position: fn(Spot) -> Int) -> [Spot] {
  in_storm + seen.filter(spot => not in_storm.map(position).has(position(spot)))
}

proof fn best_addresses_have_the_points(seen: [Spot], in_storm: [Spot], position: fn(Spot) -> Int) {
  require seen.all_distinct(position), in_storm.all_distinct(position)
  require every spot in in_storm { worth(spot) == 2 }
  claim best_addresses(seen, in_storm, position).sum(worth) >= seen.size + in_storm.size
  claim best_addresses(seen, in_storm, position).all_distinct(position)

  stormy = in_storm.map(position)
  shared = seen.filter(spot => stormy.has(position(spot)))
  rest = seen.filter(spot => not stormy.has(position(spot)))
  pigeonhole(shared, position, stormy)
  prove in_storm.sum(worth) == 2 * in_storm.size
  prove rest.sum(worth) >= rest.size
}

// A window with enough points has a burst, which is the best address at each position.
proof fn strong_window_has_burst(
  window: Window,
  by_age: [Spot],
  spots: [Spot],
  threshold: Int,
  span: Duration,
  position: fn(Spot) -> Int,
) {
  require by_age.size > 0, is_oldest_first(by_age), every spot in by_age { spots.has(spot) }
  require window.seen.size + window.in_storm.size >= threshold
  require window.is_first_of(by_age, span, position)
  require spots.size <= 1 << 48
  claim any burst: List<Spot> { fills_window(burst, spots, threshold, span, position) }

  best = best_addresses(window.seen, window.in_storm, position)
  best_addresses_have_the_points(window.seen, window.in_storm, position)
  pigeonhole(best, position, spots.map(position))
  prove fills_window(best, spots, threshold, span, position)
}
