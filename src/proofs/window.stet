// Lemmas for the claim on `has_bad_window`.
part of faults

// Some of the errors, in different lines, that have enough points and appeared within the window.
spec fn fills_window(
  burst: [Spot],
  spots: [Spot],
  threshold: Int,
  window: Duration,
  line: fn(Spot) -> Int,
) -> Bool {
  burst.sum(worth) >= threshold
    and burst.all_distinct(line)
    and appeared_within(window, burst)
    and every spot in burst { spots.has(spot) }
}

spec fn is_oldest_first(spots: [Spot]) -> Bool {
  every i in 0..spots.size, j in i..spots.size {
    spots[i].tally.first_seen <= spots[j].tally.first_seen
  }
}

// Of the first window's addresses that have `min_points`, `kept` has the earliest in each line.
spec fn has_lines_of_first_window(
  kept: [Spot],
  by_age: [Spot],
  min_points: Int,
  window: Duration,
  line: fn(Spot) -> Int,
) -> Bool {
  kept.all_distinct(line)
    and (every spot in kept {
      by_age.has(spot)
        and worth(spot) >= min_points
        and spot.tally.first_seen - by_age[0].tally.first_seen <= window
    })
    and every spot in by_age {
      if worth(spot) >= min_points
          and spot.tally.first_seen - by_age[0].tally.first_seen <= window {
        any counted in kept {
          line(counted) == line(spot) and counted.tally.first_seen <= spot.tally.first_seen
        }
      }
    }
}

// A burst that had the oldest address would lie in the first window, which has too few points.
proof fn weak_window_begins_no_burst(
  burst: [Spot],
  seen: [Spot],
  in_storm: [Spot],
  by_age: [Spot],
  threshold: Int,
  window: Duration,
  line: fn(Spot) -> Int,
) {
  require by_age.size > 0, seen.size + in_storm.size < threshold
  require has_lines_of_first_window(seen, by_age, 1, window, line)
  require has_lines_of_first_window(in_storm, by_age, 2, window, line)
  claim if fills_window(burst, by_age, threshold, window, line) {
    fills_window(burst, by_age[1..], threshold, window, line)
  }

  if fills_window(burst, by_age, threshold, window, line) and burst.has(by_age[0]) {
    doubled = burst.filter(spot => worth(spot) == 2)

    // Each address has a point for its line, and each from a storm has another.
    prove burst.sum(worth) == burst.size + doubled.size
    pigeonhole(burst, line, seen.map(line))
    pigeonhole(doubled, line, in_storm.map(line))
  }
}

// One address for each line, from a storm if it has one.
spec fn best_of_lines(seen: [Spot], in_storm: [Spot], line: fn(Spot) -> Int) -> [Spot] {
  in_storm + seen.filter(spot => not in_storm.map(line).has(line(spot)))
}

proof fn best_of_lines_has_their_points(seen: [Spot], in_storm: [Spot], line: fn(Spot) -> Int) {
  require seen.all_distinct(line), in_storm.all_distinct(line)
  require every spot in in_storm { worth(spot) == 2 }
  claim best_of_lines(seen, in_storm, line).sum(worth) >= seen.size + in_storm.size
  claim best_of_lines(seen, in_storm, line).all_distinct(line)

  stormy = in_storm.map(line)
  shared = seen.filter(spot => stormy.has(line(spot)))
  rest = seen.filter(spot => not stormy.has(line(spot)))
  pigeonhole(shared, line, stormy)
  prove shared.size + rest.size == seen.size
  prove in_storm.sum(worth) == 2 * in_storm.size
  prove rest.sum(worth) >= rest.size
}

// A window with enough points has a burst, which is the best address of each line.
proof fn strong_window_has_burst(
  seen: [Spot],
  in_storm: [Spot],
  by_age: [Spot],
  spots: [Spot],
  threshold: Int,
  window: Duration,
  line: fn(Spot) -> Int,
) {
  require by_age.size > 0, is_oldest_first(by_age), every spot in by_age { spots.has(spot) }
  require seen.size + in_storm.size >= threshold
  require has_lines_of_first_window(seen, by_age, 1, window, line)
  require has_lines_of_first_window(in_storm, by_age, 2, window, line)
  require spots.size <= 1 << 48
  claim any burst: List<Spot> { fills_window(burst, spots, threshold, window, line) }

  best = best_of_lines(seen, in_storm, line)
  best_of_lines_has_their_points(seen, in_storm, line)
  pigeonhole(best, line, spots.map(line))
  prove fills_window(best, spots, threshold, window, line)
}
