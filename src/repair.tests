import ./faults { diagnose }
import ./samples { scattered, spot_at }
import ./tally { Spot }

type Few = Int where 0 <= it < 16

// Three addresses, all in the row's first page.
fn bad_row(row: layout.Row, errors: Size) -> List<Spot> {
  [spot_at(0, row, 0), spot_at(0, row, 1), spot_at(0, row, 2, reported: errors - 2)]
}

test "strays need no repair" {
  found = diagnose([spot_at(0, 1, 1), spot_at(0, 2, 2)]).faults
  expect pages_to_retire(found, 9) == []
  expect trip_reason(found, 0) is none
}

test "two cells in one page cost one page" {
  found = diagnose([spot_at(0, 1, 1, reported: 2), spot_at(0, 1, 2, reported: 2)]).faults
  expect pages_to_retire(found, 1) == [64]
  expect trip_reason(found, 1) is none
  expect pages_to_retire(diagnose([spot_at(0, 0, 9, reported: 3)]).faults + found, 1) == [64]
}

test "a column or a bank justifies a trip whatever the budget, and its single errors use none of it" {
  column = diagnose(List.filled_by(5, row => spot_at(1, row, 3)) + bad_row(0, 3)).faults
  expect trip_reason(column, 1 << 40) == :column
  expect pages_to_retire(column, 1 << 40) == [0, 1]

  bank = diagnose(List.filled_by(32, i => spot_at(1, i, i))).faults
  expect trip_reason(bank, 1 << 40) == :bank
  expect pages_to_retire(bank, 1 << 40) == []
}

test "a noisy address in a column competes by its own errors, and not by the column's" {
  column = List.filled_by(5, row => spot_at(0, row, 3, reported: 2 + row))
  found = diagnose(column + [spot_at(1, 0, 0, reported: 7)]).faults
  expect pages_to_retire(found, 1) == [2]
  expect pages_to_retire(found, 2).sorted() == [2, 256]
}

test "a noisy address in a column and a cell in the same page cost one page" {
  column = List.filled_by(5, row => spot_at(0, row, 3, reported: if row == 0 { 2 } else { 1 }))
  found = diagnose(column + [spot_at(0, 0, 4, reported: 2), spot_at(1, 0, 0, reported: 3)]).faults
  expect pages_to_retire(found, 1) == [0]
  expect pages_to_retire(found, 2).sorted() == [0, 2]
}

test "with budget to spare, more errors never put a page back into use" (seed: u64, count: u8) {
  spots = scattered(seed, count, side: each(8, 32, 128))
  earlier = pages_to_retire(diagnose(spots[..spots.size / 2]).faults, 1 << 40)
  later = pages_to_retire(diagnose(spots).faults, 1 << 40)
  expect earlier.all(page => later.has(page))
  expect spots.all(spot => spot.tally.errors() == 1 or later.has(spot.address.page()))
}

test "a tight budget covers the most errors, with the fewest pages" (
  kinds: [(Bool, Few); 7],
  budget: Few,
) {
  var spots = List<Spot>()
  for row, (is_row, extra) in kinds {
    spots.append(
      if is_row { bad_row(row, 3 + extra) } else { [spot_at(0, row, 9 + row, reported: 3 + extra)] }
    )
  }

  // This tries every subset of the faults.
  var best = (0, 0)
  for subset in 0..(1 << 7) {
    var errors = 0, cost = 0
    for at, (is_row, extra) in kinds {
      if ((subset >> at) & 1) == 0 { continue }
      errors += 3 + extra
      cost += if is_row { 2 } else { 1 }
    }

    if cost <= budget and (errors, -cost) > best { best = (errors, -cost) }
  }

  pages = pages_to_retire(diagnose(spots).faults, budget)
  covered = spots.filter(spot => pages.has(spot.address.page())).sum(spot => spot.tally.errors())
  expect (covered, -pages.size) == best
}

test "the reason for a trip is the first of bank, column, stuck, budget and full" {
  row = bad_row(0, 3)
  column = List.filled_by(5, at => spot_at(1, at, 3))
  bank = List.filled_by(32, i => spot_at(2, i, i))
  stuck = Progress { stuck: Set.of([1]) }
  expect trip_reason(diagnose(row + column + bank).faults, 0, true, stuck) == :bank
  expect trip_reason(diagnose(row + column).faults, 0, true, stuck) == :column
  expect trip_reason(diagnose(row).faults, 0, true, stuck) == :stuck

  spent = Progress { retired: Set.of([9]) }
  expect trip_reason(diagnose(row).faults, 2, true, spent) == :budget
  expect trip_reason(diagnose(row).faults, 3, true, spent) == :full
}
