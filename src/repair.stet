// Picks the smallest useful repair for one module: nothing, some retired pages, or a trip.
part proofs/repair

import ./faults { Fault, Kind, Region, has_no_cell_in_row, has_no_wide_fault_in_row }
import ./layout { Address, Page, pages_per_row }
import ./tally { Spot }

// The pages of one module that its machine has taken out of use, and those that it couldn't.
pub data Progress { retired: Set<Page> = Set(), stuck: Set<Page> = Set() }

// Returns those of the pages that are neither retired nor stuck.
fn Progress.left_of(self, take pages: List<Page>) -> List<Page> {
  claim every page: Page {
    result.has(page) == ((old pages).has(page) and @is_open(page))
  }

  claim if (old pages).all_distinct(page => page) { result.all_distinct(page => page) }
  claim result.size <= (old pages).size

  pages.retain(page => not @retired.has(page) and not @stuck.has(page))
  pages
}

pub spec fn Progress.is_open(self, page: Page) -> Bool {
  not @retired.has(page) and not @stuck.has(page)
}

// Every retired page has used up some of the budget, whether or not it's faulty.
pub fn Progress.remaining(self, budget: Size) -> Size {
  claim result == if @retired.size < budget { budget - @retired.size } else { 0 }

  max(budget - @retired.size, 0)
}

// A column or a bank has a page in every row, so only a new module mends it. `stuck` means that a
// faulty page couldn't be retired. `budget` means that the module's cells and rows take more pages
// than may be retired, in all or from now on, and `full` that it has had errors at so many
// addresses that the collector takes no more.
pub type TripReason = bank | column | stuck | budget | full

pub fn trip_reason(
  faults: [Fault],
  budget: Size,
  is_full: Bool = false,
  progress: Progress = Progress {},
) -> TripReason? {
  spec can_retire = are_retirable(faults) and not has_stuck_page(faults, progress)
  claim (result is none) == (not is_full and can_retire and fits(faults, budget, progress))

  // The reason is true, and no graver one is.
  claim match result {
    some(:bank) => any fault in faults { fault.region is :bank(_) }
    some(:column) => (any fault in faults { fault.region is :column(_, _) })
      and every fault in faults { fault.region is not :bank(_) }
    some(:stuck) => are_retirable(faults) and has_stuck_page(faults, progress)
    some(:budget) => can_retire and not fits(faults, budget, progress)
    some(:full) => is_full and can_retire and fits(faults, budget, progress)
    none => true
  }

  // Pages without faults never justify a trip, however many are retired or stuck.
  claim if faults.is_empty() and not is_full { result is none }

  if faults.any(fault => fault.region is :bank(_)) { return :bank }
  if faults.any(fault => fault.region is :column(_, _)) { return :column }

  // With no failing bank or column, these are all of the faulty pages.
  faulty = cell_and_row_pages(faults).keys()
  if faulty.any(page => progress.stuck.has(page)) { return :stuck }
  if faulty.size > budget { return :budget }
  if progress.left_of(faulty).size > progress.remaining(budget) { return :budget }
  if is_full { :full } else { none }
}

spec fn has_stuck_page(faults: [Fault], progress: Progress) -> Bool {
  any page: Page { is_faulty(faults, page) and progress.stuck.has(page) }
}

// Whether the budget can pay for all the cells and rows, and its rest for those that are left.
spec fn fits(faults: [Fault], budget: Size, progress: Progress) -> Bool {
  cell_and_row_pages(faults).size <= budget
    and progress.left_of(cell_and_row_pages(faults).keys()).size <= progress.remaining(budget)
}

spec fn are_retirable(faults: [Fault]) -> Bool {
  every fault in faults { fault.region is :cell(_) | :row(_, _) }
}

// Returns the pages of every failing cell and row, and of every noisy address in a failing column
// or bank, apart from those that are retired or stuck. If they don't all fit in what remains of the
// budget, it returns the most useful of them.
pub fn pages_to_retire(
  faults: [Fault],
  budget: Size,
  progress: Progress = Progress {},
) -> List<Page> {
  spec remaining = progress.remaining(budget)
  claim result.size <= remaining
  claim every page in result { is_faulty(faults, page) and progress.is_open(page) }

  // Unless there's a trip, every faulty page is listed or has been retired.
  claim every page: Page {
    if trip_reason(faults, budget, false, progress) is none and is_faulty(faults, page) {
      result.has(page) or progress.retired.has(page)
    }
  }

  // And a trip for the budget has too many faulty pages, or one that's neither listed nor retired.
  claim if trip_reason(faults, budget, false, progress) == :budget
      and cell_and_row_pages(faults).size <= budget {
    any page: Page {
      is_faulty(faults, page) and not result.has(page) and not progress.retired.has(page)
    }
  }

  claim if are_retirable(faults) and fits(faults, budget, progress) {
    every fault in faults, address: Address {
      if fault.region.contains(address) and progress.is_open(address.page()) {
        result.has(address.page())
      }
    }
  }

  // Even if there is one, no page is held back from a budget that can pay for them all.
  claim every page: Page {
    if pays_for_all(remaining, faults, progress)
        and is_faulty(faults, page)
        and progress.is_open(page) {
      result.has(page)
    }
  }

  // No page is listed twice, and a row's pages that are still needed are listed together.
  claim if keeps_rows_apart(faults) { result.all_distinct(page => page) }
  claim if keeps_rows_apart(faults) { splits_no_fault(result, faults, progress) }

  // A fault or a noisy address is left out only if what remains of the budget can't pay for it.
  claim leaves_no_room(result, faults, remaining, progress)
  claim leaves_no_room(result, noisy_cells(faults), remaining, progress)

  all = faults + noisy_cells(faults)
  prove every page: Page { is_in_cell_or_row(all, page) == is_faulty(faults, page) }
  prove if are_retirable(faults) { all == faults }
  prove if keeps_rows_apart(faults) { has_no_cell_in_row(all) }
  pages_within(all, progress.remaining(budget), progress)
}

// This and its helpers pass over columns and banks, so their noisy addresses have to come as cells.
fn pages_within(faults: [Fault], budget: Size, progress: Progress) -> List<Page> {
  claim result.size <= budget
  claim every page in result { is_in_cell_or_row(faults, page) and progress.is_open(page) }
  claim leaves_no_page_out(result, faults, progress)
    == (progress.left_of(cell_and_row_pages(faults).keys()).size <= budget)

  claim every enough: List<Page> {
    if enough.size <= budget and leaves_no_page_out(enough, faults, progress) {
      leaves_no_page_out(result, faults, progress)
    }
  }

  claim if has_no_cell_in_row(faults) { result.all_distinct(page => page) }
  claim if has_no_cell_in_row(faults) { splits_no_fault(result, faults, progress) }
  claim leaves_no_room(result, faults, budget, progress)

  needed = progress.left_of(cell_and_row_pages(faults).keys())
  prove every enough: List<Page> {
    if leaves_no_page_out(enough, faults, progress) { needed.size <= enough.size }
  } by {
    pigeonhole(needed, page => page, enough)
  }

  if needed.size <= budget { needed } else { most_useful_pages(faults, budget, progress) }
}

// Returns a cell for each address of a failing column or bank that would be one by itself.
fn noisy_cells(faults: [Fault]) -> List<Fault> {
  claim every cell in result {
    any fault in faults, spot in fault.spots {
      fault.region.is_wide() and spot.is_noisy() and cell == cell_at(spot)
    }
  }

  claim every fault in faults, spot in fault.spots {
    if fault.region.is_wide() and spot.is_noisy() { result.has(cell_at(spot)) }
  }

  var cells = List<Fault>()
  for fault in faults {
    if not fault.region.is_wide() { continue }
    for spot in fault.spots {
      if spot.tally.errors() >= Kind.cell.threshold { cells.push(cell_at(spot)) }
    }
  }

  cells
}

fn cell_at(spot: Spot) -> Fault { Fault { region: :cell(spot.address), spots: [spot] } }

spec fn is_in_cell_or_row(faults: [Fault], page: Page) -> Bool {
  any fault in faults { pages_of(fault.region).has(page) }
}

// As in README.md: it's in a failing cell or row, or has a noisy address of a column or a bank.
pub spec fn is_faulty(faults: [Fault], page: Page) -> Bool {
  is_in_cell_or_row(faults, page) or any fault in faults, spot in fault.spots {
    fault.region.is_wide() and spot.is_noisy() and spot.address.page() == page
  }
}

pub spec fn pays_for_all(budget: Int, faults: [Fault], progress: Progress) -> Bool {
  any pages: List<Page> {
    pages.size <= budget and every page: Page {
      if is_faulty(faults, page) and progress.is_open(page) { pages.has(page) }
    }
  }
}

spec fn leaves_no_page_out(pages: [Page], faults: [Fault], progress: Progress) -> Bool {
  every page: Page {
    if is_in_cell_or_row(faults, page) and progress.is_open(page) { pages.has(page) }
  }
}

spec fn keeps_rows_apart(faults: [Fault]) -> Bool {
  has_no_cell_in_row(faults) and has_no_wide_fault_in_row(faults)
}

spec fn retires(pages: [Page], fault: Fault, progress: Progress) -> Bool {
  every page in pages_left(fault.region, progress) { pages.has(page) }
}

pub spec fn splits_no_fault(pages: [Page], faults: [Fault], progress: Progress) -> Bool {
  every fault in faults, page in pages_left(fault.region, progress) {
    if pages.has(page) { retires(pages, fault, progress) }
  }
}

spec fn has_errors(fault: Fault) -> Bool {
  any spot in fault.spots { spot.tally.reported > 0 }
}

spec fn leaves_no_room(pages: [Page], faults: [Fault], budget: Int, progress: Progress) -> Bool {
  every fault in faults {
    if has_errors(fault) and not retires(pages, fault, progress) {
      pages.size + pages_left(fault.region, progress).size > budget
    }
  }
}

fn most_useful_pages(faults: [Fault], budget: Size, progress: Progress) -> List<Page> {
  claim result.size <= budget
  claim every page in result { is_in_cell_or_row(faults, page) and progress.is_open(page) }
  claim if has_no_cell_in_row(faults) { result.all_distinct(page => page) }
  claim if has_no_cell_in_row(faults) { splits_no_fault(result, faults, progress) }
  claim leaves_no_room(result, faults, budget, progress)

  // A pair is both pages of a row. A single is the page of a cell, or the one that a row has left.
  pairs = candidates(faults, pages_per_row, progress)
  singles = candidates(faults, 1, progress)
  pair_count = best_pair_count(pairs, singles, budget)
  single_count = min(singles.size, budget - pair_count * pages_per_row)
  chosen = pairs[..pair_count] + singles[..single_count]
  prove chosen.all_distinct(candidate => candidate.pages)
  prove pairs[..pair_count].sum(candidate => candidate.pages.size) == pair_count * 2
  prove singles[..single_count].sum(candidate => candidate.pages.size) == single_count
  prove if has_no_cell_in_row(faults) {
    every fault in faults, candidate in chosen {
      are_same_or_apart(pages_left(fault.region, progress), candidate.pages)
    }
  } by {
    faults_never_overlap(faults, progress)
  }

  pages_in(chosen)
}

fn pages_in(chosen: [Candidate]) -> List<Page> {
  claim result.size == chosen.sum(candidate => candidate.pages.size)
  claim every page: Page {
    result.has(page) == any candidate in chosen { candidate.pages.has(page) }
  }

  claim if chosen.all_distinct(candidate => candidate.pages)
      and (every one in chosen { one.pages.all_distinct(page => page) })
      and (every one in chosen, other in chosen { are_same_or_apart(one.pages, other.pages) }) {
    result.all_distinct(page => page)
  }

  chosen.flat_map(candidate => candidate.pages)
}

fn pages_of(region: Region) -> List<Page> {
  claim every address: Address {
    result.has(address.page()) == match region {
      :cell(cell) => address.page() == cell.page()
      :row(bank, row) => address.bank == bank and address.row == row
      else => false
    }
  }

  claim result.all_distinct(page => page)
  claim result.size == match region {
    :cell(_) => 1
    :row(_, _) => 2
    else => 0
  }

  match region {
    :cell(address) => [address.page()]
    :row(bank, row) => layout.pages_of_row(bank, row)
    :column(_, _) | :bank(_) => []
  }
}

// What it still takes to retire the region.
fn pages_left(region: Region, progress: Progress) -> List<Page> {
  claim every page: Page {
    result.has(page) == (pages_of(region).has(page) and progress.is_open(page))
  }

  claim result.all_distinct(page => page) and result.size <= 2

  progress.left_of(pages_of(region))
}

// These include the pages that are retired or stuck.
pub fn faulty_pages(faults: [Fault]) -> Set<Page> {
  claim every page: Page { result.has(page) == is_faulty(faults, page) }

  cell_and_row_pages(faults + noisy_cells(faults))
}

fn cell_and_row_pages(faults: [Fault]) -> Set<Page> {
  claim every page: Page { result.has(page) == is_in_cell_or_row(faults, page) }

  Set.of(faults.flat_map(fault => pages_of(fault.region)))
}

// Pages that are retired together or not at all, and how many errors their faults have had.
data Candidate { pages: List<Page>, errors: Int }

// Returns those that have `size` pages left, with the most errors first. Cells that share a page
// make one candidate.
fn candidates(faults: [Fault], size: Size, progress: Progress) -> List<Candidate> {
  claim every candidate in result {
    candidate.pages.size == size
      and any fault in faults { candidate.pages == pages_left(fault.region, progress) }
  }

  claim result.all_distinct(candidate => candidate.pages)
  claim every i in 0..result.size, j in i..result.size { result[i].errors >= result[j].errors }
  claim every fault in faults {
    if pages_left(fault.region, progress).size == size and has_errors(fault) {
      any candidate in result {
        candidate.pages == pages_left(fault.region, progress) and candidate.errors > 0
      }
    }
  }

  by_pages = faults.group_by(fault => pages_left(fault.region, progress))
  found = by_pages.filter_map((pages, group) => {
    if pages.size == size { Candidate { pages, errors: total_errors(group) } } else { none }
  })

  found.sorted_by(candidate => -candidate.errors)
}

fn total_errors(faults: [Fault]) -> Int {
  claim every fault in faults {
    if has_errors(fault) { result > 0 }
  }

  faults.sum(fault => fault.errors())
}

// Tries each way to split the budget between the worst pairs of pages and the worst single pages.
// Returns the number of pairs that covers the most errors, or in a tie takes the fewest pages.
fn best_pair_count(pairs: [Candidate], singles: [Candidate], budget: Size) -> Size {
  claim result <= pairs.size and result * 2 <= budget
  claim if result < pairs.size and pairs[result].errors > 0 {
    (result + 1) * 2 + singles.size > budget
  }

  pair_errors = running_totals(pairs)
  single_errors = running_totals(singles)
  splits = List.filled_by(min(pairs.size, budget / pages_per_row) + 1, pair_count => {
    pair_pages = pair_count * pages_per_row
    single_count = min(singles.size, budget - pair_pages)
    Split {
      errors: pair_errors[pair_count] + single_errors[single_count],
      pages: pair_pages + single_count,
    }
  })

  splits.find_max_by(split => (split.errors, -split.pages))
    else panic("there's a split with no pairs")
}

data Split { errors: Int, pages: Int }

// Item n of the result is the errors of the first n candidates.
fn running_totals(ranked: [Candidate]) -> List<Int> {
  claim result.size == ranked.size + 1
  claim every at, candidate in ranked { result[at + 1] == result[at] + candidate.errors }

  var totals: List<Int> = [0]
  for at, candidate in ranked { totals.push(totals[at] + candidate.errors) }
  totals
}
