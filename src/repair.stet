// Picks the smallest useful repair for one module: nothing, some retired pages, or a trip.
import ./faults { Fault, Region }
import ./layout { Address, Page, pages_per_row }

// A column or a bank has a page in every row, so only a new module mends it. `budget` means that
// the module's cells and rows take more pages than may be retired, and `full` that it has had
// errors at so many addresses that the collector takes no more.
pub type TripReason = bank | column | budget | full

pub fn trip_reason(faults: [Fault], budget: Size, is_full: Bool = false) -> TripReason? {
  claim (result is none)
    == (not is_full
      and pages_needed(faults).size <= budget
      and every fault in faults { fault.region is :cell(_) | :row(_, _) })

  if faults.any(fault => fault.region is :bank(_)) { return :bank }
  if faults.any(fault => fault.region is :column(_, _)) { return :column }
  if pages_needed(faults).size > budget { return :budget }
  if is_full { :full } else { none }
}

// Returns the pages of every failing cell and row, or the most useful of them if they don't all
// fit.
pub fn pages_to_retire(faults: [Fault], budget: Size) -> List<Page> {
  claim result.size <= budget
  claim every page in result { is_faulty(faults, page) }

  // Unless there's a trip, every faulty page is retired.
  claim every page: Page {
    if trip_reason(faults, budget) is none and is_faulty(faults, page) { result.has(page) }
  }

  needed = pages_needed(faults)
  if needed.size <= budget { needed.keys() } else { most_useful_pages(faults, budget) }
}

spec fn is_faulty(faults: [Fault], page: Page) -> Bool {
  any fault in faults { pages_of(fault.region).has(page) }
}

fn most_useful_pages(faults: [Fault], budget: Size) -> List<Page> {
  claim result.size <= budget
  claim every page in result { is_faulty(faults, page) }

  rows = candidates(faults, pages_per_row)
  cells = candidates(faults, 1)
  row_count = best_row_count(rows, cells, budget)

  var pages = List<Page>()
  for candidate in rows.first_items(row_count) + cells {
    if pages.size + candidate.pages.size > budget { break }
    pages.extend(candidate.pages)
  }

  pages
}

fn pages_of(region: Region) -> List<Page> {
  claim every address: Address {
    result.has(address.page()) == match region {
      :cell(cell) => address.page() == cell.page()
      :row(bank, row) => address.bank == bank and address.row == row
      else => false
    }
  }

  match region {
    :cell(address) => [address.page()]
    :row(bank, row) => layout.pages_of_row(bank, row)
    :column(_, _) | :bank(_) => []
  }
}

fn pages_needed(faults: [Fault]) -> Set<Page> {
  claim every page: Page { result.has(page) == is_faulty(faults, page) }

  Set.of(faults.flat_map(fault => pages_of(fault.region)))
}

// Pages that are retired together or not at all, and how many errors their faults have had.
data Candidate { pages: List<Page>, errors: Int }

// Returns those that have `size` pages, with the most errors first. Cells that share a page make
// one candidate.
fn candidates(faults: [Fault], size: Size) -> List<Candidate> {
  claim every candidate in result {
    every page in candidate.pages { is_faulty(faults, page) }
  }

  var found = List<Candidate>()
  for pages, group in faults.group_by(fault => pages_of(fault.region)) {
    invariant every candidate in found {
      every page in candidate.pages { is_faulty(faults, page) }
    }

    if pages.size == size {
      found.push(Candidate { pages, errors: group.sum(fault => fault.errors()) })
    }
  }

  found.sorted_by(candidate => -candidate.errors)
}

// Tries each way to split the budget between the worst rows and the worst cells, and returns the
// number of rows that covers the most errors. Of two that tie, it picks the one with fewer pages.
fn best_row_count(rows: [Candidate], cells: [Candidate], budget: Size) -> Size {
  row_errors = running_totals(rows)
  cell_errors = running_totals(cells)
  splits = List.filled_by(min(rows.size, budget / pages_per_row) + 1, row_count => {
    row_pages = row_count * pages_per_row
    cell_count = min(cells.size, budget - row_pages)
    Split { errors: row_errors[row_count] + cell_errors[cell_count], pages: row_pages + cell_count }
  })

  splits.find_max_by(split => (split.errors, -split.pages))
    else panic("there's a split with no rows")
}

data Split { errors: Int, pages: Int }

// Item n of the result is the errors of the first n candidates.
fn running_totals(ranked: [Candidate]) -> List<Int> {
  var totals: List<Int> = [0]
  for at, candidate in ranked { totals.push(totals[at] + candidate.errors) }
  totals
}
