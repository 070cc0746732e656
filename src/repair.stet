// Picks the smallest useful repair for one module: nothing, some retired pages, or a trip.
import ./faults { Fault, Region }
import ./layout { Page, pages_per_row }

// A column or a bank has a page in every row, so only a new module mends it. `budget` means that
// the module's cells and rows take more pages than may be retired, and `full` that it has had
// errors at so many addresses that the collector takes no more.
pub type TripReason = bank | column | budget | full

pub fn trip_reason(faults: [Fault], budget: Size, is_full: Bool = false) -> TripReason? {
  if faults.any(fault => fault.region is :bank(_)) { return :bank }
  if faults.any(fault => fault.region is :column(_, _)) { return :column }
  if pages_needed(faults).size > budget { return :budget }
  if is_full { :full } else { none }
}

// Returns the pages of every failing cell and row, or the most useful of them if they don't all
// fit.
pub fn pages_to_retire(faults: [Fault], budget: Size) -> List<Page> {
  needed = pages_needed(faults)
  if needed.size <= budget { return needed.keys() }

  rows = candidates(faults.filter(fault => fault.region is :row(_, _)))
  cells = candidates(faults.filter(fault => fault.region is :cell(_)))
  row_count = best_row_count(rows, cells, budget)
  chosen = rows.first_items(row_count) + cells.first_items(budget - row_count * pages_per_row)
  chosen.flat_map(candidate => candidate.pages)
}

fn pages_of(region: Region) -> List<Page> {
  match region {
    :cell(address) => [address.page()]
    :row(bank, row) => layout.pages_of_row(bank, row)
    :column(_, _) | :bank(_) => []
  }
}

fn pages_needed(faults: [Fault]) -> Set<Page> {
  Set.of(faults.flat_map(fault => pages_of(fault.region)))
}

// Pages that are retired together or not at all, and how many errors their faults have had.
data Candidate { pages: List<Page>, errors: Int }

// Returns those with the most errors first. Cells that share a page make one candidate.
fn candidates(faults: [Fault]) -> List<Candidate> {
  faults
    .group_by(fault => pages_of(fault.region))
    .map((pages, group) => Candidate { pages, errors: group.sum(fault => fault.errors()) })
    .sorted_by(candidate => -candidate.errors)
}

// Tries each way to split the budget between the worst rows and the worst cells, and returns the
// number of rows that covers the most errors. Of two that tie, it picks the one with fewer pages.
fn best_row_count(rows: [Candidate], cells: [Candidate], budget: Size) -> Size {
  row_errors = running_totals(rows)
  cell_errors = running_totals(cells)
  splits = List.filled_by(min(rows.size, budget / pages_per_row) + 1, row_count => {
    row_pages = row_count * pages_per_row
    cell_count = min(cells.size, budget - row_pages)
    Split { errors: row_errors[row_count] + cell_errors[cell_count], pages: row_pages + cell_count }
  })

  splits.find_max_by(split => (split.errors, -split.pages))
    else panic("there's a split with no rows")
}

data Split { errors: Int, pages: Int }

// Item n of the result is the errors of the first n candidates.
fn running_totals(ranked: [Candidate]) -> List<Int> {
  var totals: List<Int> = [0]
  for at, candidate in ranked { totals.push(totals[at] + candidate.errors) }
  totals
}
