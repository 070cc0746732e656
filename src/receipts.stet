// Remembers which reports have been counted, since UDP repeats and reorders them.
import server/store
import ./report { Name, ReportId, Sequence }

// Each row is a run of consecutive numbers, from the one in its key through the one in its value.
// So once all of a boot's reports have arrived, they take a single row.
pub type Receipts { runs: store.Table<(Name, Name, Sequence), Sequence> = store.Table() }

pub Receipts is store.Tables

data Run { first: Sequence, last: Sequence }

pub fn Receipts.new() -> Receipts { Receipts {} }

pub fn Receipts.has(self, id: ReportId) -> Bool {
  @nearest_run(id) is some(run) and id.sequence <= run.last
}

pub fn Receipts.add(edit self, id: ReportId) {
  var run = Run { first: id.sequence, last: id.sequence }
  if @nearest_run(id) is some(earlier) {
    if id.sequence <= earlier.last { return }
    if id.sequence == earlier.last + 1 { run.first = earlier.first }
  }

  if id.sequence.checked_add(1) is some(next)
      and @runs.get((id.machine, id.boot, next)) is some(last) {
    run.last = last
    @runs.remove((id.machine, id.boot, next))
  }

  @runs.put((id.machine, id.boot, run.first), run.last)
}

// Returns the last of the boot's runs that starts at or before this report.
fn Receipts.nearest_run(self, id: ReportId) -> Run? {
  var earlier =
    @runs.all().under((id.machine, id.boot)).through((id.machine, id.boot, id.sequence)).reversed()
  row = try earlier.next()
  Run { first: row.key().2, last: row.value() }
}
