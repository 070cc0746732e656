// Remembers which reports have been counted, since UDP repeats and reorders them.
import server/store
import ./report { Name, ReportId, Sequence }

// Each row is a run of consecutive numbers, from the one in its key through the one in its value.
// So a boot's reports take a single row, and one more for each gap left by lost or refused ones.
pub type Receipts { runs: store.Table<(Name, Name, Sequence), Sequence> = store.Table() }

pub Receipts is store.Tables

data Run { first: Sequence, last: Sequence }

// Whether some run includes this id.
pub spec fn Receipts.covers(self, id: ReportId) -> Bool {
  any first: Sequence {
    @runs.row((id.machine, id.boot, first)) is some(last) and first <= id.sequence <= last
  }
}

// No run is empty, or starts inside another.
pub spec fn Receipts.is_valid(self) -> Bool {
  every machine: Name, boot: Name, first: Sequence {
    if @runs.row((machine, boot, first)) is some(last) {
      first <= last and every inner: Sequence {
        if first < inner <= last { @runs.row((machine, boot, inner)) is none }
      }
    }
  }
}

pub fn Receipts.new() -> Receipts {
  claim result.is_valid()
  claim every id: ReportId { not result.covers(id) }

  Receipts {}
}

pub fn Receipts.has(self, id: ReportId) -> Bool {
  claim if @is_valid() { result == @covers(id) }

  @nearest_run(id) is some(run) and id.sequence <= run.last
}

pub fn Receipts.add(edit self, id: ReportId) {
  claim if (old self).is_valid() { @is_valid() }

  // This id is recognized from now on, no other is taken for it, and none is forgotten.
  claim if (old self).is_valid() {
    every other: ReportId { @covers(other) == (other == id or (old self).covers(other)) }
  }

  var run = Run { first: id.sequence, last: id.sequence }
  if @nearest_run(id) is some(earlier) {
    if id.sequence <= earlier.last { return }
    if id.sequence == earlier.last + 1 { run.first = earlier.first }
  }

  if id.sequence.checked_add(1) is some(next)
      and @runs.get((id.machine, id.boot, next)) is some(last) {
    run.last = last
    @runs.remove((id.machine, id.boot, next))
  }

  @runs.put((id.machine, id.boot, run.first), run.last)
}

// Returns the last of the boot's runs that starts at or before this report.
fn Receipts.nearest_run(self, id: ReportId) -> Run? {
  claim if result is some(run) {
    run.first <= id.sequence and @runs.row((id.machine, id.boot, run.first)) == run.last
  }

  claim every first: Sequence {
    if first <= id.sequence and @runs.row((id.machine, id.boot, first)) is not none {
      result is some(run) and first <= run.first
    }
  }

  prove every first: Sequence {
    sorts_before((id.machine, id.boot, first), (id.machine, id.boot, id.sequence))
      == (first < id.sequence)
  } by {
    runs_are_in_order(id.machine, id.boot, first, id.sequence)
  }

  earlier = @runs.all().under((id.machine, id.boot)).through((id.machine, id.boot, id.sequence))
  row = try earlier.reversed().first()
  Run { first: row.key().2, last: row.value() }
}

type RunKey = (Name, Name, Sequence)

spec fn sorts_before(key: RunKey, limit: store.Prefix<RunKey>) -> Bool { limit.follows(key) }

// The table keeps one boot's runs in the order of their first numbers.
pub proof fn runs_are_in_order(machine: Name, boot: Name, first: Sequence, limit: Sequence) {
  claim sorts_before((machine, boot, first), (machine, boot, limit)) == (first < limit)
}
