// What came of the machines' attempts to retire pages, whatever order the reports arrive in.
import server/store
import ./layout { Page }
import ./report { Name, Outcome, Report, Sequence, Serial }
import ./whereabouts { Place }

const max_pages_per_boot = 100_000

// The report that decides whether a page is retired or stuck.
pub data Attempt { outcome: Outcome, sequence: Sequence, time: Moment }

// A module, its place, that machine's boot, and a page.
pub type PageKey = (Serial, Place, Name, Page)

// Every boot's rows are kept, since a report that's still to come can make any boot the latest.
pub type Attempts { pub readonly deciding: store.Table<PageKey, Attempt> = store.Table() }

pub Attempts is store.Tables

// What this report says about that page, if anything.
spec fn attempt_in(report: Report, key: PageKey) -> Attempt? {
  :attempt(serial, page, outcome) = report.event else return none
  place = Place { machine: report.id.machine, slot: report.slot }
  if key != (serial, place, report.id.boot, page) { return none }
  Attempt { outcome, sequence: report.id.sequence, time: report.time }
}

// Whether it holds the report with the greatest number for each page, and no others.
pub spec fn Attempts.reflects(self, reports: [Report]) -> Bool {
  every key: PageKey { is_deciding(key, @deciding.row(key), reports) }
}

spec fn is_deciding(key: PageKey, kept: Attempt?, reports: [Report]) -> Bool {
  attempt = kept else return every report in reports { attempt_in(report, key) is none }
  (any report in reports { attempt_in(report, key) == attempt }) and every report in reports {
    if attempt_in(report, key) is not none { report.id.sequence <= attempt.sequence }
  }
}

pub fn Attempts.new() -> Attempts {
  claim result.reflects([])

  Attempts {}
}

// Whether this reports a further page, from a slot and a boot that have reached their limit.
pub fn Attempts.is_over_limit(self, report: Report) -> Bool {
  spec here = Place { machine: report.id.machine, slot: report.slot }
  claim result
    == (report.event is :attempt(serial, page, _)
      and @deciding.row((serial, here, report.id.boot, page)) is none
      and @deciding.count_in(:under((serial, here, report.id.boot))) >= 100_000)

  :attempt(serial, page, _) = report.event else return false
  place = Place { machine: report.id.machine, slot: report.slot }
  not @deciding.has((serial, place, report.id.boot, page))
    and @deciding.count_under((serial, place, report.id.boot)) >= max_pages_per_boot
}

pub fn Attempts.note(edit self, report: Report) {
  claim every earlier: List<Report> {
    if (old self).reflects(earlier) { @reflects(earlier + [report]) }
  }

  :attempt(serial, page, outcome) = report.event else return
  key = (serial, Place { machine: report.id.machine, slot: report.slot }, report.id.boot, page)
  if @deciding.get(key) is some(so_far) and so_far.sequence > report.id.sequence { return }
  @deciding.put(key, Attempt { outcome, sequence: report.id.sequence, time: report.time })
}

// Whether any page of the module has ever been reported.
pub fn Attempts.mentions(self, serial: Serial) -> Bool {
  claim every place: Place, boot: Name, page: Page {
    if @deciding.row((serial, place, boot, page)) is not none { result }
  }

  for _ in @deciding.all().under(serial) { return true }
  false
}

// Returns what one slot has reported of a module in one boot, in order of page.
pub fn Attempts.made_in(self, serial: Serial, place: Place, boot: Name) -> List<(Page, Attempt)> {
  claim every page: Page, attempt: Attempt {
    result.has((page, attempt)) == (@deciding.row((serial, place, boot, page)) == attempt)
  }

  var made = List<(Page, Attempt)>()
  for row in @deciding.all().under((serial, place, boot)) {
    invariant every (page, attempt) in made {
      @deciding.row((serial, place, boot, page)) == attempt
    }

    invariant every page: Page {
      if @deciding.row((serial, place, boot, page)) is some(attempt) {
        made.has((page, attempt)) or _rest.rows_left().get((serial, place, boot, page)) is not none
      }
    }

    made.push((row.key().3, row.value()))
  }

  made
}
