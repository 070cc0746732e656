// What came of the machines' attempts to retire pages, whatever order the reports arrive in.
import server/store
import ./layout { Page }
import ./report { Name, Outcome, Report, Sequence, Serial }
import ./whereabouts { Installation, Place, installation_in, reported_installation }

const max_pages_per_boot = 100_000

// The report that decides whether a page is retired or stuck.
pub data Attempt { outcome: Outcome, sequence: Sequence, time: Moment }

// The parts of an Installation and then a page, side by side, as they're saved.
pub type PageKey = (Serial, Place, Name, Page)

fn page_key(take installation: Installation, page: Page) -> PageKey {
  (serial, place, boot) = take installation
  (serial, place, boot, page)
}

// The same for claims, apart from the code that they check.
spec fn key_of(installation: Installation, page: Page) -> PageKey {
  (installation.0, installation.1, installation.2, page)
}

// Every boot's rows are kept, since a report that's still to come can make any boot the latest.
pub type Attempts { pub readonly deciding: store.Table<PageKey, Attempt> = store.Table() }

pub Attempts is store.Tables

// What this report says about that page, if anything.
spec fn attempt_in(report: Report, key: PageKey) -> Attempt? {
  :attempt(serial, page, outcome) = report.event else return none
  if key != key_of(installation_in(report, serial), page) { return none }
  Attempt { outcome, sequence: report.id.sequence, time: report.time }
}

// Whether it holds the report with the greatest number for each page, and no others.
pub spec fn Attempts.reflects(self, reports: [Report]) -> Bool {
  every key: PageKey { is_deciding(key, @deciding.row(key), reports) }
}

spec fn is_deciding(key: PageKey, kept: Attempt?, reports: [Report]) -> Bool {
  attempt = kept else return every report in reports { attempt_in(report, key) is none }
  (any report in reports { attempt_in(report, key) == attempt }) and every report in reports {
    if attempt_in(report, key) is not none { report.id.sequence <= attempt.sequence }
  }
}

pub fn Attempts.new() -> Attempts {
  claim result.reflects([])

  Attempts {}
}

// Whether this reports a further page, from a slot and a boot that have reached their limit.
pub fn Attempts.is_over_limit(self, report: Report) -> Bool {
  claim result
    == (report.event is :attempt(serial, page, _)
      and @deciding.row(key_of(installation_in(report, serial), page)) is none
      and @deciding.count_in(:under(installation_in(report, serial))) >= 100_000)

  :attempt(serial, page, _) = report.event else return false
  installation = reported_installation(report, serial)
  @deciding.count_under(installation) >= max_pages_per_boot
    and not @deciding.has(page_key(installation, page))
}

pub fn Attempts.note(edit self, report: Report) {
  claim every earlier: List<Report> {
    if (old self).reflects(earlier) { @reflects(earlier + [report]) }
  }

  :attempt(serial, page, outcome) = report.event else return
  key = page_key(reported_installation(report, serial), page)
  if @deciding.get(key) is some(so_far) and so_far.sequence > report.id.sequence { return }
  @deciding.put(key, Attempt { outcome, sequence: report.id.sequence, time: report.time })
}

// Whether any page of the module has ever been reported.
pub fn Attempts.mentions(self, serial: Serial) -> Bool {
  claim every key: PageKey {
    if key.0 == serial and @deciding.row(key) is not none { result }
  }

  @deciding.all().under(serial).first() is not none
}

// Returns what one slot has reported of a module in one boot, in order of page.
pub fn Attempts.made_in(self, installation: Installation) -> List<(Page, Attempt)> {
  claim every page: Page, attempt: Attempt {
    result.has((page, attempt)) == (@deciding.row(key_of(installation, page)) == attempt)
  }

  var made = List<(Page, Attempt)>()
  for row in @deciding.all().under(installation) {
    invariant every (page, attempt) in made { @deciding.row(key_of(installation, page)) == attempt }

    invariant every page: Page {
      if @deciding.row(key_of(installation, page)) is some(attempt) {
        made.has((page, attempt)) or _rest.rows_left().get(key_of(installation, page)) is not none
      }
    }

    made.push((row.key().3, row.value()))
  }

  made
}
