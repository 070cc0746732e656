// A collector without its network or disk, for tests that go from reports to answers.
//
// Reports are written in full, as in "HOLDS m b 1 T+60 0 S". T is 1,700,000,000, and a sequence
// number of n means that it's the site's nth report.
import ./queries
import ./report
import ./state { State }

const t = 1_700_000_000

// How REPAIRS shows T.
pub const at_t = "time=2023-11-14T22:13:20.000Z"

pub type Site { state: State = State.new(), report_count: Size = 0 }

pub fn Site.new(reports: [Text]) -> Site {
  var site = Site {}
  site.hear(reports)
  site
}

pub fn Site.hear(edit self, reports: [Text]) {
  for text in reports {
    @report_count += 1
    var words = text.words().map(word => "{word}")
    if words[3] == "n" { words[3] = "{@report_count}" }
    words[4] = in_seconds(words[4])
    @state.record(report.parse(words.join(" ")))
  }
}

fn in_seconds(time: Str) -> Text {
  offset = time.strip_prefix("T") else return time
  if offset.is_empty() { return "{t}" }
  "{t + (offset.to_int() else panic("it isn't a time"))}"
}

// Reports of an error in slot 0 of m at each of these addresses, written as "bank row column".
pub fn errors_at(
  addresses: [Text],
  after: Duration = 0s,
  suppressed: Size = 0,
  serial: Str = "S",
) -> List<Text> {
  addresses.map(address => "ERROR m b n {t + after.seconds()} 0 {serial} {address} {suppressed}")
}

pub fn Site.ask(self, line: Str) -> List<Text> {
  query = queries.parse(line) else panic("it isn't a question")
  queries.answer(@state, query).lines().map(each => "{each}")
}

// Returns the pages that are listed for S in slot 0 of m, which is empty if there's no line.
pub fn Site.pages(self, budget: Size) -> Text {
  only_line(@ask("PAGES {budget}"), "S machine=m slot=0 pages=")
}

// Returns the reason for a trip to S in slot 0 of m, which is empty if there's none.
pub fn Site.trip(self, budget: Size) -> Text {
  only_line(@ask("TRIPS {budget}"), "S machine=m slot=0 reason=")
}

fn only_line(reply: [Text], start: Str) -> Text {
  if reply == ["OK 0"] { return "" }
  expect reply.size == 2 and reply[0] == "OK 1" and reply[1].starts_with(start)
  reply[1].trim_prefix(start)
}
