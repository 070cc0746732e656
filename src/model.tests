// A slow model of the collector, from the words of README.md and NOTES.md. It works from a plain
// list of reports, and calls none of the collector's code, so that it shares none of its mistakes.
import ./report { Report, Serial }
import ./whereabouts { Place, Stay }

pub fn reports_of(serial: Serial, reports: [Report]) -> List<Report> {
  reports.filter(report => report.event is :error(named, _) | :holds(named) and named == serial)
}

pub fn errors_in(reports: [Report]) -> Int {
  reports.sum(report => if report.event is :error(_, error) {
    1 + Int(error.suppressed)
  } else {
    0
  })
}

// ## Where modules are

fn place_in(report: Report) -> Place { Place { machine: report.id.machine, slot: report.slot } }

fn latest(reports: [Report]) -> Report? {
  reports.max_by(report => (report.time, report.id.machine, report.id.boot, report.id.sequence))
}

pub fn place_of(serial: Serial, reports: [Report]) -> Place? {
  last_seen = try latest(reports_of(serial, reports))
  place = place_in(last_seen)
  if latest(reports.filter(report => place_in(report) == place)) == last_seen {
    place
  } else {
    none
  }
}

pub fn history(serial: Serial, reports: [Report]) -> List<(Place, Stay)> {
  own = reports_of(serial, reports)
  in_order = own.sorted_by(report => {
    place = place_in(report)
    stay =
      stay_over(own.filter(other => place_in(other) == place and other.id.boot == report.id.boot))
    (stay.first, stay.last, place)
  })

  in_order.chunks_by(report => place_in(report)).map(run => (place_in(run[0]), stay_over(run)))
}

fn stay_over(reports: [Report]) -> Stay {
  times = reports.map(report => report.time).sorted()
  Stay { first: times[0], last: times[times.size - 1], errors: errors_in(reports) }
}
