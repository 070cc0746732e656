// Where each module is and has been, whatever order the reports arrive in.
import server/store
import ./report { Name, Report, ReportId, Serial, Slot }

pub data Place { machine: Name, slot: Slot }

pub Place is Ordered

// A module in one place, during one boot of that machine. It's a tuple, since it's a saved key.
pub type Installation = (Serial, Place, Name)

fn reported_place(report: Report) -> Place {
  Place { machine: report.id.machine, slot: report.slot }
}

// Takes the serial that the report names.
pub fn reported_installation(report: Report, serial: Serial) -> Installation {
  (serial, reported_place(report), report.id.boot)
}

// Puts reports in the order in which they were made. The id settles a tie.
data Stamp { time: Moment, id: ReportId }

Stamp is Ordered

data Sighting { place: Place, stamp: Stamp }

// A module's time in one place, from the first report of it there to the last.
pub data Stay { first: Moment, last: Moment, errors: Size }

fn Stay.absorb(edit self, other: Stay) {
  @first = min(@first, other.first)
  @last = max(@last, other.last)
  @errors += other.errors
}

pub type Whereabouts {
  latest_of_module: store.Table<Serial, Sighting> = store.Table(),
  latest_of_place: store.Table<Place, Stamp> = store.Table(),

  // The key is an Installation, whose boot tells a return to a place from an earlier stay.
  pub readonly stays: store.Table<(Serial, Place, Name), Stay> = store.Table(),
}

pub Whereabouts is store.Tables

// Claims use these, and not the code's own functions, so that a slip in those is caught.
spec fn place_in(report: Report) -> Place {
  Place { machine: report.id.machine, slot: report.slot }
}

pub spec fn installation_in(report: Report, serial: Serial) -> Installation {
  (serial, place_in(report), report.id.boot)
}

spec fn stamp_of(report: Report) -> Stamp { Stamp { time: report.time, id: report.id } }

spec fn names(report: Report, serial: Serial) -> Bool {
  report.event is :error(named, _) | :attempt(named, _, _) | :holds(named) and named == serial
}

// Whether no later report is about the same slot or this module.
spec fn is_last_word(report: Report, serial: Serial, reports: [Report]) -> Bool {
  every other in reports {
    if names(other, serial) or place_in(other) == place_in(report) {
      other.time < report.time or (other.time == report.time and other.id <= report.id)
    }
  }
}

// Whether it holds the latest of these reports for each place and for each module, and no others.
pub spec fn Whereabouts.reflects(self, reports: [Report]) -> Bool {
  (every place: Place { is_latest_at(place, @latest_of_place.row(place), reports) })
    and every serial: Serial { is_latest_of(serial, @latest_of_module.row(serial), reports) }
}

spec fn is_latest_at(place: Place, latest: Stamp?, reports: [Report]) -> Bool {
  stamp = latest else return every report in reports { place_in(report) != place }
  (any report in reports { place_in(report) == place and stamp_of(report) == stamp })
    and every report in reports {
      if place_in(report) == place { stamp_of(report) <= stamp }
    }
}

spec fn is_latest_of(serial: Serial, latest: Sighting?, reports: [Report]) -> Bool {
  seen = latest else return every report in reports { not names(report, serial) }
  (any report in reports {
    names(report, serial) and place_in(report) == seen.place and stamp_of(report) == seen.stamp
  })
    and every report in reports {
      if names(report, serial) { stamp_of(report) <= seen.stamp }
    }
}

spec fn Stay.extends(self, so_far: Stay?, report: Report) -> Bool {
  @first == min(report.time, so_far?.first else report.time)
    and @last == max(report.time, so_far?.last else report.time)
    and @errors
      == (so_far?.errors else 0)
        + (if report.event is :error(_, error) { 1 + error.suppressed } else { 0 })
}

pub fn Whereabouts.new() -> Whereabouts {
  claim result.reflects([])

  Whereabouts {}
}

pub fn Whereabouts.note(edit self, report: Report) {
  claim every earlier: List<Report> {
    if (old self).reflects(earlier) { @reflects(earlier + [report]) }
  }

  // Only the reported module's stay in that place and boot changes. It takes in the report.
  claim every key: Installation {
    if names(report, key.0) and key == installation_in(report, key.0) {
      @stays.row(key) is some(stay) and stay.extends((old @stays).row(key), report)
    } else {
      @stays.row(key) == (old @stays).row(key)
    }
  }

  place = reported_place(report)
  stamp = Stamp { time: report.time, id: report.id }
  if stamp.supersedes(@latest_of_place.get(place)) { @latest_of_place.put(place, stamp) }

  serial = report.event.serial() else return
  if stamp.supersedes(@latest_of_module.get(serial)?.stamp) {
    @latest_of_module.put(serial, Sighting { place, stamp })
  }

  installation = reported_installation(report, serial)
  var stay = Stay { first: report.time, last: report.time, errors: report.event.errors() }
  if @stays.get(installation) is some(so_far) { stay.absorb(so_far) }
  @stays.put(installation, stay)
}

fn Stamp.supersedes(self, latest: Stamp?) -> Bool { self > (latest else return true) }

pub fn Whereabouts.serials(self) -> List<Serial> { @latest_of_module.all().keys() }

pub fn Whereabouts.knows(self, serial: Serial) -> Bool { @latest_of_module.has(serial) }

// A module is where it was last seen, unless that slot has since been emptied or refilled.
pub fn Whereabouts.place_of(self, serial: Serial) -> Place? {
  // This depends only on which reports were noted, and not on their order.
  claim every reports: List<Report>, place: Place {
    if @reflects(reports) and reports.all_distinct(report => report.id) {
      (result == place) == any report in reports {
        names(report, serial)
          and place_in(report) == place
          and is_last_word(report, serial, reports)
      }
    }
  }

  sighting = try @latest_of_module.get(serial)
  if @latest_of_place.get(sighting.place) == sighting.stamp { sighting.place } else { none }
}

// The boot of the latest report about a module, which is the one that decides its place.
pub fn Whereabouts.boot_of(self, serial: Serial) -> Name? {
  claim every reports: List<Report>, report: Report {
    if @reflects(reports)
        and reports.has(report)
        and names(report, serial)
        and is_last_word(report, serial, reports) {
      result == report.id.boot
    }
  }

  @latest_of_module.get(serial)?.stamp.id.boot
}

// Returns none for a module that has been removed.
pub fn Whereabouts.installation_of(self, serial: Serial) -> Installation? {
  place = try @place_of(serial)
  boot = @boot_of(serial) else panic("an installed module has been reported")
  (serial, place, boot)
}

pub fn Whereabouts.installed(self) -> List<(Serial, Place)> {
  claim every (serial, place) in result { @place_of(serial) == place }
  claim every serial: Serial {
    if @place_of(serial) is some(place) { result.has((serial, place)) }
  }

  @serials().filter_map(serial => @place_of(serial).map(place => (serial, place)))
}

// Returns the module's stays, oldest first. A machine's restart doesn't begin a new one.
pub fn Whereabouts.history(self, serial: Serial) -> List<(Place, Stay)> {
  by_boot = @stays.all().under(serial).map(row => (row.key().1, row.value()))
  var history = List<(Place, Stay)>()
  for (place, stay) in by_boot.sorted_by(((_, each)) => (each.first, each.last)) {
    if edit history.last() is some(previous) and previous.0 == place {
      previous.1.absorb(stay)
    } else {
      history.push((place, stay))
    }
  }

  history
}
