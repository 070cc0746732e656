// Where each module is and has been, whatever order the reports arrive in.
import server/store
import ./report { Name, Report, ReportId, Serial, Slot }

pub data Place { machine: Name, slot: Slot }

pub Place is Ordered

// Puts reports in the order in which they were made. The id settles a tie.
data Stamp { time: Moment, id: ReportId }

Stamp is Ordered

data Sighting { place: Place, stamp: Stamp }

// A module's time in one place, from the first report of it there to the last.
pub data Stay { first: Moment, last: Moment, errors: Size }

fn Stay.absorb(edit self, other: Stay) {
  @first = min(@first, other.first)
  @last = max(@last, other.last)
  @errors += other.errors
}

pub type Whereabouts {
  latest_of_module: store.Table<Serial, Sighting> = store.Table(),
  latest_of_place: store.Table<Place, Stamp> = store.Table(),

  // The key ends with the boot, which tells a module's return to a place from its earlier stay.
  pub readonly stays: store.Table<(Serial, Place, Name), Stay> = store.Table(),
}

pub Whereabouts is store.Tables

pub fn Whereabouts.new() -> Whereabouts { Whereabouts {} }

pub fn Whereabouts.note(edit self, report: Report) {
  place = Place { machine: report.id.machine, slot: report.slot }
  stamp = Stamp { time: report.time, id: report.id }
  if stamp.supersedes(@latest_of_place.get(place)) { @latest_of_place.put(place, stamp) }

  serial = report.event.serial() else return
  if stamp.supersedes(@latest_of_module.get(serial)?.stamp) {
    @latest_of_module.put(serial, Sighting { place, stamp })
  }

  var stay = Stay { first: report.time, last: report.time, errors: report.event.errors() }
  if @stays.get((serial, place, report.id.boot)) is some(so_far) { stay.absorb(so_far) }
  @stays.put((serial, place, report.id.boot), stay)
}

fn Stamp.supersedes(self, latest: Stamp?) -> Bool { self > (latest else return true) }

pub fn Whereabouts.serials(self) -> List<Serial> { @latest_of_module.all().keys() }

pub fn Whereabouts.knows(self, serial: Serial) -> Bool { @latest_of_module.has(serial) }

// A module is where it was last seen, unless that slot has since been emptied or refilled.
pub fn Whereabouts.place_of(self, serial: Serial) -> Place? {
  sighting = try @latest_of_module.get(serial)
  if @latest_of_place.get(sighting.place) == sighting.stamp { sighting.place } else { none }
}

pub fn Whereabouts.installed(self) -> List<(Serial, Place)> {
  @serials().filter_map(serial => @place_of(serial).map(place => (serial, place)))
}

// Returns the module's stays, oldest first. A machine's restart doesn't begin a new one.
pub fn Whereabouts.history(self, serial: Serial) -> List<(Place, Stay)> {
  by_boot = @stays.all().under(serial).map(row => (row.key().1, row.value()))
  var history = List<(Place, Stay)>()
  for (place, stay) in by_boot.sorted_by(((_, each)) => (each.first, each.last)) {
    if edit history.last() is some(previous) and previous.0 == place {
      previous.1.absorb(stay)
    } else {
      history.push((place, stay))
    }
  }

  history
}
