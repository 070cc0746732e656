// Errors and reports for the tests.
import random
import ./layout { Address, Bank, Column, Row }
import ./report { CorrectedError, Event, Name, Report, ReportId }
import ./tally { Spot, Tally }

pub fn spot_at(
  bank: Bank,
  row: Row,
  column: Column,
  reported: Size = 1,
  suppressed: Size = 0,
  first_seen: Duration = 0s,
) -> Spot {
  Spot {
    address: Address { bank, row, column },
    tally: Tally { reported, suppressed, first_seen: Moment.epoch() + first_seen },
  }
}

// Scatters errors over a small corner of a module, so that some of them line up.
pub fn scattered(seed: u64, count: u8, side: Int, days: Int = 16) -> List<Spot> {
  var rng = random.new(seed), spots = Map<Address, Spot>()
  for _ in 0..count {
    spot = spot_at(
      rng.below(2),
      rng.below(side),
      rng.below(side) * (1024 / side),
      reported: if rng.below(3) == 0 { 2 + rng.below(9) } else { 1 },
      suppressed: if rng.below(5) == 0 { 1 + rng.below(9) } else { 0 },
      first_seen: 24h * rng.below(days),
    )
    spots[spot.address] = spot
  }

  spots.values()
}

// Some names begin with others, which a lookup by prefix would confuse.
pub const serials: List<Name> = ["S", "S1", "S10", "T"]
const machines: List<Name> = ["m", "m1", "n"]
const boots: List<Name> = ["b", "b1"]

// Returns reports with different ids, of modules that move among a few slots over two weeks.
pub fn traffic(edit rng: random.Rng, count: Size) -> List<Report> {
  // The shape of the corner that a module's errors fall in decides which faults it's likely to
  // have.
  corners = serials.map(_ => (1 << rng.below(11), 1 << rng.below(11)))
  var reports = List<Report>()
  for _ in 0..count {
    (machine, boot) = (machines[rng.below(3)], boots[rng.below(2)])
    sequence = reports.count(report => report.id.machine == machine and report.id.boot == boot)
    module = min(rng.below(4), rng.below(4))
    (rows, columns) = corners[module]
    error = CorrectedError {
      address: Address {
        bank: rng.below(5) / 4,
        row: rng.below(rows),
        column: rng.below(columns) * (1024 / columns),
      },
      suppressed: if rng.below(4) == 0 { u32(1 + rng.below(9)) } else { 0 },
    }

    event: Event = match rng.below(12) {
      0 => :empty
      1 => :holds(serials[module])
      else => :error(serials[module], error)
    }

    time = Moment.from_seconds(1_700_000_000) + 24h * rng.below(14)
    reports.push(Report {
      id: ReportId { machine, boot, sequence },
      time,
      slot: rng.below(4),
      event,
    })
  }

  reports
}

// Adds reports of retired and stuck pages, most of which are in rows that have had errors. Most
// come from where their module was last seen, and the others from some earlier slot or boot.
pub fn with_attempts(
  edit rng: random.Rng,
  take reports: List<Report>,
  count: Size,
) -> List<Report> {
  for _ in 0..count {
    cause = rng.choice(reports) else break
    (serial, near) = match cause.event {
      :error(serial, error) => (serial, error.address.page())
      :attempt(serial, page, _) => (serial, page)
      :holds(serial) => (serial, rng.below(8_388_608))
      :empty => continue
    }

    last_seen = reports
      .filter(report => report.event.serial() == serial)
      .max_by(report => (report.time, report.id))
    source = if rng.below(4) > 0 and last_seen is some(last) { last } else { cause }
    (machine, boot) = (source.id.machine, source.id.boot)
    sequence = reports.count(report => report.id.machine == machine and report.id.boot == boot)
    page = if rng.below(4) == 0 { near ^ 1 } else { near }
    reports.push(Report {
      id: ReportId { machine, boot, sequence },
      time: source.time + 1s * (rng.below(3) - 1),
      slot: source.slot,
      event: :attempt(serial, page, if rng.below(4) == 0 { :stuck } else { :retired }),
    })
  }

  reports
}

// Returns the report as a machine with a wrong clock or an unlabeled module might have made it.
pub fn garbled(edit rng: random.Rng, report: Report) -> Report {
  seconds = match rng.below(6) {
    0 => rng.below(1_577_836_800)
    1 => 1_577_836_798 + rng.below(4)
    2 => 1 << 36
    else => report.time.seconds()
  }

  letters = ["0", "Ff", "Ff", "0Ff1"][rng.below(4)]
  var serial = ""
  for _ in 0..1 << rng.below(7) { serial.push(letters[rng.below(letters.size)]) }
  event: Event = match (report.event, rng.below(2)) {
    (:error(_, error), 0) => :error(serial, error)
    (:attempt(_, page, outcome), 0) => :attempt(serial, page, outcome)
    (:holds(_), 0) => :holds(serial)
    else => report.event
  }

  Report { ..report, time: Moment.from_seconds(seconds), event }
}

// Each report arrives up to three times or not at all, and in any order.
pub fn as_delivered(edit rng: random.Rng, reports: [Report]) -> List<Report> {
  var arrivals = List<Report>()
  for report in reports { arrivals.grow_by(rng.below(4), report) }
  rng.shuffle(edit arrivals)
  arrivals
}

pub fn report_text(report: Report) -> Text {
  header = "{report.id.machine} {report.id.boot} {report.id.sequence} {report.time.seconds()} {report.slot}"
  match report.event {
    :error(serial, CorrectedError { address, suppressed }) =>
      "ERROR {header} {serial} {address.bank} {address.row} {address.column} {suppressed}"
    :attempt(serial, page, :retired) => "RETIRED {header} {serial} {page}"
    :attempt(serial, page, :stuck) => "STUCK {header} {serial} {page}"
    :holds(serial) => "HOLDS {header} {serial}"
    :empty => "EMPTY {header}"
  }
}
