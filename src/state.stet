// The stored data, and how a report changes it.
import server/saved_state
import server/store
import ./attempts { Attempt, Attempts }
import ./layout { Address, Page }
import ./receipts { Receipts }
import ./report { CorrectedError, Report, ReportId, Serial }
import ./tally { Spot, Tally }
import ./whereabouts { Whereabouts }

// This keeps one dead module from using up the memory that the others need.
const max_addresses_per_module = 100_000

pub type State {
  // No machine is part of this key, so a module takes its errors with it when it moves.
  tallies: store.Table<(Serial, Address), Tally> = store.Table(),
  receipts: Receipts = Receipts.new(),
  pub readonly whereabouts: Whereabouts = Whereabouts.new(),
  attempts: Attempts = Attempts.new(),
}

pub State is store.Tables

pub const database = saved_state.Database<State>.new()

pub fn State.new() -> State {
  claim result.receipts.is_valid()
    and result.whereabouts.reflects([])
    and result.attempts.reflects([])
  claim every id: ReportId { not result.receipts.covers(id) }

  State {}
}

pub State is saved_state.Stored {
  fn rules(before: State, after: State, edit tx: saved_state.Tx) {
    only_grows = after.tallies.all_changes(before.tallies, (_, earlier, later) => {
      (earlier?.errors() else 0) <= (later?.errors() else 0)
    })

    kept_errors = tx.keeps_rule("no error is forgotten", only_grows)
    proved require kept_errors

    by_address = after.tallies.total_change(before.tallies, tally => tally.errors())
    by_stay = after.whereabouts.stays.total_change(before.whereabouts.stays, stay => stay.errors)
    kept_histories = tx.keeps_rule("every error is in a history", by_address == by_stay)
    proved require kept_histories

    // No id is ever forgotten, so a repeat is recognized however late it comes.
    if not tx.skips_proof {
      proved require if before.receipts.is_valid() {
        after.receipts.is_valid() and every id: ReportId {
          if before.receipts.covers(id) { after.receipts.covers(id) }
        }
      }
    }
  }
}

pub spec fn State.errors_at(self, key: (Serial, Address)) -> Int {
  if @tallies.row(key) is some(tally) { tally.reported + tally.suppressed } else { 0 }
}

spec fn State.address_count(self, serial: Serial) -> Int { @tallies.count_in(:under(serial)) }

spec fn adds_report(tally: Tally, so_far: Tally?, time: Moment) -> Bool {
  tally.reported == (so_far?.reported else 0) + 1
    and tally.first_seen == min(time, so_far?.first_seen else time)
}

pub data ModuleFull {}
pub data TooManyPages {}

// A report whose id has been recorded before changes nothing.
pub fn State.record(edit self, report: Report) {
  // An error is added under its module's serial, whichever machine sent it. No other count changes.
  claim every key: (Serial, Address) {
    if succeeds
        and not (old @receipts).has(report.id)
        and report.event is :error(serial, error)
        and key == (serial, error.address) {
      @errors_at(key) == (old self).errors_at(key) + 1 + error.suppressed
    } else {
      @errors_at(key) == (old self).errors_at(key)
    }
  }

  // Whether an address was seen in a storm, and when it first appeared, are evidence of faults.
  claim if succeeds
      and not (old @receipts).has(report.id)
      and report.event is :error(serial, error) {
    @tallies.row((serial, error.address)) is some(tally)
      and adds_report(tally, (old @tallies).row((serial, error.address)), report.time)
  }

  // No other address gains or loses evidence, as one would that was saved with a count of 0.
  claim every key: (Serial, Address) {
    (report.event is :error(serial, error) and key == (serial, error.address))
      or @tallies.row(key) == (old @tallies).row(key)
  }

  // Only a new error in a full module is refused, or a new report of one page too many.
  claim if (old @receipts).is_valid() {
    (fails ModuleFull)
      == (not (old @receipts).covers(report.id)
        and report.event is :error(serial, _)
        and (old self).address_count(serial) >= 100_000)
  }

  claim if (old @receipts).is_valid() {
    (fails TooManyPages)
      == (not (old @receipts).covers(report.id) and (old @attempts).is_over_limit(report))
  }

  // A repeat or a refused report changes nothing, so it doesn't move a module either.
  claim if fails or ((old @receipts).is_valid() and (old @receipts).covers(report.id)) {
    identical(self, old self)
  }

  // From now on this id is a repeat. That's so of no other, unless it was already.
  claim if succeeds and (old @receipts).is_valid() {
    @receipts.is_valid() and every id: ReportId {
      @receipts.covers(id) == (id == report.id or (old @receipts).covers(id))
    }
  }

  // A new report has its say in where modules are.
  claim if succeeds and not (old @receipts).has(report.id) {
    every earlier: List<Report> {
      if (old @whereabouts).reflects(earlier) { @whereabouts.reflects(earlier + [report]) }
    }
  }

  // And in which pages are retired or stuck.
  claim if succeeds and not (old @receipts).has(report.id) {
    every earlier: List<Report> {
      if (old @attempts).reflects(earlier) { @attempts.reflects(earlier + [report]) }
    }
  }

  if @receipts.has(report.id) { return }
  if report.event is :error(serial, _) and @is_full(serial) { fail ModuleFull {} }
  if @attempts.is_over_limit(report) { fail TooManyPages {} }

  @receipts.add(report.id)
  @whereabouts.note(report)
  @attempts.note(report)
  if report.event is :error(serial, error) { @count_error(serial, error, report.time) }
}

fn State.count_error(edit self, serial: Serial, error: CorrectedError, time: Moment) {
  var tally = @tallies.get((serial, error.address)) else Tally { first_seen: time }
  tally.first_seen = min(tally.first_seen, time)
  tally.reported += 1
  tally.suppressed += error.suppressed
  @tallies.put((serial, error.address), tally)
}

pub fn State.has_recorded(self, id: ReportId) -> Bool {
  claim if @receipts.is_valid() { result == @receipts.covers(id) }

  @receipts.has(id)
}

pub fn State.is_full(self, serial: Serial) -> Bool {
  claim result == (@address_count(serial) >= 100_000)

  @tallies.count_under(serial) >= max_addresses_per_module
}

// Returns each address at which the module has had errors, in order.
pub fn State.spots(self, serial: Serial) -> List<Spot> {
  claim every spot in result { @tallies.row((serial, spot.address)) == spot.tally }
  claim every address: Address {
    if @tallies.row((serial, address)) is some(tally) { result.has(Spot { address, tally }) }
  }

  claim result.all_distinct(spot => spot.address)

  var spots = List<Spot>()
  for row in @tallies.all().under(serial) {
    invariant spots.all_distinct(spot => spot.address)
    invariant every address: Address {
      if @tallies.row((serial, address)) is some(tally) {
        spots.has(Spot { address, tally }) or _rest.rows_left().get((serial, address)) is not none
      }
    }

    invariant every spot in spots { _rest.rows_left().get((serial, spot.address)) is none }

    spots.push(Spot { address: row.key().1, tally: row.value() })
  }

  spots
}

// A reboot or a move puts pages back into use, so only the module's present slot and boot count.
pub spec fn State.attempt_at(self, serial: Serial, page: Page) -> Attempt? {
  place = try @whereabouts.place_of(serial)
  @attempts.deciding.row((serial, place, try @whereabouts.boot_of(serial), page))
}

// Returns each page of the module that's retired or stuck, in order.
pub fn State.attempts_on(self, serial: Serial) -> List<(Page, Attempt)> {
  claim every page: Page, attempt: Attempt {
    result.has((page, attempt)) == (@attempt_at(serial, page) == attempt)
  }

  // PAGES and TRIPS ask this of every module, and most have none, so this saves three lookups.
  if not @attempts.mentions(serial) { return [] }

  installation = @whereabouts.installation_of(serial) else return []
  @attempts.made_in(installation)
}
