// What technicians are told to do about the installed modules, and what has been done.
import ./attempts { Attempt }
import ./faults { Fault, diagnose }
import ./layout { Address, Page }
import ./repair { Progress, TripReason, pages_to_retire, trip_reason }
import ./report { Outcome, Serial }
import ./state { State }
import ./whereabouts { Place }

pub data Retirement { serial: Serial, place: Place, pages: List<Page> }
pub data Trip { serial: Serial, place: Place, reason: TripReason }
pub data Repair { page: Page, attempt: Attempt, is_faulty: Bool }

pub fn retirements(state: State, budget: Size) -> List<Retirement> {
  claim every retirement in result {
    state.whereabouts.place_of(retirement.serial) == retirement.place
      and retirement.pages == pages_for(state, retirement.serial, budget)
  }

  claim every serial: Serial, page: Page {
    if state.whereabouts.place_of(serial) is not none
        and pages_for(state, serial, budget).has(page) {
      lists(result, serial, page)
    }
  }

  // Unless an installed module justifies a trip, each error of each fault is in a listed page, or
  // in one that's retired where the module is now.
  claim every serial: Serial {
    if state.whereabouts.place_of(serial) is not none
        and reason_for_trip(state, serial, budget) is none {
      every fault in faults_of(state, serial), spot in fault.spots {
        lists(result, serial, spot.address.page()) or is_retired(state, serial, spot.address.page())
      }
    }
  }

  // So is each of its faulty pages, even the page of a failing row that has had no errors yet.
  claim every serial: Serial, page: Page {
    if state.whereabouts.place_of(serial) is not none
        and reason_for_trip(state, serial, budget) is none
        and repair.is_faulty(faults_of(state, serial), page) {
      lists(result, serial, page) or is_retired(state, serial, page)
    }
  }

  // Trip or no trip, a budget that can pay for all the pages still needed leaves out no noisy one.
  claim every serial: Serial, address: Address {
    if state.whereabouts.place_of(serial) is not none
        and repair.pays_for_all(
          progress_of(state, serial).remaining(budget),
          faults_of(state, serial),
          progress_of(state, serial),
        )
        and state.errors_at((serial, address)) >= 2 {
      lists(result, serial, address.page()) or state.attempt_at(serial, address.page()) is not none
    }
  }

  // No listed page is retired or stuck, or would take its module's retired pages past the budget.
  claim every retirement in result, page in retirement.pages {
    state.attempt_at(retirement.serial, page) is none
  }

  claim every retirement in result {
    retirement.pages.size >= 1
      and retirement.pages.size + progress_of(state, retirement.serial).retired.size <= budget
      and retirement.pages.all_distinct(page => page)
      and repair.splits_no_fault(
        retirement.pages,
        faults_of(state, retirement.serial),
        progress_of(state, retirement.serial),
      )
  }

  state.whereabouts.installed().filter_map(((serial, place)) => {
    pages = pages_for(state, serial, budget)
    if pages.is_empty() { none } else { Retirement { serial, place, pages } }
  })
}

spec fn lists(all: [Retirement], serial: Serial, page: Page) -> Bool {
  opaque
  any retirement in all { retirement.serial == serial and retirement.pages.has(page) }
}

spec fn is_retired(state: State, serial: Serial, page: Page) -> Bool {
  state.attempt_at(serial, page)?.outcome == :retired
}

fn pages_for(state: State, serial: Serial, budget: Size) -> List<Page> {
  spec faults = faults_of(state, serial)
  spec progress = progress_of(state, serial)
  claim result == pages_to_retire(faults, budget, progress)

  // These give the claims on `retirements` for one module.
  claim every page in result { state.attempt_at(serial, page) is none }
  claim if reason_for_trip(state, serial, budget) is none {
    every page: Page {
      if repair.is_faulty(faults, page) { result.has(page) or is_retired(state, serial, page) }
    }
  }

  claim if reason_for_trip(state, serial, budget) is none {
    every fault in faults, spot in fault.spots {
      result.has(spot.address.page()) or is_retired(state, serial, spot.address.page())
    }
  }

  claim every address: Address {
    if repair.pays_for_all(progress.remaining(budget), faults, progress)
        and state.errors_at((serial, address)) >= 2 {
      result.has(address.page()) or state.attempt_at(serial, address.page()) is not none
    }
  }

  claim result.is_empty() or result.size + progress.retired.size <= budget
  claim result.all_distinct(page => page) and repair.splits_no_fault(result, faults, progress)

  pages_to_retire(faults_of(state, serial), budget, progress_of(state, serial))
}

pub fn trips(state: State, budget: Size) -> List<Trip> {
  claim every trip: Trip {
    result.has(trip)
      == (state.whereabouts.place_of(trip.serial) == trip.place
        and reason_for_trip(state, trip.serial, budget) == trip.reason)
  }

  state.whereabouts.installed().filter_map(((serial, place)) => {
    reason_for_trip(state, serial, budget).map(reason => Trip { serial, place, reason })
  })
}

fn reason_for_trip(state: State, serial: Serial, budget: Size) -> TripReason? {
  claim result == trip_reason(
    faults_of(state, serial),
    budget,
    state.is_full(serial),
    progress_of(state, serial),
  )

  trip_reason(faults_of(state, serial), budget, state.is_full(serial), progress_of(state, serial))
}

// Returns each page of the module that's retired or stuck, in order.
pub fn repairs(state: State, serial: Serial) -> List<Repair> {
  claim every made: Repair {
    result.has(made)
      == (state.attempt_at(serial, made.page) == made.attempt
        and made.is_faulty == repair.is_faulty(faults_of(state, serial), made.page))
  }

  faulty = repair.faulty_pages(faults_of(state, serial))
  state.attempts_on(serial)
    .map(((page, attempt)) => Repair { page, attempt, is_faulty: faulty.has(page) })
}

fn faults_of(state: State, serial: Serial) -> List<Fault> {
  // The claims above call this too, so they wouldn't notice if it left a fault out.
  claim result == diagnose(state.spots(serial)).faults
  claim every fault in result, spot in fault.spots { fault.region.contains(spot.address) }
  claim every address: Address {
    if state.errors_at((serial, address)) >= 2 { repair.is_faulty(result, address.page()) }
  }

  diagnose(state.spots(serial)).faults
}

fn progress_of(state: State, serial: Serial) -> Progress {
  claim every page: Page {
    result.retired.has(page) == (state.attempt_at(serial, page)?.outcome == :retired)
      and result.stuck.has(page) == (state.attempt_at(serial, page)?.outcome == :stuck)
  }

  attempts = state.attempts_on(serial)
  Progress { retired: pages_with(:retired, attempts), stuck: pages_with(:stuck, attempts) }
}

fn pages_with(outcome: Outcome, attempts: [(Page, Attempt)]) -> Set<Page> {
  claim every page: Page {
    result.has(page)
      == any (tried, attempt) in attempts { tried == page and attempt.outcome == outcome }
  }

  Set.of(attempts.filter_map(((page, attempt)) => if attempt.outcome == outcome {
    page
  } else {
    none
  }))
}
