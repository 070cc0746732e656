// Sorts one module's errors into failing rows, columns, banks and cells, and strays.
import ./layout { Address, Bank, Column, Row }
import ./tally { Spot }

// A region fails once it has this much evidence. Kinds are tried in this order, each on the errors
// that the earlier ones left. Rows go first, since retiring a row needs no trip. Banks go before
// columns, since a dying bank's errors line up in many columns by chance.
pub table Kind | threshold: Int {
  row          | 3
  bank         | 32
  column       | 5
  cell         | 2
}

// A bank's evidence has to appear within this time, or years of strays would add up to a fault.
const bank_window = 24h * 7

pub type Region = row(Bank, Row) | column(Bank, Column) | bank(Bank) | cell(Address)

pub fn Region.kind(self) -> Kind {
  match self {
    :row(_, _) => :row
    :column(_, _) => :column
    :bank(_) => :bank
    :cell(_) => :cell
  }
}

pub data Fault { region: Region, spots: List<Spot> }

pub fn Fault.errors(self) -> Int { @spots.sum(spot => spot.tally.errors()) }

pub data Diagnosis { faults: List<Fault>, strays: List<Spot> }

spec fn times_in(spots: [Spot], spot: Spot) -> Int {
  spots.sum(each => if each == spot { 1 } else { 0 })
}

spec fn Diagnosis.times_placed(self, spot: Spot) -> Int {
  @faults.sum(fault => times_in(fault.spots, spot)) + times_in(@strays, spot)
}

spec fn Region.contains(self, address: Address) -> Bool {
  match self {
    :row(bank, row) => address.bank == bank and address.row == row
    :column(bank, column) => address.bank == bank and address.column == column
    :bank(bank) => address.bank == bank
    :cell(cell) => address == cell
  }
}

// A fault's errors all lie in its region, and those of a row or a column have several addresses.
spec fn Fault.is_sound(self) -> Bool {
  (every spot in @spots { @region.contains(spot.address) })
    and if @region is :row(_, _) | :column(_, _) {
      any spot in @spots { spot.address != @spots[0].address }
    }
}

// The points and thresholds in claims are README.md's, written out apart from the code's.
spec fn worth(spot: Spot) -> Int {
  if spot.tally.suppressed == 0 { 1 } else { 2 }
}

spec fn worth_in_week(spots: [Spot], end: Moment) -> Int {
  spots.sum(spot => if 0s <= end - spot.tally.first_seen <= 168h { worth(spot) } else { 0 })
}

spec fn is_enough(kind: Kind, spots: [Spot]) -> Bool {
  match kind {
    :row => spots.sum(worth) >= 3
    :column => spots.sum(worth) >= 5
    :bank => any end: Moment { worth_in_week(spots, end) >= 32 }
    :cell => any spot in spots { spot.tally.reported + spot.tally.suppressed >= 2 }
  }
}

spec fn Fault.has_evidence(self) -> Bool { is_enough(@region.kind(), @spots) }

// Takes one spot for each address.
pub fn diagnose(spots: [Spot]) -> Diagnosis {
  // No error is dropped, made up or put in two places.
  claim every spot: Spot { result.times_placed(spot) == times_in(spots, spot) }
  claim every fault in result.faults { fault.is_sound() }

  // Strays are never taken for a fault, which would cost a page or a trip.
  claim every fault in result.faults { fault.has_evidence() }

  // An address that has had several errors is never dismissed as a stray.
  claim every spot in result.strays { spot.tally.reported + spot.tally.suppressed <= 1 }

  var diagnosis = Diagnosis { faults: [], strays: spots }
  for kind in Kind.all { diagnosis.find_faults(kind) }
  diagnosis
}

// Makes a fault of each group of strays that shows a region of this kind to be failing.
fn Diagnosis.find_faults(edit self, kind: Kind) {
  proved require every fault in @faults { fault.is_sound() and fault.has_evidence() }
  claim every fault in @faults { fault.is_sound() and fault.has_evidence() }
  claim every spot: Spot { @times_placed(spot) == (old self).times_placed(spot) }
  claim if kind is :cell {
    every spot in @strays { spot.tally.errors() <= 1 }
  }

  by_region = @strays.group_by(spot => kind.region_at(spot.address))
  groups = by_region.entry_list()
  prove every spot: Spot {
    groups.sum(group => times_in(group.value, spot)) == times_in(@strays, spot)
  } by {
    sum_by_groups(
      @strays,
      each => kind.region_at(each.address),
      by_region,
      each => if each == spot { 1 } else { 0 },
    )
  }

  @strays = []
  for at, group in groups {
    invariant every fault in @faults { fault.is_sound() }
    invariant every fault in @faults { fault.has_evidence() }
    invariant if kind is :cell {
      every spot in @strays { spot.tally.reported + spot.tally.suppressed <= 1 }
    }

    invariant every spot: Spot {
      @times_placed(spot) + groups[at..].sum(later => times_in(later.value, spot))
        == (old self).times_placed(spot)
    }

    if kind.is_failing(group.value) {
      @faults.push(Fault { region: group.key, spots: group.value })
    } else {
      @strays.extend(group.value)
    }
  }
}

fn Kind.region_at(self, address: Address) -> Region {
  match self {
    :row => :row(address.bank, address.row)
    :column => :column(address.bank, address.column)
    :bank => :bank(address.bank)
    :cell => :cell(address)
  }
}

fn Kind.is_failing(self, spots: [Spot]) -> Bool {
  claim if result { is_enough(self, spots) }

  match self {
    :row | :column => has_several_addresses(spots) and spots.sum(points) >= @threshold
    :bank => most_points_in_window(first_in_each_column(spots)) >= @threshold
    :cell => spots.any(spot => spot.tally.errors() >= @threshold)
  }
}

// One address never makes a row or a column, however the thresholds are tuned.
fn has_several_addresses(spots: [Spot]) -> Bool {
  spots.any(spot => spot.address != spots[0].address)
}

// How much an address says about the region around it, which repeats don't add to. One that was
// seen in a storm counts double, since its neighbors' reports may have been suppressed.
fn points(spot: Spot) -> Int {
  if spot.tally.suppressed > 0 { 2 } else { 1 }
}

spec fn is_oldest_first(spots: [Spot]) -> Bool {
  every i in 0..spots.size, j in i..spots.size {
    spots[i].tally.first_seen <= spots[j].tally.first_seen
  }
}

// Returns them oldest first. Counting only these keeps one bad column from passing for a bank.
fn first_in_each_column(spots: [Spot]) -> List<Spot> {
  claim is_oldest_first(result)
  claim every end: Moment { worth_in_week(result, end) <= worth_in_week(spots, end) }

  var firsts = List<Spot>(), columns = Set<Column>()
  by_age = spots.sorted_by(spot => (spot.tally.first_seen, spot.address))
  for at, spot in by_age {
    invariant is_oldest_first(firsts)
    invariant every first in firsts { by_age[..at].has(first) }
    invariant every end: Moment {
      worth_in_week(firsts, end) <= worth_in_week(by_age[..at], end)
    }

    if columns.add(spot.address.column) { firsts.push(spot) }
  }

  firsts
}

fn most_points_in_window(by_age: [Spot]) -> Int {
  proved require is_oldest_first(by_age)
  claim result == 0 or any end: Moment { worth_in_week(by_age, end) >= result }

  var oldest = 0, in_window = 0, most = 0
  for at, spot in by_age {
    invariant 0 <= oldest <= at and in_window == by_age[oldest..at].sum(worth)
    invariant most == 0 or any end: Moment { worth_in_week(by_age, end) >= most }

    in_window += points(spot)
    while spot.tally.first_seen - by_age[oldest].tally.first_seen > bank_window {
      invariant 0 <= oldest <= at and in_window == by_age[oldest..at + 1].sum(worth)

      in_window -= points(by_age[oldest])
      oldest += 1
    }

    prove in_window == worth_in_week(by_age[oldest..at + 1], spot.tally.first_seen)
    prove in_window <= worth_in_week(by_age, spot.tally.first_seen)
    most = max(most, in_window)
  }

  most
}
