// Sorts one module's errors into failing rows, columns, banks and cells, and strays.
import ./layout { Address, Bank, Column, Row }
import ./tally { Spot }

// A region fails once it has this much evidence. Kinds are tried in this order, each on the errors
// that the earlier ones left. Rows go first, since retiring a row needs no trip. Banks go before
// columns, since a dying bank's errors line up in many columns by chance.
pub table Kind | threshold: Int {
  row          | 3
  bank         | 32
  column       | 5
  cell         | 2
}

// A bank's evidence has to appear within this time, or years of strays would add up to a fault.
const bank_window = 24h * 7

pub type Region = row(Bank, Row) | column(Bank, Column) | bank(Bank) | cell(Address)

pub fn Region.kind(self) -> Kind {
  match self {
    :row(_, _) => :row
    :column(_, _) => :column
    :bank(_) => :bank
    :cell(_) => :cell
  }
}

pub data Fault { region: Region, spots: List<Spot> }

pub fn Fault.errors(self) -> Int { @spots.sum(spot => spot.tally.errors()) }

pub data Diagnosis { faults: List<Fault>, strays: List<Spot> }

// Takes one spot for each address.
pub fn diagnose(take spots: List<Spot>) -> Diagnosis {
  var diagnosis = Diagnosis { faults: [], strays: spots }
  for kind in Kind.all { diagnosis.find_faults(kind) }
  diagnosis
}

// Makes a fault of each group of strays that shows a region of this kind to be failing.
fn Diagnosis.find_faults(edit self, kind: Kind) {
  groups = @strays.group_by(spot => kind.region_at(spot.address))
  @strays = []
  for region, spots in groups {
    if kind.is_failing(spots) {
      @faults.push(Fault { region, spots })
    } else {
      @strays.extend(spots)
    }
  }
}

fn Kind.region_at(self, address: Address) -> Region {
  match self {
    :row => :row(address.bank, address.row)
    :column => :column(address.bank, address.column)
    :bank => :bank(address.bank)
    :cell => :cell(address)
  }
}

fn Kind.is_failing(self, spots: [Spot]) -> Bool {
  evidence = match self {
    :row | :column => spots.sum(spot => points(spot))
    :bank => most_points_in_window(first_in_each_column(spots))
    :cell => spots.sum(spot => spot.tally.errors())
  }

  evidence >= @threshold
}

// How much an address says about the region around it, which repeats don't add to. One that was
// seen in a storm counts double, since its neighbors' reports may have been suppressed.
fn points(spot: Spot) -> Int {
  if spot.tally.suppressed > 0 { 2 } else { 1 }
}

// Returns them oldest first. Counting only these keeps one bad column from passing for a bank.
fn first_in_each_column(spots: [Spot]) -> List<Spot> {
  var firsts = List<Spot>(), columns = Set<Column>()
  for spot in spots.sorted_by(each => (each.tally.first_seen, each.address)) {
    if columns.add(spot.address.column) { firsts.push(spot) }
  }

  firsts
}

fn most_points_in_window(by_age: [Spot]) -> Int {
  var oldest = 0, in_window = 0, most = 0
  for spot in by_age {
    in_window += points(spot)
    while spot.tally.first_seen - by_age[oldest].tally.first_seen > bank_window {
      in_window -= points(by_age[oldest])
      oldest += 1
    }

    most = max(most, in_window)
  }

  most
}
