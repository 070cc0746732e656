// Errors for the tests of faults and repairs.
import random
import ./layout { Address, Bank, Column, Row }
import ./tally { Spot, Tally }

pub fn spot_at(
  bank: Bank,
  row: Row,
  column: Column,
  reported: Size = 1,
  suppressed: Size = 0,
  first_seen: Duration = 0s,
) -> Spot {
  Spot {
    address: Address { bank, row, column },
    tally: Tally { reported, suppressed, first_seen: Moment.epoch() + first_seen },
  }
}

// Scatters errors over a small corner of a module, so that some of them line up.
pub fn scattered(seed: u64, count: u8, side: Int) -> List<Spot> {
  var rng = random.new(seed), spots = Map<Address, Spot>()
  for _ in 0..count {
    spot = spot_at(
      rng.below(2),
      rng.below(side),
      rng.below(side) * (1024 / side),
      reported: if rng.below(3) == 0 { 2 + rng.below(9) } else { 1 },
      suppressed: if rng.below(5) == 0 { 1 + rng.below(9) } else { 0 },
      first_seen: 24h * rng.below(16),
    )
    spots[spot.address] = spot
  }

  spots.values()
}
