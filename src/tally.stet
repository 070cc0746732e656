// Counts of errors.
import ./layout { Address }

pub data Tally { reported: Size = 0, suppressed: Size = 0, first_seen: Moment }

pub fn Tally.errors(self) -> Int { @reported + @suppressed }

// An address that has had errors, with their count.
pub data Spot { address: Address, tally: Tally }

pub spec fn Spot.is_noisy(self) -> Bool { @tally.reported + @tally.suppressed >= 2 }
