// Decides, for one zone, when the fixes have shown that the animal has gone right through it
// without being confirmed inside.
//
// The *bank* marks the side that the animal was on, and a fix is *across* if it's opposite the
// bank. A fix votes for a passage just if it's across.

import ./boundary { Boundary }
import ./confirmation { Outcome, Run, Vote }
import ./evidence { Sighting }
import ./sphere { Point }

// Where the last three fixes of some kind were, newest first.
pub type Spots = [Point?; 3]

fn with_newest(spots: Spots, point: Point) -> Spots { [point, spots[0], spots[1]] }

pub data Passage {
  bank: Spots = [none; 3],      // The last clear fixes outside the zone that weren't across.
  far_bank: Spots = [none; 3],  // The last clear fixes that were across.
  run: Run? = none,             // The evidence for a passage that isn't confirmed yet.
  is_confirmed: Bool = false,   // The last fix completed a passage.
}

// It takes two of the bank's fixes, since any one of them may be wild.
pub fn Passage.faces(self, point: Point, boundary: Boundary) -> Bool {
  claim result == any second in 0..3 {
    is_opposite(@bank[second], point, boundary)
      and any first in 0..second { is_opposite(@bank[first], point, boundary) }
  }

  @bank.count(fix => fix is some(spot) and boundary.are_opposite(spot, point)) >= 2
}

pub spec fn is_opposite(fix: Point?, point: Point, boundary: Boundary) -> Bool {
  fix is some(spot) and boundary.are_opposite(spot, point)
}

// Returns the passage with one more fix taken into account. `sighting` is that of the real zone.
pub fn Passage.after(self, sighting: Sighting, point: Point, is_across: Bool) -> Passage {
  // It's confirmed by the same rule as a crossing. The count then starts from nothing.
  spec vote = Vote {
    is_for: is_across,
    is_clear: sighting.is_clear,
    time: sighting.time,
    is_still: sighting.is_still,
  }

  spec outcome = confirmation.count(@run, vote)
  claim result.is_confirmed == outcome.is_confirmed
  claim result.run == if result.is_confirmed { none } else { outcome.run }

  // Only a passage, or a clear fix outside the zone that isn't across, changes the bank. A still
  // never does, or one wild fix could fill it.
  claim if sighting.is_still {
    identical(result.bank, @bank) and identical(result.far_bank, @far_bank)
  } else if result.is_confirmed {
    identical(result.bank, [point, @far_bank[0], @far_bank[1]])
  } else if sighting.is_clear and sighting.side == :outside and not is_across {
    identical(result.bank, [point, @bank[0], @bank[1]])
  } else {
    identical(result.bank, @bank)
  }

  Outcome { run, is_confirmed } = confirmation.count(@run, sighting.vote(is_for: is_across))
  var next = Passage { bank: @bank, far_bank: @far_bank, run }
  if sighting.is_still { return next }

  if sighting.is_clear and is_across {
    next.far_bank = with_newest(@far_bank, point)
  } else if sighting.is_clear and sighting.side == :outside {
    next.bank = with_newest(@bank, point)
  }

  if is_confirmed { Passage { bank: next.far_bank, is_confirmed } } else { next }
}
