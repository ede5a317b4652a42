// Decides, for one zone, when the fixes have shown that the animal is really on the other side.
// Each fix votes for the side that it's on.

import ./confirmation { Outcome, Run, Vote }

// Even with a perfect fix, an animal that shifts this many meters hasn't gone anywhere.
const least_margin = 15.0

// Returns how many meters from a fix the animal might be, given the fix's estimated error.
pub fn margin(error: F64) -> F64 { 2.0 * error + least_margin }

// Where the animal is known to be. It's unknown until fixes first confirm one side.
pub type Presence = unknown | inside | outside

// What one fix confirmed.
pub type Change =
  | nothing
  | entered
  | left
  | found_inside  // Its presence was unknown, so it may have been there all along.
  | found_outside
  | passed_through  // It's on the far side of the zone, and was never confirmed inside.
  | approaching     // It may leave a guarded zone's safe side within the notice.
  | called_off      // It's no longer approaching, though it may still be close.

pub type Side = inside | outside

pub table Side.presence(self) -> Presence {
  :inside  => :inside
  :outside => :outside
}

// What one fix or still says about one zone. It's clear if the boundary is beyond the fix's margin.
pub data Sighting { side: Side, is_clear: Bool, time: Moment, is_still: Bool = false }

// `depth` is the meters from the fix to the boundary, positive inside.
pub fn Sighting.new(depth: F64, error: F64, time: Moment, is_still: Bool = false) -> Sighting {
  claim (result.side == :inside) == (depth > 0.0) and result.time == time
  claim result.is_clear == (depth.abs() > 2.0 * error + 15.0)
  claim result.is_still == is_still

  side: Side = if depth > 0.0 { :inside } else { :outside }
  Sighting { side, is_clear: depth.abs() > margin(error), time, is_still }
}

pub fn Sighting.vote(self, is_for: Bool) -> Vote {
  Vote { is_for, is_clear: @is_clear, time: @time, is_still: @is_still }
}

// A vote for one side is against the other, so there's only ever a run for the last fix's `side`.
pub data Tally { presence: Presence = :unknown, side: Side = :outside, run: Run? = none }

pub fn Tally.run_for(self, side: Side) -> Run? {
  // The rules in proved.stet read a tally through this.
  claim if side == @side { result == @run } else { result is none }

  if side == @side { @run } else { none }
}

// There is evidence for a side that isn't confirmed yet.
pub fn Tally.is_in_doubt(self) -> Bool { @run is not none and @side.presence() != @presence }

// Returns the tally with one more fix taken into account.
pub fn Tally.after(self, sighting: Sighting) -> Tally {
  claim result.presence == @presence
    or (sighting.is_clear and not sighting.is_still and result.presence == sighting.side.presence())

  // Both sides are counted by the rule that passages and warnings share.
  claim every side: Side {
    outcome = confirmation.count(@run_for(side), sighting.vote(is_for: sighting.side == side))
    result.run_for(side) == outcome.run
      and (@presence == side.presence()
        or (result.presence == side.presence()) == outcome.is_confirmed)
  }

  side = sighting.side
  Outcome { run, is_confirmed } = confirmation.count(@run_for(side), sighting.vote(is_for: true))
  Tally { presence: if is_confirmed { side.presence() } else { @presence }, side, run }
}

pub table change(before: Presence, after: Presence) -> Change {
  :outside | :inside  => :entered
  :inside  | :outside => :left
  :unknown | :inside  => :found_inside
  :unknown | :outside => :found_outside
  _        | _        => :nothing
}
