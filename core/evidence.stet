// Decides, for one zone, when the fixes have shown that the animal is really on the other side.
//
// A crossing takes three clear fixes beyond the boundary, spread over a minute or more, with no fix
// back on the old side between them, and no long spell of unclear ones. If the fix that
// completes them comes after a silence, the crossing waits for one more.
//
// A still repeats a fix that may have been wild. So it shows how long the animal has stayed, but
// isn't one of the three, and can't complete them.

export const fixes_to_confirm = 3

// Fixes that are seconds apart tend to share one error, such as an echo from a cliff.
export const seconds_to_confirm = 60

// Clear fixes with unclear ones between them count together only if they are this close in time.
// Otherwise an animal that lingers at the line would collect them, for a wild fix to complete.
const longest_pause = 2m

// Even with a perfect fix, an animal that shifts this many meters hasn't gone anywhere.
const least_margin = 15.0

// Returns how many meters from a fix the animal might be, given the fix's estimated error.
pub fn margin(error: F64) -> F64 { 2.0 * error + least_margin }

// Where the animal is known to be. It's unknown until fixes first confirm one side.
pub type Presence = unknown | inside | outside

// What one fix confirmed.
pub type Change =
  | nothing
  | entered
  | left
  | found_inside  // Its presence was unknown, so it may have been there all along.
  | found_outside
  | passed_through  // It's on the far side of the zone, and was never confirmed inside.
  | approaching     // It may leave a guarded zone's safe side within the notice.
  | called_off      // It's no longer approaching, though it may still be close.

pub type Side = inside | outside

pub table Side.presence(self) -> Presence {
  :inside  => :inside
  :outside => :outside
}

// What one fix or still says about one zone. It's clear if the boundary is beyond the fix's margin.
pub data Sighting { side: Side, is_clear: Bool, time: Moment, is_still: Bool = false }

// `depth` is the meters from the fix to the boundary, positive inside.
pub fn Sighting.new(depth: F64, error: F64, time: Moment, is_still: Bool = false) -> Sighting {
  claim (result.side == :inside) == (depth > 0.0) and result.time == time
  claim result.is_clear == (depth.abs() > 2.0 * error + 15.0)
  claim result.is_still == is_still

  side: Side = if depth > 0.0 { :inside } else { :outside }
  Sighting { side, is_clear: depth.abs() > margin(error), time, is_still }
}

// The clear fixes that back one side. Counting stops when there are enough. A run that a still
// began has none yet.
pub data Run {
  side: Side,
  fixes: Int,
  since: Moment,
  latest: Moment,
  is_paused: Bool = false,  // An unclear fix has come since the latest clear one.
} where 0 <= fixes <= fixes_to_confirm

fn Run.is_broken_by(self, sighting: Sighting) -> Bool {
  sighting.side != @side or (@is_paused and sighting.time - @latest > longest_pause)
}

fn Run.is_enough(self) -> Bool {
  @fixes == fixes_to_confirm and @latest - @since >= seconds_to_confirm * 1s
}

// The animal may have gone back during a silence, and the fix that ends it may be wild. A silence
// is measured against the run's own length, so that a collar with a slow, steady pace has none.
fn Run.was_silent_until(self, time: Moment) -> Bool {
  time - @latest > (@latest - @since) + longest_pause
}

pub data Tally { presence: Presence = :unknown, run: Run? = none }

// There is evidence for a side that isn't confirmed yet.
pub fn Tally.is_in_doubt(self) -> Bool { @run is some(run) and run.side.presence() != @presence }

// Returns the tally with one more fix taken into account.
pub fn Tally.after(self, sighting: Sighting) -> Tally {
  claim result.presence == @presence
    or (sighting.is_clear and not sighting.is_still and result.presence == sighting.side.presence())

  Sighting { side, is_clear, time, is_still } = sighting
  unbroken = if @run is some(run) and not run.is_broken_by(sighting) { @run } else { none }
  if not is_clear {
    return Tally { presence: @presence, run: unbroken.map(run => Run { ..run, is_paused: true }) }
  }

  fixes = min((unbroken?.fixes else 0) + Int(not is_still), fixes_to_confirm)
  run = Run { side, fixes, since: unbroken?.since else time, latest: time }
  if is_still { return Tally { presence: @presence, run } }

  is_backed =
    unbroken is some(earlier) and (earlier.is_enough() or not earlier.was_silent_until(time))
  Tally { presence: if run.is_enough() and is_backed { side.presence() } else { @presence }, run }
}

pub table change(before: Presence, after: Presence) -> Change {
  :outside | :inside  => :entered
  :inside  | :outside => :left
  :unknown | :inside  => :found_inside
  :unknown | :outside => :found_outside
  _        | _        => :nothing
}
