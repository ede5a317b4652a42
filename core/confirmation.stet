// The one rule that confirms a crossing, a passage, or that a warning can be called off. Each fix
// is a *vote* for that or against it.
//
// It takes three clear fixes in favor, spread over a minute or more, with no vote against between
// them, and no long spell of unclear ones. If the fix that completes them comes after a silence, it
// takes one more.
//
// A still repeats a fix that may have been wild. So it shows how long the animal has stayed, but
// isn't one of the three, and can't complete them.

export const fixes_to_confirm = 3

// Fixes that are seconds apart tend to share one error, such as an echo from a cliff.
export const seconds_to_confirm = 60

// Clear fixes with unclear ones between them count together only if they are this close in time.
// Otherwise an animal that lingers at the line would collect them, for a wild fix to complete.
const longest_pause = 2m

pub data Vote { is_for: Bool, is_clear: Bool, time: Moment, is_still: Bool = false }

// The clear fixes in favor. Counting stops when there are enough. A run that a still began has none
// yet.
pub data Run {
  fixes: Int,
  since: Moment,
  latest: Moment,
  is_paused: Bool = false,  // An unclear fix has come since the latest clear one.
} where 0 <= fixes <= fixes_to_confirm

fn Run.has_lapsed_by(self, time: Moment) -> Bool { @is_paused and time - @latest > longest_pause }

fn Run.is_enough(self) -> Bool {
  @fixes == fixes_to_confirm and @latest - @since >= seconds_to_confirm * 1s
}

// The animal may have gone back during a silence, and the fix that ends it may be wild. A silence
// is measured against the run's own length, so that a collar with a slow, steady pace has none.
fn Run.was_silent_until(self, time: Moment) -> Bool {
  time - @latest > (@latest - @since) + longest_pause
}

pub data Outcome { run: Run?, is_confirmed: Bool = false }

// Takes one more vote into account.
pub fn count(before: Run?, vote: Vote) -> Outcome {
  claim if result.is_confirmed { vote.is_for and vote.is_clear and not vote.is_still }
  claim if not vote.is_for { result.run is none }

  Vote { is_for, is_clear, time, is_still } = vote
  if not is_for { return Outcome { run: none } }

  unbroken = if before is some(run) and not run.has_lapsed_by(time) { before } else { none }
  if not is_clear {
    return Outcome { run: unbroken.map(run => Run { ..run, is_paused: true }) }
  }

  fixes = min((unbroken?.fixes else 0) + Int(not is_still), fixes_to_confirm)
  run = Run { fixes, since: unbroken?.since else time, latest: time }
  if is_still { return Outcome { run } }

  is_backed =
    unbroken is some(earlier) and (earlier.is_enough() or not earlier.was_silent_until(time))
  Outcome { run, is_confirmed: run.is_enough() and is_backed }
}
