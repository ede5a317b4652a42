// Keeps the latest fixes, and chooses which of them the animal's motion is judged by.

import vectors { Vec3 }
import ./fitting { Motion, memory, recent, shortest_span }
import ./gate { Position }
import ./slow_walk

const capacity = slow_walk.most_fixes

// Fixes are thinned to this spacing, so that a burst of them can't push out all the older ones.
const spacing = 30s

// The first `size` of `slots` are the fixes that are kept, newest first. `given` has the time of
// every fix that was added, for the proofs alone.
pub type Track {
  slots: [Position; capacity],
  size: Int,
  pub readonly given: ProofOnly<List<Moment>>,
} where 0 <= size <= capacity
  claim every index in 0..@size { @given.has(@slots[index].time) }
  claim every index in 1..@size { @slots[index].time < @slots[index - 1].time }

  // Beyond the newest three, fixes are no closer than the spacing, unless they're almost too old to
  // use. So a full track reaches back over half an hour, however fast the fixes come.
  claim every index in 3..@size {
    @slots[index - 1].time - @slots[index].time >= spacing
      or @slots[0].time - @slots[index].time > memory - shortest_span
  }

  claim every time in @given { stands_in_for(@slots, @size, time) }

// The fix at this time is a recent one, or else the recent ones will always do as well.
spec fn stands_in_for(slots: [Position; capacity], size: Int, time: Moment) -> Bool {
  is_kept = any index in 0..min(size, recent) { slots[index].time == time }
  is_pushed_out = size >= recent and time < slots[recent - 1].time
  is_thinned_out = any index in 2..min(size, recent) {
    slots[index].time < time < slots[index - 1].time
      and slots[if index == 2 { 0 } else { index - 1 }].time - slots[index].time
        <= memory - shortest_span
  }

  is_kept or is_pushed_out or is_thinned_out
}

pub fn Track.new() -> Track {
  claim result.fixes().is_empty() and result.given.is_empty()

  unused = Position { time: Moment.epoch(), point: Vec3.zero(), margin: 0.0 }
  Track { slots: [unused; capacity], size: 0, given: proof_only([]) }
}

pub fn Track.fixes(self) -> [Position] { @slots[..@size] }

// There aren't three fixes from the last three hours that span a minute, counting the one at `now`.
pub spec fn is_sparse(times: [Moment], now: Moment) -> Bool {
  not any oldest in times {
    1m <= now - oldest <= 3h and any middle in times { oldest < middle < now }
  }
}

pub fn Track.add(edit self, position: Position) {
  proved require every time in @given { time < position.time }

  claim @given == old @given + [position.time]
  claim 1 <= @size <= old @size + 1 and identical(@slots[0], position)
  claim every index in 1..@size {
    identical(@slots[index], (old @slots)[index]) and index < old @size
      or identical(@slots[index], (old @slots)[index - 1])
  }

  // A crowded fix is kept if it might be needed to make three once its neighbor is too old.
  is_dropped = @is_crowded() and position.time - @slots[2].time <= memory - shortest_span
  if not is_dropped {
    for index in reverse 2..capacity { @slots[index] = @slots[index - 1] }
    @size = min(@size + 1, capacity)
  }

  @slots[1] = @slots[0]
  @slots[0] = position
  @given = proof_only(@given + [position.time])
}

// The second newest fix came too soon after the third.
fn Track.is_crowded(self) -> Bool { @size >= 3 and @slots[1].time - @slots[2].time < spacing }

pub fn Track.motion(self) -> Motion {
  claim (result is :too_sparse) == is_sparse(@given, @slots[0].time)

  motion = @recent_motion()
  if motion is :resting and slow_walk.find(@fixes()) is some(course) {
    :moving(course)
  } else {
    motion
  }
}

fn Track.recent_motion(self) -> Motion {
  claim (result is :too_sparse) == is_sparse(@given, @slots[0].time)

  count = min(@size, recent)

  // A crowded fix would give one spot twice the weight, so it's used only to make three.
  if @is_crowded() {
    // The crowded fix is in slot 1. In a copy, the newest takes its place, and slot 0 is skipped.
    var thinned = @slots
    thinned[1] = thinned[0]
    motion = fitting.motion_of_fewest_fixes(thinned[1..count])
    if motion is not :too_sparse { return motion }
  }

  fitting.motion_of_fewest_fixes(@slots[..count])
}
