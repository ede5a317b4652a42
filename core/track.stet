// Keeps the latest fixes, and works out from them how the animal is moving.

import vectors { Vec3 }
import ./gate { Position }
import ./sphere { Point, earth_radius }

// The motion is judged by this many *recent* fixes. If they show none, it may be that they came too
// fast for a slow walk to show, so one is looked for over a longer time.
const recent = 8
const slow_walk_span = 30m

// That's enough fixes to reach back over that time, even at the closest spacing.
const capacity = 64

// Fixes are thinned to this spacing, so that a burst of them can't push out all the older ones.
const spacing = 30s

// A course takes three fixes that are no older than this, and that span at least a minute.
const memory = 3h
const shortest_span = 1m

// No reindeer walks a straight line. A fix may be off the line by this share of the way walked.
const meander = 0.2

// A slow walk has to cover this many margins. With fewer, an animal that got up and lay down a
// little way off would keep within its margins of a steady line.
const slow_walk_margins = 3.0

// Where the animal was at the newest fix, and its velocity in meters a second, level with the
// ground there.
pub data Course { start: Point, velocity: Vec3<F64> }

pub type Motion = too_sparse | erratic | resting | moving(Course)

// The first `size` of `slots` are the fixes that are kept, newest first. `given` has the time of
// every fix that was added, for the proofs alone.
pub type Track {
  slots: [Position; capacity],
  size: Int,
  pub readonly given: ProofOnly<List<Moment>>,
} where 0 <= size <= capacity
  claim every index in 0..@size { @given.has(@slots[index].time) }
  claim every index in 1..@size { @slots[index].time < @slots[index - 1].time }

  // A full track reaches back over a minute, however fast the fixes come.
  claim every index in 3..@size {
    @slots[index - 1].time - @slots[index].time >= spacing
      or @slots[0].time - @slots[index].time > memory - shortest_span
  }

  claim every time in @given { stands_in_for(@slots, @size, time) }

// The fix at this time is a recent one, or else the recent ones will always do as well.
spec fn stands_in_for(slots: [Position; capacity], size: Int, time: Moment) -> Bool {
  is_kept = any index in 0..min(size, recent) { slots[index].time == time }
  is_pushed_out = size >= recent and time < slots[recent - 1].time
  is_thinned_out = any index in 2..min(size, recent) {
    slots[index].time < time < slots[index - 1].time
      and slots[if index == 2 { 0 } else { index - 1 }].time - slots[index].time
        <= memory - shortest_span
  }

  is_kept or is_pushed_out or is_thinned_out
}

pub fn Track.new() -> Track {
  claim result.fixes().is_empty() and result.given.is_empty()

  unused = Position { time: Moment.epoch(), point: Vec3.zero(), margin: 0.0 }
  Track { slots: [unused; capacity], size: 0, given: proof_only([]) }
}

pub fn Track.fixes(self) -> [Position] { @slots[..@size] }

// There aren't three fixes from the last three hours that span a minute, counting the one at `now`.
pub spec fn is_sparse(times: [Moment], now: Moment) -> Bool {
  not any oldest in times {
    1m <= now - oldest <= 3h and any middle in times { oldest < middle < now }
  }
}

pub fn Track.add(edit self, position: Position) {
  proved require every time in @given { time < position.time }

  claim @given == old @given + [position.time]
  claim 1 <= @size <= old @size + 1 and identical(@slots[0], position)
  claim every index in 1..@size {
    identical(@slots[index], (old @slots)[index]) and index < old @size
      or identical(@slots[index], (old @slots)[index - 1])
  }

  // A crowded fix is kept if it might be needed to make three once its neighbor is too old.
  is_dropped = @is_crowded() and position.time - @slots[2].time <= memory - shortest_span
  if not is_dropped {
    for index in reverse 2..capacity { @slots[index] = @slots[index - 1] }
    @size = min(@size + 1, capacity)
  }

  @slots[1] = @slots[0]
  @slots[0] = position
  @given = proof_only(@given + [position.time])
}

// The second newest fix came too soon after the third.
fn Track.is_crowded(self) -> Bool { @size >= 3 and @slots[1].time - @slots[2].time < spacing }

pub fn Track.motion(self) -> Motion {
  claim (result is :too_sparse) == is_sparse(@given, @slots[0].time)

  motion = @recent_motion()
  if motion is :resting and slow_walk(@fixes()) is some(course) { :moving(course) } else { motion }
}

fn Track.recent_motion(self) -> Motion {
  claim (result is :too_sparse) == is_sparse(@given, @slots[0].time)

  count = min(@size, recent)

  // A crowded fix would give one spot twice the weight, so it's used only to make three.
  if @is_crowded() {
    var thinned = @slots
    thinned[1] = thinned[0]
    motion = motion_along(thinned[1..count])
    if motion is not :too_sparse { return motion }
  }

  motion_along(@slots[..count])
}

// Fits a line to as few fixes as show movement, so that a turn is noticed soon. A slow drift takes
// more of them to stand out from their errors.
fn motion_along(fixes: [Position]) -> Motion {
  claim (result is not :too_sparse)
    == any oldest in 2..fixes.size { 1m <= fixes[0].time - fixes[oldest].time <= 3h }

  var motion = Motion.too_sparse
  for count in 3..=fixes.size {
    span = fixes[0].time - fixes[count - 1].time
    if not shortest_span <= span <= memory { continue }

    // A long walk's bends could hide a halt at its end, so a drift has to keep within the margins.
    fitted = fit(fixes[..count], if motion is :resting { 0.0 } else { meander })
    if fitted is :erratic and motion is :resting { break }  // It moved earlier, and has stopped.
    motion = fitted
    if motion is not :resting { break }
  }

  motion
}

// Looks past the recent fixes for a straight, steady walk, as short a way back as shows one.
fn slow_walk(fixes: [Position]) -> Course? {
  require fixes.size <= capacity

  // The newest fix may be too vague to measure from.
  end = try fixes.first_items(recent).min_by(fix => fix.margin)
  now = fixes[0].time
  for oldest in recent..fixes.size {
    start = fixes[oldest]
    if now - fixes[oldest - 1].time >= slow_walk_span or now - start.time > memory { break }
    if not is_far_enough(start, end) { continue }

    :moving(course) = fit_along(fixes[..oldest + 1], start, end) else continue
    if not has_halted(fixes, end, course.velocity.length()) { return course }
  }

  none
}

fn is_far_enough(start: Position, end: Position) -> Bool {
  spans = max(seconds_from(start, end) / slow_walk_span.float_seconds(), 1.0)
  chord(start.point, end.point) > spans * slow_walk_margins * mean_margin(start, end)
}

// Fits the fixes that keep to a steady walk from `start` to `end`. Among so many a few may be wild,
// but if over a fifth are off it, the animal has changed its pace or turned.
fn fit_along(fixes: [Position], start: Position, end: Position) -> Motion {
  require 1 <= fixes.size <= capacity

  var steady = [fixes[0]; capacity], count = 1
  for fix in fixes[1..] {
    due = start.point.mix(end.point, seconds_from(start, fix) / seconds_from(start, end))
    if chord(due, fix.point) > fix.margin { continue }
    steady[count] = fix
    count += 1
  }

  if fixes.size - count > fixes.size / 5 { :erratic } else { fit(steady[..count], meander) }
}

// The newest fixes are all at one spot, though this speed would have taken the animal beyond their
// margins.
fn has_halted(fixes: [Position], end: Position, speed: F64) -> Bool {
  for fix in fixes {
    if chord(fix.point, end.point) > mean_margin(fix, end) { break }
    if speed * seconds_from(fix, end) > fix.margin + end.margin { return true }
  }

  false
}

fn mean_margin(a: Position, b: Position) -> F64 { (a.margin + b.margin) / 2.0 }

// Returns the meters in a straight line. Over a walk that's as good as the distance, and quicker.
fn chord(a: Point, b: Point) -> F64 { earth_radius * (a - b).length() }

// Fits a steady velocity by least squares, trusting each fix by its margin. A fix may be off the
// line by that, and by `bend` times the way walked.
fn fit(fixes: [Position], bend: F64) -> Motion {
  require fixes.size >= 1

  claim result is not :too_sparse

  newest = fixes[0]
  var total_weight = 0.0, mean_time = 0.0, mean_place = Vec3<F64>.zero()
  for fix in fixes {
    total_weight += weight(fix)
    mean_time += weight(fix) * seconds_from(newest, fix)
    mean_place += meters_from(newest, fix).scale(weight(fix))
  }

  mean_time /= total_weight
  mean_place = mean_place.scale(1.0 / total_weight)

  var spread = 0.0, trend = Vec3<F64>.zero()
  for fix in fixes {
    time = seconds_from(newest, fix) - mean_time
    spread += weight(fix) * time * time
    trend += (meters_from(newest, fix) - mean_place).scale(weight(fix) * time)
  }

  velocity = trend.scale(1.0 / spread)
  slack = bend * velocity.length() * seconds_from(fixes[fixes.size - 1], newest)
  for fix in fixes {
    on_line = mean_place + velocity.scale(seconds_from(newest, fix) - mean_time)
    if (meters_from(newest, fix) - on_line).length() > fix.margin + slack { return :erratic }
  }

  // The fixes' errors alone could make a speed of up to 1 / sqrt(spread).
  if not velocity.length_squared() * spread > 1.0 { return :resting }

  start = best_start(fixes, mean_place - velocity.scale(mean_time))
  :moving(Course { start, velocity: velocity - start.scale(velocity.dot(start)) })
}

// A vague fix says less about where the animal is than the line does, and a sharp one says more. So
// the newest is moved toward the line, but only by as much as its margin exceeds the sharpest one.
fn best_start(fixes: [Position], to_line: Vec3<F64>) -> Point {
  require fixes.size >= 1

  newest = fixes[0]
  var leeway = 0.0
  for fix in fixes { leeway = max(leeway, newest.margin - fix.margin) }
  angle = min(to_line.length(), leeway) / earth_radius
  newest.point.scale(angle.cos()) + to_line.normalize_or_zero().scale(angle.sin())
}

fn weight(fix: Position) -> F64 { 1.0 / (fix.margin * fix.margin) }

fn seconds_from(origin: Position, fix: Position) -> F64 { (fix.time - origin.time).float_seconds() }

// Returns where the fix lies on a flat map around the origin, true in distance and direction.
fn meters_from(origin: Position, fix: Position) -> Vec3<F64> {
  level = origin.point.cross(fix.point - origin.point).cross(origin.point)
  level.normalize_or_zero().scale(sphere.distance(origin.point, fix.point))
}
