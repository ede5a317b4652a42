// Keeps the last few fixes, and works out from them how the animal is moving.

import vectors { Vec3 }
import ./gate { Position }
import ./sphere

const capacity = 8

// Fixes are thinned to this spacing, so that a burst of them can't push out all the older ones.
const spacing = 30s

// A course takes three fixes that are no older than this, and that span at least a minute.
const memory = 3h
const shortest_span = 1m

// No reindeer walks a straight line. A fix may be off the line by this share of the way walked.
const meander = 0.2

pub type Motion =
  | too_sparse
  | erratic
  | resting
  | moving(Vec3<F64>)  // The velocity in meters a second, level with the ground at the newest fix.

// The first `size` of `slots` are the fixes, newest first.
pub type Track { slots: [Position; capacity], size: Int } where 0 <= size <= capacity

pub fn Track.new() -> Track {
  claim result.fixes().is_empty()

  unused = Position { time: Moment.epoch(), point: Vec3.zero(), margin: 0.0 }
  Track { slots: [unused; capacity], size: 0 }
}

pub fn Track.fixes(self) -> [Position] { @slots[..@size] }

// There aren't three fixes from the last three hours that span a minute.
pub spec fn Track.is_sparse(self) -> Bool {
  not any oldest in 2..@size { 1m <= @slots[0].time - @slots[oldest].time <= 3h }
}

// Takes a fix that is later than all the others.
pub fn Track.add(edit self, position: Position) {
  claim 1 <= @size <= old @size + 1 and identical(@slots[0], position)
  claim every index in 1..@size {
    identical(@slots[index], (old @slots)[index]) and index < old @size
      or identical(@slots[index], (old @slots)[index - 1])
  }

  is_crowded = @size >= 2 and @slots[0].time - @slots[1].time < spacing
  if not is_crowded {
    for index in reverse 1..capacity { @slots[index] = @slots[index - 1] }
    @size = min(@size + 1, capacity)
  }

  @slots[0] = position
}

// Fits a line to as few fixes as show movement, so that a turn is noticed soon. A slow drift takes
// more of them to stand out from their errors.
pub fn Track.motion(self) -> Motion {
  claim (result is :too_sparse) == @is_sparse()

  var motion = Motion.too_sparse
  for count in 3..=@size {
    span = @slots[0].time - @slots[count - 1].time
    if not shortest_span <= span <= memory { continue }

    fitted = fit(@slots[..count])
    if fitted is :erratic and motion is :resting { break }  // It moved earlier, and has stopped.
    motion = fitted
    if motion is not :resting { break }
  }

  motion
}

// Fits a steady velocity by least squares, trusting each fix by its margin.
fn fit(fixes: [Position]) -> Motion {
  require fixes.size >= 1

  claim result is not :too_sparse

  newest = fixes[0]
  var total_weight = 0.0, mean_time = 0.0, mean_place = Vec3<F64>.zero()
  for fix in fixes {
    total_weight += weight(fix)
    mean_time += weight(fix) * seconds_from(newest, fix)
    mean_place += meters_from(newest, fix).scale(weight(fix))
  }

  mean_time /= total_weight
  mean_place = mean_place.scale(1.0 / total_weight)

  var spread = 0.0, trend = Vec3<F64>.zero()
  for fix in fixes {
    time = seconds_from(newest, fix) - mean_time
    spread += weight(fix) * time * time
    trend += (meters_from(newest, fix) - mean_place).scale(weight(fix) * time)
  }

  velocity = trend.scale(1.0 / spread)
  slack = meander * velocity.length() * seconds_from(fixes[fixes.size - 1], newest)
  for fix in fixes {
    on_line = mean_place + velocity.scale(seconds_from(newest, fix) - mean_time)
    if (meters_from(newest, fix) - on_line).length() > fix.margin + slack { return :erratic }
  }

  // The fixes' errors alone could make a speed of up to 1 / sqrt(spread).
  if velocity.length_squared() * spread > 1.0 { :moving(velocity) } else { :resting }
}

fn weight(fix: Position) -> F64 { 1.0 / (fix.margin * fix.margin) }

fn seconds_from(origin: Position, fix: Position) -> F64 { (fix.time - origin.time).float_seconds() }

// Returns where the fix lies on a flat map around the origin, true in distance and direction.
fn meters_from(origin: Position, fix: Position) -> Vec3<F64> {
  level = origin.point.cross(fix.point - origin.point).cross(origin.point)
  level.normalize_or_zero().scale(sphere.distance(origin.point, fix.point))
}
