// Works out how the animal is moving, by fitting a line to its fixes. They're given newest first.

import vectors { Vec3 }
import ./gate { Position }
import ./sphere { Point, earth_radius }

// The motion is judged first by this many *recent* fixes.
pub const recent = 8

// A course takes three fixes that are no older than this, and that span at least a minute.
pub const memory = 3h
pub const shortest_span = 1m

// No reindeer walks a straight line. A fix may be off the line by this share of the way walked.
pub const meander = 0.2

// Where the animal was at the newest fix, and its velocity in meters a second, level with the
// ground there.
pub data Course { start: Point, velocity: Vec3<F64> }

pub type Motion = too_sparse | erratic | resting | moving(Course)

// Fits a line to as few fixes as show movement, so that a turn is noticed soon. A slow drift takes
// more of them to stand out from their errors.
pub fn motion_of_fewest_fixes(fixes: [Position]) -> Motion {
  claim (result is not :too_sparse)
    == any oldest in 2..fixes.size { 1m <= fixes[0].time - fixes[oldest].time <= 3h }

  var motion = Motion.too_sparse
  for count in 3..=fixes.size {
    span = fixes[0].time - fixes[count - 1].time
    if not shortest_span <= span <= memory { continue }

    // A long walk's bends could hide a halt at its end, so a drift has to keep within the margins.
    fitted = fit_line(fixes[..count], if motion is :resting { 0.0 } else { meander })
    if fitted is :erratic and motion is :resting { break }  // It moved earlier, and has stopped.
    motion = fitted
    if motion is not :resting { break }
  }

  motion
}

// Fits a steady velocity by least squares, trusting each fix by its margin. A fix may be off the
// line by that, and by `bend` times the way walked.
pub fn fit_line(fixes: [Position], bend: F64) -> Motion {
  require fixes.size >= 1

  claim result is not :too_sparse

  newest = fixes[0]
  var total_weight = 0.0, mean_time = 0.0, mean_place = Vec3<F64>.zero()
  for fix in fixes {
    total_weight += weight(fix)
    mean_time += weight(fix) * seconds_from(newest, fix)
    mean_place += meters_from(newest, fix).scale(weight(fix))
  }

  mean_time /= total_weight
  mean_place = mean_place.scale(1.0 / total_weight)

  var spread = 0.0, trend = Vec3<F64>.zero()
  for fix in fixes {
    time = seconds_from(newest, fix) - mean_time
    spread += weight(fix) * time * time
    trend += (meters_from(newest, fix) - mean_place).scale(weight(fix) * time)
  }

  velocity = trend.scale(1.0 / spread)
  slack = bend * velocity.length() * seconds_from(fixes[fixes.size - 1], newest)
  for fix in fixes {
    on_line = mean_place + velocity.scale(seconds_from(newest, fix) - mean_time)
    if (meters_from(newest, fix) - on_line).length() > fix.margin + slack { return :erratic }
  }

  // The fixes' errors alone could make a speed of up to 1 / sqrt(spread).
  if not velocity.length_squared() * spread > 1.0 { return :resting }

  start = best_start(fixes, mean_place - velocity.scale(mean_time))
  :moving(Course { start, velocity: velocity - start.scale(velocity.dot(start)) })
}

// A vague fix says less about where the animal is than the line does, and a sharp one says more. So
// the newest is moved toward the line, but only by as much as its margin exceeds the sharpest one.
fn best_start(fixes: [Position], to_line: Vec3<F64>) -> Point {
  require fixes.size >= 1

  newest = fixes[0]
  var leeway = 0.0
  for fix in fixes { leeway = max(leeway, newest.margin - fix.margin) }
  angle = min(to_line.length(), leeway) / earth_radius
  newest.point.scale(angle.cos()) + to_line.normalize_or_zero().scale(angle.sin())
}

fn weight(fix: Position) -> F64 { 1.0 / (fix.margin * fix.margin) }

pub fn seconds_from(origin: Position, fix: Position) -> F64 {
  (fix.time - origin.time).float_seconds()
}

// Returns where the fix lies on a flat map around the origin, true in distance and direction.
fn meters_from(origin: Position, fix: Position) -> Vec3<F64> {
  level = origin.point.cross(fix.point - origin.point).cross(origin.point)
  level.normalize_or_zero().scale(sphere.distance(origin.point, fix.point))
}
