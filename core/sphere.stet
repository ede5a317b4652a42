// Points and great-circle arcs on the globe. A point is a unit vector from the Earth's center, so
// nothing here has a special case for the date line or the poles.

import math { tau }
import vectors { Vec3, vec3 }

// The Earth's mean radius, in meters.
pub const earth_radius = 6_371_008.8

pub type Point = Vec3<F64>

// Longitudes may be written from -180 to 180, or from 0 to 360. NaN is refused.
pub fn is_on_globe(latitude: F64, longitude: F64) -> Bool {
  -90.0 <= latitude <= 90.0 and -180.0 <= longitude <= 360.0
}

// Takes degrees north and east.
pub fn point_at(latitude: F64, longitude: F64) -> Point {
  north = latitude.to_radians()
  east = longitude.to_radians()
  vec3(north.cos() * east.cos(), north.cos() * east.sin(), north.sin())
}

// Returns the meters between two points, along the ground.
pub fn distance(a: Point, b: Point) -> F64 { earth_radius * a.cross(b).length().atan2(a.dot(b)) }

// The shortest way between two points. `left` is the unit normal of its great circle.
pub type Arc { pub readonly from: Point, pub readonly to: Point, left: Vec3<F64> }

// About a millimeter on the ground, in radians. That's far above rounding, and below any survey.
const hair = 1.6e-10

pub fn is_same_spot(a: Point, b: Point) -> Bool { (a - b).length_squared() <= hair * hair }

// Returns none if the points are the same or opposite, since no one way is then the shortest.
pub fn Arc.between(from: Point, to: Point) -> Arc? {
  // Subtracting first keeps the normal accurate when the points are close together.
  normal = from.cross(to - from)
  if normal.length() < hair { return none }
  Arc { from, to, left: normal.scale(1.0 / normal.length()) }
}

pub fn Arc.meters(self) -> F64 { distance(@from, @to) }

pub fn Arc.reversed(self) -> Arc { Arc { from: @to, to: @from, left: -@left } }

// Returns the point of the arc that is closest to `point`.
pub fn Arc.closest_to(self, point: Point) -> Point {
  is_alongside = @from.cross(point).dot(@left) > 0.0 and point.cross(@to).dot(@left) > 0.0
  if is_alongside and (point - @left.scale(point.dot(@left))).normalize() is some(foot) {
    return foot
  }

  if (point - @from).length_squared() <= (point - @to).length_squared() { @from } else { @to }
}

// Tells whether the arc runs through the point, somewhere between its ends.
pub fn Arc.passes(self, point: Point) -> Bool {
  point.dot(@left).abs() <= hair
    and @from.cross(point).dot(@left) > hair
    and point.cross(@to).dot(@left) > hair
}

pub fn Arc.repeats(self, other: Arc) -> Bool {
  is_same_spot(@from, other.from) and is_same_spot(@to, other.to)
}

pub fn Arc.retraces(self, other: Arc) -> Bool {
  is_same_spot(@from, other.to) and is_same_spot(@to, other.from)
}

// Returns the meters that a walk from `start` takes to meet the arc, or none if it never does. The
// walk follows a great circle, and `heading` is a unit vector that is level at `start`.
pub fn Arc.distance_ahead(self, start: Point, heading: Vec3<F64>) -> F64? {
  leftward = start.cross(heading)
  from_offset = @from.dot(leftward)
  to_offset = @to.dot(leftward)
  if are_on_one_side(from_offset, to_offset) { return none }

  var meters = F64.infinity()
  if (from_offset > 0.0) != (to_offset > 0.0) {
    crossing = @from.scale(to_offset.abs()) + @to.scale(from_offset.abs())
    meters = way_to(crossing, start, heading)
  }

  // The next arc may begin a hair from where this one ends, and a walk mustn't slip between them.
  if from_offset.abs() <= hair { meters = min(meters, way_to(@from, start, heading)) }
  if to_offset.abs() <= hair { meters = min(meters, way_to(@to, start, heading)) }
  meters
}

// Takes two points' offsets from a great circle.
fn are_on_one_side(a: F64, b: F64) -> Bool { (a > hair and b > hair) or (a < -hair and b < -hair) }

// Returns the meters to a point on a walk's great circle, going forward only.
fn way_to(point: Vec3<F64>, start: Point, heading: Vec3<F64>) -> F64 {
  angle = point.dot(heading).atan2(point.dot(start))
  earth_radius * if angle < 0.0 { angle + tau } else { angle }
}

// Tells whether each arc passes right through the other. Arcs that only touch don't.
pub fn Arc.crosses(self, other: Arc) -> Bool {
  // Two great circles meet at two opposite points. The arcs are at the same one only if each sees
  // the other pass in the opposite direction.
  (@sees_pass_leftward(other.from, other.to) and other.sees_pass_leftward(@to, @from))
    or (@sees_pass_leftward(other.to, other.from) and other.sees_pass_leftward(@from, @to))
}

fn Arc.sees_pass_leftward(self, start: Point, end: Point) -> Bool {
  start.dot(@left) < -hair and end.dot(@left) > hair
}

// Returns the first point of this arc that the other one crosses or touches.
pub fn Arc.first_meeting(self, other: Arc) -> Point? {
  from_offset = other.from.dot(@left)
  to_offset = other.to.dot(@left)
  if are_on_one_side(from_offset, to_offset) { return none }

  if @crosses(other) {
    return (other.from.scale(to_offset.abs()) + other.to.scale(from_offset.abs())).normalize()
  }

  // Arcs that only touch do so at an end of one of them.
  var first: Point? = none
  for end in [@from, other.from, other.to, @to] {
    if first is some(met) and distance(@from, met) <= distance(@from, end) { continue }
    if @touches(end) and other.touches(end) { first = end }
  }

  first
}

fn Arc.touches(self, point: Point) -> Bool { is_same_spot(@closest_to(point), point) }

// Returns the signed area, in steradians, of the triangle that the arc makes with the point
// opposite `point`. It's Van Oosterom and Strackee's formula, written in differences so that it
// stays accurate when `point` is close to the arc.
pub fn Arc.area_opposite(self, point: Point) -> F64 {
  start = @from - point
  2.0 * point.dot(start.cross(@to - @from)).atan2(start.dot(@to - point))
}
