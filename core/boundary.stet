// The boundary of one zone: arcs that form one ring or more, whose inside is the smaller part of
// the globe. This answers questions about a finished boundary, and outline.stet makes one.

import vectors { Vec3 }
import ./area
import ./outline { Corner, Flaw, Traced }
import ./perimeter { Perimeter, Spot }
import ./sphere { Arc, Point }

pub type Boundary { edges: List<Arc>, perimeter: Perimeter }
  claim @perimeter.edge_count() == @edges.size

// Joins the corners in order, and the last to the first. They may run either way round.
pub fn Boundary.new(corners: [Corner]) -> Boundary fails Flaw {
  claim if succeeds { outline.is_uncrossed(corners) }

  Traced { edges, forks } = outline.trace(corners)
  Boundary { edges, perimeter: Perimeter(edges, forks) }
}

// Returns the meters from the point to the boundary, positive inside and negative outside.
//
// It's in whole millimeters. Two zones that share an edge work out depths that differ by
// nanometers, which would put a fix on that edge inside one of them and outside the other.
pub fn Boundary.depth(self, point: Point) -> F64 {
  var closest = -point
  for edge in @edges {
    candidate = edge.closest_to(point)
    if (candidate - point).length_squared() < (closest - point).length_squared() {
      closest = candidate
    }
  }

  meters = to_the_millimeter(sphere.distance(point, closest))
  if area.holds(@edges, point) { meters } else { -meters }
}

fn to_the_millimeter(meters: F64) -> F64 { (1000.0 * meters).round() / 1000.0 }

// Returns the meters that a straight walk takes to meet the boundary, or none if it never does.
pub fn Boundary.distance_ahead(self, start: Point, heading: Vec3<F64>) -> F64? {
  var least: F64? = none
  for edge in @edges {
    meters = edge.distance_ahead(start, heading) else continue
    least = min(meters, least else meters)
  }

  least
}

// Tells whether two spots outside the zone are *opposite*: the line between them runs through it,
// and the way round is longer than twice that line plus 1 km.
pub fn Boundary.are_opposite(self, from: Point, to: Point) -> Bool {
  line = Arc.between(from, to) else return false
  way = @way_round(line) else return false
  to_the_millimeter(way - 2.0 * line.meters()) > 1000.0 and @is_run_through_by(line)
}

// Returns the meters along the line to the boundary, along that to where the line last leaves it,
// and along the line again. They're infinite if the boundary doesn't join those two points, and
// none if the line never meets it.
pub fn Boundary.way_round(self, line: Arc) -> F64? {
  first = try @first_meeting(line)
  last = try @first_meeting(line.reversed())
  first.meters + @perimeter.way_between(first.spot, last.spot) + last.meters
}

// A line may touch corners and follow edges without ever being inside. Between two meetings it's
// all on one side, so the middle tells.
fn Boundary.is_run_through_by(self, line: Arc) -> Bool {
  var last = @first_meeting(line) else return false
  while @first_meeting(line, beyond: last.meters) is some(next) {
    if @depth(last.point.mix(next.point, 0.5).normalize_or_zero()) > 0.0 { return true }
    last = next
  }

  false
}

// Where a line meets the boundary, which is `meters` from the line's start.
data Meeting { point: Point, meters: F64, spot: Spot }

fn Boundary.first_meeting(self, line: Arc, beyond: F64 = -1.0) -> Meeting? {
  claim if result is some(meeting) { meeting.spot.edge < @edges.size }

  var first: Meeting? = none
  for index, edge in @edges {
    point = line.first_meeting(edge) else continue
    meters = sphere.distance(line.from, point)
    if beyond < meters < (first?.meters else F64.infinity()) {
      spot = Spot { edge: index, meters: sphere.distance(edge.from, point) }
      first = Meeting { point, meters, spot }
    }
  }

  first
}
