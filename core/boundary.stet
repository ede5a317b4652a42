// The boundary of one zone: arcs that form one ring or more, whose inside is the smaller part of
// the globe.

import math { tau }
import vectors { Vec3 }
import ./perimeter { Perimeter, Spot }
import ./sphere { Arc, Point, earth_radius }

// A corner of a zone, in degrees north and east.
pub data Corner { latitude: F64, longitude: F64 }

// What is wrong with a zone's corners.
pub type Flaw =
  | off_globe         // A latitude or a longitude is out of range, or isn't a number.
  | too_few_corners   // There aren't three different corners.
  | opposite_corners  // An edge joins opposite points of the globe, so it could run any way.
  | crosses_itself    // Two edges cross, which usually means that corners are out of order.
  | no_inside         // The edges enclose nothing, or cut the globe exactly in half.
  // The outline goes twice round some ground, or twice the same way along an edge. A hole has to
  // run the other way round from its zone.
  | overlaps_itself

pub type Boundary { edges: List<Arc>, perimeter: Perimeter }
  claim @perimeter.edge_count() == @edges.size

// Joins the corners in order, and the last to the first. They may run either way round.
pub fn Boundary.new(corners: [Corner]) -> Boundary fails Flaw {
  // Every edge is tried against every one before it.
  claim if succeeds {
    every later, edge in ring_of(corners) {
      every earlier in 0..later { not edge.crosses(ring_of(corners)[earlier]) }
    }
  }

  if not corners.all(corner => sphere.is_on_globe(corner.latitude, corner.longitude)) {
    fail :off_globe
  }

  ring = ring_of(corners)
  if ring.size < 3 { fail :too_few_corners }

  for index, edge in ring {
    if ring[..index].any(earlier => edge.crosses(earlier)) { fail :crosses_itself }
  }

  pieces = cut_at_corners(ring)
  edges = without_seams(pieces)

  // A ring that crosses none of its edges may still cross itself where it comes back to a corner.
  // The ground beside it changes only at such corners, so just the edges that leave them are tried.
  joints = edges.filter(edge => count_leaving(pieces, edge.from) > 1)
  if not joints.all(edge => parts_inside_from_outside(edge, edges)) { fail :overlaps_itself }
  if not has_inside(edges, joints) { fail :no_inside }
  Boundary { edges, perimeter: Perimeter(edges, forks_among(joints)) }
}

fn ring_of(corners: [Corner]) -> List<Arc> fails Flaw {
  join(corners.map(corner => sphere.point_at(corner.latitude, corner.longitude)))
}

// Maps often repeat a corner, most of all the first one at the end, so repeats are passed over.
fn join(points: [Point]) -> List<Arc> fails Flaw {
  var edges = List<Arc>()
  var from = points.last() else return edges
  edges.reserve(points.size)
  for to in points {
    if Arc.between(from, to) is some(edge) {
      edges.push(edge)
      from = to
    } else if from.dot(to) < 0.0 {
      fail :opposite_corners
    }
  }

  edges
}

// Cuts each edge wherever it runs through a corner, so that edges meet only at their ends.
fn cut_at_corners(ring: [Arc]) -> List<Arc> fails Flaw {
  corners = ring.map(edge => edge.from)
  var points = List<Point>()
  for edge in ring {
    passed = corners.filter(corner => edge.passes(corner))
    points.push(edge.from)
    points.append(passed.sorted_by(corner => sphere.distance(edge.from, corner)))
  }

  join(points)
}

// A seam is a stretch that the ring runs along and back, as maps do to reach a pole or a hole. It
// has the same ground on both sides, so it's no boundary.
fn without_seams(ring: [Arc]) -> List<Arc> {
  var edges = List<Arc>()
  edges.reserve(ring.size)
  for edge in ring {
    if edges.find_where(earlier => edge.retraces(earlier)) is some(index) {
      _ = edges.remove(index)
    } else {
      edges.push(edge)
    }
  }

  edges
}

// The triangles from any one point to all the edges add up to the area on one side of the ring:
// the side that doesn't hold the point opposite. This returns the area of the side without `point`.
// Its sign tells which way round the ring runs, so pastures that run opposite ways cancel.
fn signed_area_away_from(edges: [Arc], point: Point) -> F64 {
  var area = 0.0
  for edge in edges { area += edge.area_opposite(point) }
  area
}

const square_meter = 1.0 / (earth_radius * earth_radius)
const hemisphere = tau

fn count_leaving(edges: [Arc], corner: Point) -> Int {
  edges.count(edge => sphere.is_same_spot(edge.from, corner))
}

// Returns each corner that more than one of these edges leaves, once.
fn forks_among(edges: [Arc]) -> List<Point> {
  var forks = List<Point>()
  for index, edge in edges {
    if count_leaving(edges[..index], edge.from) == 1 { forks.push(edge.from) }
  }

  forks
}

// Without an edge's own triangle, the sum at its middle is halfway between the sums on its two
// sides. Those are a whole globe apart, and the outside's is less than a hemisphere. So the sign is
// that of the inside's, and tells which way round the ring runs there.
fn sum_at_middle(edge: Arc, edges: [Arc]) -> F64 {
  middle = edge.from.mix(edge.to, 0.5).normalize_or_zero()
  signed_area_away_from(edges.filter(other => not other.repeats(edge)), middle)
}

fn parts_inside_from_outside(edge: Arc, edges: [Arc]) -> Bool {
  edges.count(other => other.repeats(edge)) == 1
    and sum_at_middle(edge, edges).abs() < 2.0 * hemisphere
}

fn has_inside(edges: [Arc], joints: [Arc]) -> Bool {
  first = edges.first() else return false

  // The sum is unreliable at a corner. Nobody puts one opposite this odd spot on the first edge.
  spot = first.from.mix(first.to, 0.381966).normalize_or_zero()
  net = smaller_side(signed_area_away_from(edges, -spot))

  // The total is never less than that, and is slow to work out if there are many joints.
  (net > square_meter or total_area(edges, joints, -spot) > square_meter)
    and net < hemisphere - 1e6 * square_meter
}

// Each pasture adds its area, whichever way round it runs. That can change only at a joint.
fn total_area(edges: [Arc], joints: [Arc], point: Point) -> F64 {
  var area = 0.0, way_round = 0.0
  for index, edge in edges {
    if index == 0 or joints.has(edge) { way_round = sum_at_middle(edge, edges).sign() }
    area += way_round * edge.area_opposite(point)
  }

  smaller_side(area)
}

// A sum of triangles may be off by a whole globe, depending on where they're drawn from.
fn smaller_side(area: F64) -> F64 { min(area.abs(), (2.0 * hemisphere - area.abs()).abs()) }

// Returns the meters from the point to the boundary, positive inside and negative outside.
//
// It's in whole millimeters. Two zones that share an edge work out depths that differ by
// nanometers, which would put a fix on that edge inside one of them and outside the other.
pub fn Boundary.depth(self, point: Point) -> F64 {
  var closest = -point
  for edge in @edges {
    candidate = edge.closest_to(point)
    if (candidate - point).length_squared() < (closest - point).length_squared() {
      closest = candidate
    }
  }

  meters = to_the_millimeter(sphere.distance(point, closest))
  if signed_area_away_from(@edges, point).abs() > hemisphere { meters } else { -meters }
}

fn to_the_millimeter(meters: F64) -> F64 { (1000.0 * meters).round() / 1000.0 }

// Returns the meters that a straight walk takes to meet the boundary, or none if it never does.
pub fn Boundary.distance_ahead(self, start: Point, heading: Vec3<F64>) -> F64? {
  var least: F64? = none
  for edge in @edges {
    meters = edge.distance_ahead(start, heading) else continue
    least = min(meters, least else meters)
  }

  least
}

// Tells whether two spots outside the zone are *opposite*: the line between them runs through it,
// and the way round is longer than twice that line plus 1 km.
pub fn Boundary.are_opposite(self, from: Point, to: Point) -> Bool {
  line = Arc.between(from, to) else return false
  way = @way_round(line) else return false
  to_the_millimeter(way - 2.0 * line.meters()) > 1000.0 and @is_run_through_by(line)
}

// Returns the meters along the line to the boundary, along that to where the line last leaves it,
// and along the line again. They're infinite if the boundary doesn't join those two points, and
// none if the line never meets it.
pub fn Boundary.way_round(self, line: Arc) -> F64? {
  first = try @first_meeting(line)
  last = try @first_meeting(line.reversed())
  first.meters + @perimeter.way_between(first.spot, last.spot) + last.meters
}

// A line may touch corners and follow edges without ever being inside. Between two meetings it's
// all on one side, so the middle tells.
fn Boundary.is_run_through_by(self, line: Arc) -> Bool {
  var last = @first_meeting(line) else return false
  while @first_meeting(line, beyond: last.meters) is some(next) {
    if @depth(last.point.mix(next.point, 0.5).normalize_or_zero()) > 0.0 { return true }
    last = next
  }

  false
}

// Where a line meets the boundary, which is `meters` from the line's start.
data Meeting { point: Point, meters: F64, spot: Spot }

fn Boundary.first_meeting(self, line: Arc, beyond: F64 = -1.0) -> Meeting? {
  claim if result is some(meeting) { meeting.spot.edge < @edges.size }

  var first: Meeting? = none
  for index, edge in @edges {
    point = line.first_meeting(edge) else continue
    meters = sphere.distance(line.from, point)
    if beyond < meters < (first?.meters else F64.infinity()) {
      spot = Spot { edge: index, meters: sphere.distance(edge.from, point) }
      first = Meeting { point, meters, spot }
    }
  }

  first
}
