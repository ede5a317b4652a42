// Judges the corners that were given for a zone, and traces its boundary from them.
//
// A *joint* is a corner that the outline comes to more than once, as where a seam sets off and
// comes back. It's also a *fork* only if the boundary still touches itself there without the seams.

import ./area { hemisphere, square_meter }
import ./sphere { Arc, Point }

// A corner of a zone, in degrees north and east.
pub data Corner { latitude: F64, longitude: F64 }

// What is wrong with a zone's corners.
pub type Flaw =
  | off_globe         // A latitude or a longitude is out of range, or isn't a number.
  | too_few_corners   // There aren't three different corners.
  | opposite_corners  // An edge joins opposite points of the globe, so it could run any way.
  | crosses_itself    // Two edges cross, which usually means that corners are out of order.
  | no_inside         // The edges enclose under a square meter, or cut the globe in half.
  // The outline goes twice round some ground, or twice the same way along an edge. A hole has to
  // run the other way round from its zone.
  | overlaps_itself

// The edges of the boundary, without seams, and its forks.
pub data Traced { edges: List<Arc>, forks: List<Point> }

pub fn trace(corners: [Corner]) -> Traced fails Flaw {
  claim if succeeds { is_uncrossed(corners) }

  if not corners.all(corner => sphere.is_on_globe(corner.latitude, corner.longitude)) {
    fail :off_globe
  }

  ring = ring_of(corners)
  if ring.size < 3 { fail :too_few_corners }

  for index, edge in ring {
    if ring[..index].any(earlier => edge.crosses(earlier)) { fail :crosses_itself }
  }

  pieces = cut_at_corners(ring)
  edges = without_seams(pieces)

  // A ring that crosses none of its edges may still cross itself at a joint. The ground beside it
  // changes only there, so just the edges that leave a joint are tried.
  joint_edges = edges.filter(edge => count_leaving(pieces, edge.from) > 1)
  if not joint_edges.all(edge => parts_inside_from_outside(edge, edges)) { fail :overlaps_itself }
  if not has_inside(edges, joint_edges) { fail :no_inside }
  Traced { edges, forks: forks_among(joint_edges) }
}

// Every edge is tried against every one before it.
pub spec fn is_uncrossed(corners: [Corner]) -> Bool {
  ring = ring_of(corners) catch _ { return false }
  every later, edge in ring {
    every earlier in 0..later { not edge.crosses(ring[earlier]) }
  }
}

fn ring_of(corners: [Corner]) -> List<Arc> fails Flaw {
  join(corners.map(corner => sphere.point_at(corner.latitude, corner.longitude)))
}

// Maps often repeat a corner, most of all the first one at the end, so repeats are passed over.
fn join(points: [Point]) -> List<Arc> fails Flaw {
  var edges = List<Arc>()
  var from = points.last() else return edges
  edges.reserve(points.size)
  for to in points {
    if Arc.between(from, to) is some(edge) {
      edges.push(edge)
      from = to
    } else if from.dot(to) < 0.0 {
      fail :opposite_corners
    }
  }

  edges
}

// Cuts each edge wherever it runs through a corner, so that edges meet only at their ends.
fn cut_at_corners(ring: [Arc]) -> List<Arc> fails Flaw {
  corners = ring.map(edge => edge.from)
  var points = List<Point>()
  for edge in ring {
    passed = corners.filter(corner => edge.passes(corner))
    points.push(edge.from)
    points.append(passed.sorted_by(corner => sphere.distance(edge.from, corner)))
  }

  join(points)
}

// A seam is a stretch that the ring runs along and back, as maps do to reach a pole or a hole. It
// has the same ground on both sides, so it's no boundary.
fn without_seams(ring: [Arc]) -> List<Arc> {
  var edges = List<Arc>()
  edges.reserve(ring.size)
  for edge in ring {
    if edges.find_where(earlier => edge.retraces(earlier)) is some(index) {
      _ = edges.remove(index)
    } else {
      edges.push(edge)
    }
  }

  edges
}

fn count_leaving(edges: [Arc], corner: Point) -> Int {
  edges.count(edge => sphere.is_same_spot(edge.from, corner))
}

// Returns each corner that more than one of these edges leaves, once.
fn forks_among(edges: [Arc]) -> List<Point> {
  var forks = List<Point>()
  for index, edge in edges {
    if count_leaving(edges[..index], edge.from) == 1 { forks.push(edge.from) }
  }

  forks
}

fn parts_inside_from_outside(edge: Arc, edges: [Arc]) -> Bool {
  edges.count(other => other.repeats(edge)) == 1
    and area.sum_at_middle(edge, edges).abs() < 2.0 * hemisphere
}

// The inside is the smaller side, so an outline that halves the globe has none. Nor has one that's
// within a square kilometer of that, lest rounding choose the side. Moving the whole equator by a
// millimeter shifts a twenty-fifth of that much.
const largest_inside = hemisphere - 1e6 * square_meter
const smallest_inside = square_meter

fn has_inside(edges: [Arc], joint_edges: [Arc]) -> Bool {
  first = edges.first() else return false

  // The sum is unreliable at a corner. Nobody puts one opposite this odd spot on the first edge.
  spot = first.from.mix(first.to, 0.381966).normalize_or_zero()
  net = area.net(edges, -spot)

  // The total is never less than that, and is slow to work out if there are many joints.
  is_big_enough = net > smallest_inside or area.total(edges, joint_edges, -spot) > smallest_inside
  is_big_enough and net < largest_inside
}
