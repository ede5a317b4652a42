// Adds up the area that a boundary's edges enclose. Areas are in steradians.

import math { tau }
import ./sphere { Arc, Point, earth_radius }

pub const square_meter = 1.0 / (earth_radius * earth_radius)
pub const hemisphere = tau

// The triangles from any one point to all the edges add up to the area on one side of the ring:
// the side that doesn't hold the point opposite. This returns the area of the side without `point`.
// Its sign tells which way round the ring runs, so pastures that run opposite ways cancel.
fn signed_area_away_from(edges: [Arc], point: Point) -> F64 {
  var area = 0.0
  for edge in edges { area += edge.area_opposite(point) }
  area
}

// The inside is the smaller side, so a point is there if the side without it is the larger.
pub fn holds(edges: [Arc], point: Point) -> Bool {
  signed_area_away_from(edges, point).abs() > hemisphere
}

// Without an edge's own triangle, the sum at its middle is halfway between the sums on its two
// sides. Those are a whole globe apart, and the outside's is less than a hemisphere. So the sign is
// that of the inside's, and tells which way round the ring runs there.
pub fn sum_at_middle(edge: Arc, edges: [Arc]) -> F64 {
  middle = edge.from.mix(edge.to, 0.5).normalize_or_zero()
  signed_area_away_from(edges.filter(other => not other.repeats(edge)), middle)
}

// Returns the area inside, but with pastures that run opposite ways canceling each other.
pub fn net(edges: [Arc], point: Point) -> F64 { smaller_side(signed_area_away_from(edges, point)) }

// Each pasture adds its area, whichever way round it runs. That can change only at a joint, which
// outline.stet defines. `joint_edges` are the edges that leave one.
pub fn total(edges: [Arc], joint_edges: [Arc], point: Point) -> F64 {
  var area = 0.0, way_round = 0.0
  for index, edge in edges {
    if index == 0 or joint_edges.has(edge) { way_round = sum_at_middle(edge, edges).sign() }
    area += way_round * edge.area_opposite(point)
  }

  smaller_side(area)
}

// A sum of triangles may be off by a whole globe, depending on where they're drawn from.
fn smaller_side(area: F64) -> F64 { min(area.abs(), (2.0 * hemisphere - area.abs()).abs()) }
