import math { tau }
import ./places { Place }

const meters_per_degree = 111_195.08

fn drawn(degrees: [(F64, F64)]) -> Boundary {
  Boundary.new(degrees.map(((latitude, longitude)) => Corner { latitude, longitude }))
}

fn Boundary.holds(self, latitude: F64, longitude: F64) -> Bool {
  @depth(sphere.point_at(latitude, longitude)) > 0.0
}

test "a zone across the date line holds the date line, and not the rest of the world" {
  east = each(-179.0, 181.0)
  zone = drawn([(70.0, 179.0), (70.0, east), (72.0, east), (72.0, 179.0)])
  expect zone.holds(71.0, 180.0) and zone.holds(71.0, -180.0) and zone.holds(71.0, -179.5)
  expect not zone.holds(71.0, 0.0) and not zone.holds(71.0, -178.0) and not zone.holds(-71.0, 0.0)
}

test "a zone around the pole holds it" {
  zone = drawn([(80.0, 0.0), (80.0, 120.0), (80.0, -120.0)])
  expect zone.holds(90.0, 0.0) and zone.holds(86.0, 180.0) and zone.holds(81.0, 0.0)
  expect not zone.holds(-90.0, 0.0)

  // An edge is a great circle, so between corners it bows toward the pole.
  expect not zone.holds(84.0, 180.0)
}

test "a seam to the pole is no boundary, to be near or to reach" {
  rim = [(80.0, -180.0), (80.0, -90.0), (80.0, 0.0), (80.0, 90.0), (80.0, 180.0)]
  zone = drawn(rim + [(85.0, 180.0), (90.0, 180.0), (90.0, -180.0)])
  start = sphere.point_at(each(90.0, 88.0, 85.0), each(180.0, -180.0, 179.0))
  heading = start.cross(sphere.point_at(88.0, -170.0)).cross(start).normalize_or_zero()
  expect zone.depth(start).is_near(drawn(rim).depth(start), 0.002)
  expect zone.distance_ahead(start, heading) is some(meters)
    and drawn(rim).distance_ahead(start, heading) is some(expected)
    and meters.is_near(expected, 0.002)
}

test "a seam may lead to a hole, which is outside the zone" {
  place = each(Place.all)
  outer = [(0.0, 0.0), (900.0, 0.0), (900.0, 900.0), (0.0, 900.0), (0.0, 0.0)]
  hole = [(300.0, 300.0), (300.0, 600.0), (600.0, 600.0), (600.0, 300.0), (300.0, 300.0)]
  zone = Boundary.new(place.ring(outer[..] + hole))
  expect zone.depth(place.point(100.0, 100.0)).is_near(100.0, 0.002)
  expect zone.depth(place.point(450.0, 400.0)).is_near(-100.0, 0.002)
}

test "a corner may be the pole itself" {
  zone = drawn([(90.0, 0.0), (90.0, 90.0), (0.0, 90.0), (0.0, 0.0)])
  expect zone.depth(sphere.point_at(1.0, 45.0)).is_near(meters_per_degree, 0.01)
  expect zone.depth(sphere.point_at(89.0, -135.0)).is_near(-meters_per_degree, 0.01)
}

test "the points opposite a zone's corners and middle are outside it" {
  zone = drawn([(10.0, 10.0), (10.0, 20.0), (20.0, 15.0)])
  expect not zone.holds(-10.0, -170.0) and not zone.holds(-20.0, -165.0)
  expect not zone.holds(-13.0, -165.0)
}

test "a zone may reach more than halfway round the globe" {
  south = [(-1.0, -140.0), (-1.0, -50.0), (-1.0, 50.0), (-1.0, 140.0)]
  zone = drawn(south + south.reversed().map(((_, longitude)) => (1.0, longitude)))
  expect zone.holds(0.0, -90.0) and zone.holds(0.0, 90.0) and zone.holds(0.0, 0.0)
  expect not zone.holds(0.0, 180.0) and not zone.holds(90.0, 0.0)
}

test "a zone may be a pen of a few square meters, anywhere, but not a speck" {
  place = each(Place.all)
  pen = Boundary.new(place.ring([(0.0, 0.0), (2.0, 0.0), (2.0, 2.0), (0.1, 2.0), (0.0, 1.9)]))
  expect pen.depth(place.point(1.0, 0.5)).is_near(0.5, 0.001)
  expect pen.depth(place.point(0.0, 2.0)).is_near(-0.071, 0.001)
  expect Boundary.new(place.square(0.4)) fails :no_inside
}

test "a zone may be almost half of the globe, either way round" {
  ring = [(1.0, 0.0), (1.0, 90.0), (1.0, 180.0), (1.0, -90.0)]
  zone = drawn(each(copy ring[..], ring.reversed()))
  expect zone.holds(90.0, 0.0) and zone.holds(1.1, 90.0)
  expect not zone.holds(-90.0, 0.0) and not zone.holds(0.9, 90.0)
}

test "repeated corners and straight runs of corners are accepted" {
  place = each(Place.all)
  zone = Boundary.new(place.ring([
    (0.0, 0.0),
    (0.0, 0.0),
    (100.0, 0.0),
    (200.0, 0.0),
    (300.0, 0.0),
    (400.0, 0.0),
    (400.0, 400.0),
    (0.0, 0.0),
  ]))
  expect zone.depth(place.point(200.0, 30.0)).is_near(30.0, 0.001)
}

test "corners that make no zone are refused" {
  for bad in [(90.1, 0.0), (0.0, -180.1), (0.0, 360.1), (F64.nan(), 0.0), (0.0, F64.infinity())] {
    expect drawn([(1.0, 1.0), (2.0, 1.0), bad]) fails :off_globe
  }

  expect drawn([]) fails :too_few_corners
  expect drawn([(1.0, 1.0), (2.0, 1.0), (1.0, 1.0)]) fails :too_few_corners
  expect drawn([(0.0, 0.0), (0.0, 180.0), (45.0, 90.0)]) fails :opposite_corners
  expect drawn([(0.0, 0.0), (1.0, 1.0), (0.0, 1.0), (1.0, 0.0)]) fails :crosses_itself
  expect drawn([(69.0, 23.0), (69.1, 23.0), (69.2, 23.0)]) fails :no_inside
  expect drawn([(0.0, 0.0), (0.0, 90.0), (0.0, 180.0), (0.0, -90.0)]) fails :no_inside
}

// The model: the textbook ray count and segment distance, on a flat map.
fn flat_depth(outline: [(F64, F64)], x: F64, y: F64) -> F64 {
  var is_inside = false, meters = F64.infinity()
  for index, (ax, ay) in outline {
    (bx, by) = outline[(index + 1) % outline.size]
    (dx, dy) = (bx - ax, by - ay)
    if (ay > y) != (by > y) and x < ax + dx * (y - ay) / dy { is_inside = not is_inside }
    share = (((x - ax) * dx + (y - ay) * dy) / (dx * dx + dy * dy)).clamp(0.0, 1.0)
    meters = min(meters, (x - ax - share * dx).hypot(y - ay - share * dy))
  }

  if is_inside { meters } else { -meters }
}

// A jagged ring around the middle of the map, with a corner for each spoke.
fn star(spokes: [u8; 12]) -> List<(F64, F64)> {
  List.filled_by(12, index => {
    angle = F64(index) * tau / 12.0
    meters = 50.0 + 8.0 * F64(spokes[index])
    (meters * angle.cos(), meters * angle.sin())
  })
}

test "depth agrees with a flat map, anywhere and either way round" (
  place: Place,
  spokes: [u8; 12],
  is_clockwise: Bool,
  spots: List<(i8, i8)>,
) {
  outline = if is_clockwise { star(spokes).reversed() } else { star(spokes) }
  zone = Boundary.new(place.ring(outline))
  for (x, y) in outline + spots.map(((x, y)) => (20.0 * F64(x), 20.0 * F64(y))) {
    expect zone.depth(place.point(x, y)).is_near(flat_depth(outline, x, y), 0.005)
  }
}

test "a walk stays on its side until the distance ahead, and is then on the boundary" (
  place: Place,
  spokes: [u8; 12],
  bearing: u8,
) {
  outline = star(spokes)
  angle = F64(bearing) + 0.5
  start = place.point(0.0, 0.0)
  stride = place.point(angle.cos(), angle.sin()) - start
  heading = start.cross(stride).cross(start).normalize_or_zero()
  meters = Boundary.new(place.ring(outline)).distance_ahead(start, heading) else panic("no way out")
  expect flat_depth(outline, meters * angle.cos(), meters * angle.sin()).abs() < 0.005
  for step in 0..100 {
    walked = meters * F64(step) / 100.0
    expect flat_depth(outline, walked * angle.cos(), walked * angle.sin()) > 0.0
  }
}

// The outline may come back to that corner up to 0.9 mm off, which is still the same spot.
test "a walk at a corner meets the boundary there, whatever seam or repeat is drawn at it" (
  place: Place,
  spokes: [u8; 12],
  gap: (i8, i8),
  is_from_outside: Bool,
) {
  plain = star(spokes)
  corner = plain[0]
  again = (corner.0 + 5e-6 * F64(gap.0), 5e-6 * F64(gap.1))
  target = place.point((corner.0 + again.0) / 2.0, again.1 / 2.0)
  start = place.point(if is_from_outside { 3000.0 } else { 0.0 }, 0.0)
  heading = start.cross(target - start).cross(start).normalize_or_zero()
  seamed = [corner, (20.0, 0.0), again][..] + plain[1..]
  for outline in [plain, seamed, seamed.reversed(), plain[1..] + [corner, again]] {
    expect Boundary.new(place.ring(outline)).distance_ahead(start, heading) is some(meters)
      and meters.is_near(sphere.distance(start, target), 0.1)
  }
}

// Twice the area of the triangle, positive if it turns left. It's exact for whole meters.
fn turn(a: (F64, F64), b: (F64, F64), c: (F64, F64)) -> F64 {
  (b.0 - a.0) * (c.1 - a.1) - (b.1 - a.1) * (c.0 - a.0)
}

// The model: two edges cross if each has the other's ends on opposite sides of it.
fn flat_crosses_itself(outline: [(F64, F64)]) -> Bool {
  edges = List.filled_by(outline.size, i => (outline[i], outline[(i + 1) % outline.size]))
  edges.any(((a, b)) => {
    edges.any(
      ((c, d)) => turn(a, b, c) * turn(a, b, d) < 0.0 and turn(c, d, a) * turn(c, d, b) < 0.0
    )
  })
}

fn flaw_of(corners: [Corner]) -> Flaw? {
  _ = Boundary.new(corners) catch flaw { return flaw }
  none
}

// On so coarse a grid, many edges touch or overlap without crossing.
test "a zone is refused as crossing itself just if it does on a flat map" (
  place: Place,
  spots: List<(u8, u8)>,
) {
  outline = spots.first_items(9).map(((x, y)) => (100.0 * F64(x % 5), 100.0 * F64(y % 5)))
  expect (flaw_of(place.ring(outline)) == :crosses_itself) == flat_crosses_itself(outline)
}

// How many times the outline goes round the spot, anticlockwise.
fn flat_winding(outline: [(F64, F64)], spot: (F64, F64)) -> Int {
  var turns = 0
  for index, a in outline {
    b = outline[(index + 1) % outline.size]
    if a.1 <= spot.1 < b.1 and turn(a, b, spot) > 0.0 { turns += 1 }
    if b.1 <= spot.1 < a.1 and turn(a, b, spot) < 0.0 { turns -= 1 }
  }

  turns
}

// A walk along the sides of a small grid's squares. It meets itself often, and only at corners.
fn grid_walk(stops: [(u8, u8)]) -> List<(F64, F64)> {
  var outline = List<(F64, F64)>()
  for index, (x, y) in stops {
    (next_x, _) = stops[(index + 1) % stops.size]
    (east, north, next_east) = (Int(x % 4), Int(y % 4), Int(next_x % 4))
    for step in 0..=(next_east - east).abs() {
      outline.push((100.0 * F64(east + step * (next_east - east).sign()), 100.0 * F64(north)))
    }
  }

  outline
}

test "an accepted zone holds the ground that it goes round once, and has no edge within that" (
  place: Place,
  stops: List<(u8, u8)>,
) {
  outline = grid_walk(stops.first_items(6))
  middles = List.filled_by(9, i => (50.0 + 100.0 * F64(i % 3), 50.0 + 100.0 * F64(i / 3)))
  zone = Boundary.new(place.ring(outline)) catch flaw {
    // An outline that goes round all of its ground once, the same way, has just one meaning.
    windings = Set.of(middles.map(spot => flat_winding(outline, spot)) + [0])
    expect flaw is :too_few_corners
      or not (windings == Set.of([0, 1]) or windings == Set.of([0, -1]))
    return
  }

  for (x, y) in middles {
    expect flat_winding(outline, (x, y)).abs()
      == if zone.depth(place.point(x, y)) > 0.0 { 1 } else { 0 }
    for (east, north) in [(50.0, 0.0), (0.0, 50.0)] {
      is_boundary = zone.depth(place.point(x + east, y + north)) == 0.0
      beyond = flat_winding(outline, (x + 2.0 * east, y + 2.0 * north))
      expect is_boundary == (flat_winding(outline, (x, y)).abs() != beyond.abs())
    }
  }
}

// The pastures are squares along one seam. With so few sizes, they often balance each other.
test "pastures are accepted just if they make a square meter in all, whichever way each runs" (
  place: Place,
  pastures: [(u8, Bool); 4],
  count: u8,
  first_corner: u8,
) {
  var outline = List<(F64, F64)>(), sides = List<F64>(), area = 0.0
  for index, (size, is_clockwise) in pastures.first_items(1 + count % 4) {
    (west, side) = (300.0 * F64(index), [0.3, 0.8, 100.0, 200.0][size % 4])
    ring = [(west, 0.0), (west + side, 0.0), (west + side, side), (west, side), (west, 0.0)]
    outline.extend(if is_clockwise { ring.reversed() } else { copy ring[..] })
    sides.push(side)
    area += side * side
  }

  first = Int(first_corner) % outline.size
  corners = place.ring(outline[first..] + outline[..first])
  expect flaw_of(corners) == if area < 1.0 { Flaw.no_inside } else { none }
  if area < 1.0 { return }

  zone = Boundary.new(corners)
  for index, side in sides {
    middle = 300.0 * F64(index) + side / 2.0
    expect zone.depth(place.point(middle, side / 2.0)).is_near(side / 2.0, 0.002)
    expect zone.depth(place.point(middle, -5.0)).is_near(-5.0, 0.002)
  }
}

test "two pastures of one size may meet at a corner, and run opposite ways" {
  bow = [(0.0, 0.0), (90.0, 90.0), (90.0, -90.0), (0.0, 0.0), (-90.0, 90.0), (-90.0, -90.0)]
  expect flaw_of(each(Place.all).ring(bow)) is none
}

test "a hole isn't counted as a second pasture" {
  outer = [(0.0, 0.0), (9.0, 0.0), (9.0, 9.0), (0.0, 9.0), (0.0, 0.0)]
  hole = [(0.02, 0.02), (0.02, 8.98), (8.98, 8.98), (8.98, 0.02), (0.02, 0.02)]
  expect flaw_of(each(Place.all).ring(outer[..] + hole)) == :no_inside
}

test "a second pasture may be on the far side of the globe, at any size and either way round" {
  reach = each(1.0, 2.0, 3.0)
  (west, east) = (180.0 - reach, 180.0 + reach)
  near = [(-2.0, 2.0), (2.0, 2.0), (2.0, -2.0), (-2.0, -2.0), (-2.0, 2.0), (0.0, 90.0)]
  far = [(-reach, west), (reach, west), (reach, east), (-reach, east), (-reach, west)]
  zone = drawn(near[..] + each(copy far[..], far.reversed()) + [(0.0, 90.0)])
  expect zone.holds(0.0, 0.0) and zone.holds(0.0, 180.0) and not zone.holds(0.0, 90.0)
}

test "a hole that is drawn the same way round as its zone is refused" {
  outer = [(0.0, 0.0), (900.0, 0.0), (900.0, 900.0), (0.0, 900.0), (0.0, 0.0)]
  hole = [(300.0, 300.0), (600.0, 300.0), (600.0, 600.0), (300.0, 600.0), (300.0, 300.0)]
  expect flaw_of(each(Place.all).ring(outer[..] + hole)) == :overlaps_itself
}

test "two edges that cross are found however far apart they are in the list" {
  west_loop = [(-100.0, -100.0), (-200.0, -150.0), (-300.0, 0.0), (-200.0, 150.0), (-100.0, 100.0)]
  figure_of_eight = west_loop + west_loop.map(((x, y)) => (-2.0 * x, 2.0 * y))
  first = each(0..figure_of_eight.size)
  outline = figure_of_eight[first..] + figure_of_eight[..first]
  expect flaw_of(each(Place.all).ring(outline)) == :crosses_itself
}

// A tour of a few squares on a grid. It starts as one square, and each step splices in the ring of
// a neighbor, so it runs there and back along the side that they share. It may close round a hole.
type Patchwork { cells: List<(Int, Int)>, tour: List<(Int, Int)> }

fn Patchwork.new(steps: [u8]) -> Patchwork {
  var cells: List<(Int, Int)> = [(0, 0)], tour = ring_of_cell(0, 0)
  for step in steps {
    at = Int(step) % tour.size
    ((ax, ay), (bx, by)) = (tour[at], tour[(at + 1) % tour.size])

    // This is the square on the right of that side.
    cell = (min(ax, bx) + min(by - ay, 0), min(ay, by) + min(ax - bx, 0))
    if cells.has(cell) { continue }

    ring = ring_of_cell(cell.0, cell.1)
    joint = ring.find((ax, ay)) else panic("the square is beside that side")
    cells.push(cell)
    tour = tour[..at] + ring[joint..] + ring[..joint] + tour[at..]
  }

  Patchwork { cells, tour }
}

fn ring_of_cell(x: Int, y: Int) -> List<(Int, Int)> {
  [(x, y), (x + 1, y), (x + 1, y + 1), (x, y + 1)]
}

// Returns the tour in meters. Without the corners that it goes straight through, the two sides of
// a seam have different corners.
fn Patchwork.outline(self, keeps_straight_corners: Bool) -> List<(F64, F64)> {
  all = @tour.map(((x, y)) => (100.0 * F64(x), 100.0 * F64(y)))
  var kept = List<(F64, F64)>()
  for index, (x, y) in all {
    ((ax, ay), (bx, by)) = (all[(index + all.size - 1) % all.size], all[(index + 1) % all.size])
    if keeps_straight_corners or (x - ax, y - ay) != (bx - x, by - y) { kept.push((x, y)) }
  }

  kept
}

// The model knows nothing of the tour. It's the distance to the closest square of the other kind.
fn Patchwork.depth(self, x: F64, y: F64) -> F64 {
  var to_inside = F64.infinity(), to_outside = F64.infinity()
  for column in -20..20 {
    for row in -20..20 {
      east = max((x - 100.0 * F64(column) - 50.0).abs() - 50.0, 0.0)
      north = max((y - 100.0 * F64(row) - 50.0).abs() - 50.0, 0.0)
      if @cells.has((column, row)) {
        to_inside = min(to_inside, east.hypot(north))
      } else {
        to_outside = min(to_outside, east.hypot(north))
      }
    }
  }

  to_outside - to_inside
}

test "depth depends on the ground that a zone covers, and not on how its outline tours it" (
  place: Place,
  steps: List<u8>,
  keeps_straight_corners: Bool,
  is_clockwise: Bool,
  spots: List<(i8, i8)>,
) {
  land = Patchwork(steps.first_items(16))
  outline = land.outline(keeps_straight_corners)
  zone = Boundary.new(place.ring(if is_clockwise { outline.reversed() } else { outline }))
  for (x, y) in outline + spots.first_items(8).map(((x, y)) => (F64(x) * 2.5, F64(y) * 2.5)) {
    expect zone.depth(place.point(x, y)).is_near(land.depth(x, y), 0.005)
  }
}

fn are_opposite(place: Place, outline: [(F64, F64)], from: (F64, F64), to: (F64, F64)) -> Bool {
  zone = Boundary.new(place.ring(outline))
  zone.are_opposite(place.point(from.0, from.1), place.point(to.0, to.1))
}

test "spots are opposite only if the way round is over twice the line plus 1 km" {
  (north, is_opposite) = each((620.0, false), (630.0, false), (630.001, true), (9000.0, true))
  corridor = [(0.0, -9000.0), (60.0, -9000.0), (60.0, north), (0.0, north)]
  expect are_opposite(each(Place.all), corridor, (-100.0, 0.0), (160.0, 0.0)) == is_opposite
}

test "a line that only touches corners or follows edges doesn't run through the zone" {
  place = each(Place.all)
  bay = [(100.0, 0.0), (100.0, -3000.0), (200.0, -3000.0), (200.0, 0.0)]
  horseshoe = [(0.0, -3100.0), (0.0, each(0.0, -50.0))][..] + bay + [(300.0, 0.0), (300.0, -3100.0)]
  expect not are_opposite(place, horseshoe, (-100.0, 0.0), (400.0, 0.0))
  expect not are_opposite(place, horseshoe, (-100.0, -1.0), (150.0, -1.0))
  expect are_opposite(place, horseshoe, (-100.0, -1000.0), (150.0, -1000.0))
}

test "a spot isn't opposite itself, or the far side of the globe" {
  zone = drawn([(10.0, 10.0), (10.0, 20.0), (20.0, 15.0)])
  spot = sphere.point_at(9.0, 15.0)
  expect not zone.are_opposite(spot, each(spot, -spot))
}

test "spots may be opposite across a belt that reaches more than halfway round the globe" {
  south = [(-1.0, -140.0), (-1.0, -50.0), (-1.0, 50.0), (-1.0, 140.0)]
  zone = drawn(south + south.reversed().map(((_, longitude)) => (1.0, longitude)))
  expect zone.are_opposite(sphere.point_at(-50.0, 0.0), sphere.point_at(50.0, 0.0))
  expect not zone.are_opposite(sphere.point_at(-50.0, 180.0), sphere.point_at(50.0, 180.0))
}
