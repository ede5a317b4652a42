// Compares `Boundary.are_opposite` with the rule in README.md, worked out on a flat grid. Any of
// its squares may be in the zone, so there are holes, separate pastures and corners that touch.
// Lines often run through corners, along edges and along seams, or end on the boundary.

import random
import ../core/boundary { Boundary }
import ../core/places { Place }
import ../core/sphere { Arc, Point }

const columns = 5
const side = 400.0

// Spots and lengths are in squares. `squares` says of each one whether it's in the zone.
data Land { squares: List<Bool> }

fn Land.has(self, x: Int, y: Int) -> Bool {
  0 <= x < columns and 0 <= y < columns and @squares[columns * y + x]
}

// A seam leads from the grid's corner to each square, and back.
fn Land.outline(self) -> List<(Int, Int)> {
  var outline = List<(Int, Int)>()
  for x in 0..columns {
    for y in 0..columns {
      if not @has(x, y) { continue }
      seam = List.filled_by(x, east => (east, 0)) + List.filled_by(y + 1, north => (x, north))
      outline.append(seam + [(x + 1, y), (x + 1, y + 1), (x, y + 1)] + seam.reversed())
    }
  }

  outline
}

// How many of the four squares around the spot are in the zone. They're one square, unless the spot
// is on the grid's lines.
fn Land.squares_around(self, spot: (F64, F64)) -> Int {
  [(-1e-6, -1e-6), (-1e-6, 1e-6), (1e-6, -1e-6), (1e-6, 1e-6)].count(((east, north)) => {
    @has(
      (spot.0 + east).floor().to_int_clamped(-9, 9),
      (spot.1 + north).floor().to_int_clamped(-9, 9),
    )
  })
}

fn Land.is_inside(self, spot: (F64, F64)) -> Bool { @squares_around(spot) == 4 }

fn Land.is_boundary(self, spot: (F64, F64)) -> Bool { 1 <= @squares_around(spot) <= 3 }

fn length(from: (F64, F64), to: (F64, F64)) -> F64 { (to.0 - from.0).hypot(to.1 - from.1) }

fn along(from: (F64, F64), to: (F64, F64), share: F64) -> (F64, F64) {
  (from.0 + share * (to.0 - from.0), from.1 + share * (to.1 - from.1))
}

// The line's ends, and the spots where it meets the grid's lines, in order.
fn stops(from: (F64, F64), to: (F64, F64)) -> List<(F64, F64)> {
  var shares: List<F64> = [0.0, 1.0]
  for line in 0..=columns {
    shares.push((F64(line) - from.0) / (to.0 - from.0))
    shares.push((F64(line) - from.1) / (to.1 - from.1))
  }

  shares
    .filter(share => 0.0 <= share <= 1.0)
    .sorted_by(share => share)
    .map(share => along(from, to, share))
}

// Both spots are on one side of one square, and that side is part of the boundary.
fn Land.is_step(self, from: (F64, F64), to: (F64, F64)) -> Bool {
  if length(from, to) < 1e-9 { return true }

  (x, y) = along(from, to, 0.5)
  middle = if is_whole(x) { (x, y.floor() + 0.5) } else { (x.floor() + 0.5, y) }
  (is_whole(x) or is_whole(y))
    and @is_boundary(middle)
    and [from, to].all(spot => length(spot, middle) < 0.5 + 1e-9)
}

fn is_whole(number: F64) -> Bool { number.is_near(number.round(), 1e-9) }

fn Land.way_along_boundary(self, from: (F64, F64), to: (F64, F64)) -> F64 {
  size = columns + 1
  spots = [from, to] + List.filled_by(size * size, i => (F64(i % size), F64(i / size)))
  var ways = List.filled(spots.size, F64.infinity()), pending: List<Int> = [0]
  ways[0] = 0.0
  while pending.pop() is some(at) {
    for next, spot in spots {
      way = ways[at] + length(spots[at], spot)
      if way < ways[next] and @is_step(spots[at], spot) {
        ways[next] = way
        pending.push(next)
      }
    }
  }

  ways[1]
}

// Returns the meters of the way round, or none if the line never meets the boundary.
fn Land.way_round(self, from: (F64, F64), to: (F64, F64)) -> F64? {
  meetings = stops(from, to).filter(spot => @is_boundary(spot))
  (first, last) = (try meetings.first(), try meetings.last())
  side * (length(from, first) + @way_along_boundary(first, last) + length(last, to))
}

fn Land.is_run_through(self, from: (F64, F64), to: (F64, F64)) -> Bool {
  spots = stops(from, to)
  middles = List.filled_by(spots.size - 1, index => along(spots[index], spots[index + 1], 0.5))
  middles.any(spot => @is_inside(spot))
}

// The map is turned by `angle`, and laid with its middle at `place`.
data Sheet { place: Place, angle: u8 }

fn Sheet.meters(self, spot: (F64, F64)) -> (F64, F64) {
  (x, y, angle) = (side * (spot.0 - 2.5), side * (spot.1 - 2.5), F64(@angle))
  (x * angle.cos() - y * angle.sin(), x * angle.sin() + y * angle.cos())
}

fn Sheet.point(self, spot: (F64, F64)) -> Point {
  (east, north) = @meters(spot)
  @place.point(east, north)
}

// It's a corner of the grid, or the middle of a side or a square, up to one square off the grid.
fn any_spot(edit rng: random.Rng) -> (F64, F64) {
  east = F64(rng.below(15))
  (east / 2.0 - 1.0, F64(rng.below(15)) / 2.0 - 1.0)
}

test "spots are opposite just as they are on a flat map" (sheet: Sheet, seed: u64) {
  var rng = random.new(seed)
  share = 0.3 + 0.6 * rng.float()
  land = Land {
    squares: List.filled_by(columns * columns, index => index == 7 or rng.float() < share),
  }

  outline = land.outline().map(((x, y)) => sheet.meters((F64(x), F64(y))))
  zone = Boundary.new(sheet.place.ring(if seed % 2 == 0 { outline.reversed() } else { outline }))
  for _ in 0..40 {
    from = any_spot(edit rng)
    to = any_spot(edit rng)
    if land.is_inside(from) or land.is_inside(to) { continue }

    line = Arc.between(sheet.point(from), sheet.point(to)) else continue
    way = land.way_round(from, to) else 0.0
    measured = zone.way_round(line) else 0.0
    expect measured == way or measured.is_near(way, 0.005)
    expect zone.are_opposite(line.from, line.to)
      == (land.is_run_through(from, to) and way > 2.0 * side * length(from, to) + 1000.001)
  }
}
