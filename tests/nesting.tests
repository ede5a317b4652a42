// Rule 5, through the whole watch, for zones that share edges and corners.

import ../collar { Outline, Watch }
import ../core/fix { Fix }
import ../core/outline { Corner }
import ../core/places { Place }

// Gives the fix to a watch whose zones each surround the next, and checks the rule.
fn observe_nested(edit watch: Watch, zone_count: Int, seconds: Int, spot: Corner, error: F64) {
  Corner { latitude, longitude } = spot
  _ = watch.observe(Fix { time_ms: seconds * 1000, latitude, longitude, error })
  for zone in 1..zone_count {
    (outer, inner) = (watch.status(zone - 1)?.presence, watch.status(zone)?.presence)
    if inner == :inside { expect outer == :inside }
    if outer == :outside { expect inner == :outside }
  }
}

fn in_degrees(corners: [(F64, F64)]) -> List<Corner> {
  corners.map(((latitude, longitude)) => Corner { latitude, longitude })
}

test "a fix right on a shared meridian doesn't put the animal in the inner zone alone" {
  range = in_degrees([(69.0, 23.0), (69.0, 23.2), (69.1, 23.2), (69.1, 23.0)])
  calving = in_degrees([(69.02, 23.0), (69.02, 23.1), (69.08, 23.1), (69.08, 23.0)])
  var watch = Watch.new([Outline { corners: range }, Outline { corners: calving }])

  latitude = 69.03 + 0.001 * F64(each(0..40))
  for index, longitude in [22.99, 22.99, 22.99, 23.01, 23.01, 23.0, 23.01, 23.01, 23.01] {
    observe_nested(edit watch, 2, 40 * index, Corner { latitude, longitude }, 10.0)
  }

  expect watch.status(1)?.presence == :inside
}

test "a ground on the date line is in a polar range that was drawn on a flat world map" {
  rim = [(70.0, -180.0), (70.0, -90.0), (70.0, 0.0), (70.0, 90.0), (70.0, 180.0)]
  range = in_degrees(rim + [(90.0, 180.0), (90.0, -180.0)])
  calving = in_degrees([(79.9, 179.0), (79.9, -179.0), (80.1, -179.0), (80.1, 179.0)])
  var watch = Watch.new([Outline { corners: range }, Outline { corners: calving }])

  spot = Corner { latitude: 80.0, longitude: each(180.0, -180.0, 179.999) }
  for index in 0..3 { observe_nested(edit watch, 2, 600 * index, spot, 10.0) }
  expect watch.status(1)?.presence == :inside
}

// Each lies within `square`, and holds `pen`.
type Middle = same | corner | strip | triangle | notched

table Middle.outline(self) -> List<(F64, F64)> {
  :same     => square
  :corner   => [(0.0, 0.0), (300.0, 0.0), (300.0, 200.0), (0.0, 200.0)]
  :strip    => [(0.0, 0.0), (100.0, 0.0), (400.0, 0.0), (400.0, 100.0), (0.0, 100.0)]
  :triangle => [(0.0, 0.0), (400.0, 0.0), (0.0, 400.0)]
  :notched  => [(0.0, 0.0), (400.0, 0.0), (100.0, 100.0), (400.0, 400.0), (0.0, 300.0)]
}

const square: List<(F64, F64)> = [(0.0, 0.0), (400.0, 0.0), (400.0, 400.0), (0.0, 400.0)]
const pen: List<(F64, F64)> = [(0.0, 0.0), (100.0, 0.0), (100.0, 100.0), (0.0, 100.0)]

// Three nested zones, drawn on a map that's turned by `angle` and laid at `place`.
data Land { place: Place, angle: u8, middle: Middle, is_clockwise: Bool }

fn Land.corner(self, spot: (F64, F64)) -> Corner {
  (x, y) = spot
  angle = F64(@angle)
  @place.corner(x * angle.cos() - y * angle.sin(), x * angle.sin() + y * angle.cos())
}

fn Land.watch(self) -> Watch {
  between = if @is_clockwise { @middle.outline().reversed() } else { @middle.outline() }
  rings = [square, between, pen].map(outline => outline.map(spot => @corner(spot)))
  Watch.new(rings.map(corners => Outline { corners }))
}

// The spots fall on the edges and corners, and just at a fix's margin of 35 m from them.
const marks = [0.0, 50.0, 35.0, -35.0, -50.0, 10.0, 65.0, 100.0, 200.0, 365.0, 400.0, 450.0]
const intervals = [30, 60, 1, 121, 600, 20_000]

test "a fix on a shared edge or corner, or just at its margin, counts alike for every zone" {
  land = Land { place: each(Place.all), angle: 5, middle: each(Middle.all), is_clockwise: true }
  for x in marks {
    for y in marks {
      var watch = land.watch()
      spots = [(50.0, 50.0), (50.0, 50.0), (x, y), (50.0, 50.0), (x, y), (x, y), (x, y)]
      for index, spot in spots {
        observe_nested(edit watch, 3, 40 * index, land.corner(spot), 10.0)
      }
    }
  }
}

// The animal gives a few fixes from one spot.
data Stay { east: u8, north: u8, fixes: u8, interval: u8, is_vague: Bool }

test "an animal is never in an inner zone alone" (land: Land, stays: List<Stay>) {
  var watch = land.watch(), seconds = 0
  for stay in stays {
    spot = (marks[Int(stay.east) % marks.size], marks[Int(stay.north) % marks.size])
    error = if stay.is_vague { 40.0 } else { 10.0 }
    for _ in 0..=stay.fixes % 3 {
      seconds += intervals[Int(stay.interval) % intervals.size]
      observe_nested(edit watch, 3, seconds, land.corner(spot), error)
    }
  }

  // A watch that never placed the animal would keep the rule too.
  in_the_pen = land.corner((50.0, 50.0))
  for step in 1..=5 {
    observe_nested(edit watch, 3, seconds + 60 * step, in_the_pen, 10.0)
  }

  expect watch.status(2)?.presence == :inside
}
