// Outlines with seams, through the whole watch.

import ../collar { BadZone, Outline, Watch }
import ../core/evidence { Change }
import ../core/fix { Fix }
import ../core/outline { Corner }
import ../core/places { Place }
import ../core/warning { Guard }
import ./trials { Trial }

fn watch_over(degrees: [(F64, F64)]) -> Watch {
  corners = degrees.map(((latitude, longitude)) => Corner { latitude, longitude })
  Watch.new([Outline { corners }])
}

test "a seam may join two pastures of one size, with the second drawn the other way round" {
  (longitude, change) =
    each<(F64, Change)>((23.05, :found_inside), (23.25, :found_inside), (23.15, :found_outside))
  second = [(69.0, 23.2), (69.1, 23.2), (69.1, 23.3), (69.0, 23.3), (69.0, 23.2)]
  var watch = watch_over(
    [(69.0, 23.0), (69.0, 23.1)][..] + second + [(69.0, 23.1), (69.1, 23.1), (69.1, 23.0)]
  )

  for seconds in [0, 600, 1200] {
    _ = watch.observe(Fix { time_ms: 1000 * seconds, latitude: 69.05, longitude, error: 10.0 })
  }

  expect watch.status(0)?.change == change
}

test "a square of half a meter a side has no inside" {
  corners = each(Place.all).square(0.25)
  expect Watch.new([Outline { corners }]) fails BadZone { zone: 0, flaw: :no_inside }
}

// README.md gives this as a limit.
test "a seam mustn't cross an edge" {
  place = each(Place.all)
  from_the_far_side = [(0.0, 0.0), (0.0, 1000.0), (1000.0, 1000.0), (1000.0, 0.0), (0.0, 0.0)]
  from_the_near_side = [(1000.0, 0.0), (0.0, 0.0), (0.0, 1000.0), (1000.0, 1000.0), (1000.0, 0.0)]
  second = [(2000.0, 500.0), (2000.0, 1500.0), (3000.0, 1500.0), (3000.0, 500.0), (2000.0, 500.0)]
  expect Trial(place, [from_the_far_side[..] + second]) fails BadZone {
    zone: 0,
    flaw: :crosses_itself,
  }

  expect Trial(place, [from_the_near_side[..] + second]).status().presence == :unknown
}

const rim = [(80.0, 0.0), (80.0, 90.0), (80.0, 180.0), (80.0, 270.0), (80.0, 360.0)]
const polar_cap = rim[..] + [(90.0, 360.0), (90.0, 0.0)]

const slit = [(69.0, 180.0), (69.1, 180.0), (69.1, -180.0), (69.0, -180.0)]
const split_range = [(69.0, 179.9)][..] + slit + [(69.0, -179.9), (69.1, -179.9), (69.1, 179.9)]

test "a walk straight at the end of a seam gets its arrival and its warning" {
  (outline, start, longitude) = each(
    (polar_cap, 79.97, 0.0),
    (polar_cap, 79.97, 360.0),
    (split_range, 68.97, 180.0),
    (split_range, 68.97, -180.0),
  )

  var watch = watch_over(outline)
  watch.set_guard(0, Guard { kind: :keep_out, notice_seconds: 1800 })
  for step in 0..12 {
    latitude = start + 0.0025 * F64(step)
    report = watch.observe(Fix { time_ms: 300_000 * step, latitude, longitude, error: 10.0 })
    expect (watch.status(0)?.change == :approaching) == (step == 9)
    if step >= 2 {
      expect report.forecast is :arrival(first)
        and first.seconds.is_near(F64(3600 - 300 * step), 1.0)
        and watch.status(0)?.arrival == first
    }
  }
}
