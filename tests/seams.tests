// Outlines with seams, through the whole watch.

import ../collar { BadZone, Fix, Outline, Watch }
import ../core/boundary { Corner }
import ../core/evidence { Change }
import ../core/places { Place }

fn watch_over(degrees: [(F64, F64)]) -> Watch {
  corners = degrees.map(((latitude, longitude)) => Corner { latitude, longitude })
  Watch.new([Outline { corners }])
}

test "a seam may join two pastures of one size, with the second drawn the other way round" {
  (longitude, change) =
    each<(F64, Change)>((23.05, :found_inside), (23.25, :found_inside), (23.15, :found_outside))
  second = [(69.0, 23.2), (69.1, 23.2), (69.1, 23.3), (69.0, 23.3), (69.0, 23.2)]
  var watch = watch_over(
    [(69.0, 23.0), (69.0, 23.1)][..] + second + [(69.0, 23.1), (69.1, 23.1), (69.1, 23.0)]
  )

  for seconds in [0, 600, 1200] {
    _ = watch.observe(Fix { time_ms: 1000 * seconds, latitude: 69.05, longitude, error: 10.0 })
  }

  expect watch.status(0)?.change == change
}

test "a square of half a meter a side has no inside" {
  corners = each(Place.all).square(0.25)
  expect Watch.new([Outline { corners }]) fails BadZone { zone: 0, flaw: :no_inside }
}
