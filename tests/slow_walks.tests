// Slow walks, through the whole watch.

import ../core/places { Place }
import ./trials { Trial, wide_zone }

// The last forecast is an arrival in these seconds, or if they're none, `resting`.
fn Trial.forecasts(self, seconds: F64?) -> Bool {
  expected = seconds else return @report?.forecast is some(:resting)
  @report?.forecast is some(:arrival(first)) and first.seconds.is_near(expected, 1.0)
}

test "a slow walk allows for one wild fix in five" {
  (wild, arrival) =
    each<(List<Int>, F64?)>(([3, 5, 7, 9, 11], 6000.0), ([3, 5, 7, 9, 11, 13], none))
  var trial = Trial(each(Place.all), [wide_zone])
  for fix in 0..=24 {
    trial.give_at(30 * fix, -1008.0 + 4.5 * F64(fix), if wild.has(fix) { 300.0 } else { 0.0 })
  }

  expect trial.forecasts(arrival)
}

test "a slow walk may span a wait of up to three hours, if it covers enough margins for that time" {
  (speed, first_error, end, arrival) = each<(F64, F64, Int, F64?)>(
    (0.07, 10.0, 3600, 10_000.0),
    (0.05, 10.0, 3600, none),
    (0.07, 25.0, 3600, none),
    (0.07, 10.0, 10_800, 10_000.0),
    (0.07, 10.0, 10_830, none),
  )

  var trial = Trial(each(Place.all), [wide_zone])
  trial.give_at(0, -700.0 - speed * F64(end), error: first_error)
  for seconds in end - 210..=end by 30 {
    trial.give_at(seconds, -700.0 - speed * F64(end - seconds))
  }

  expect trial.forecasts(arrival)
}
