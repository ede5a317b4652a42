import ./core/places { Place }

// A watch over a range that reaches 5 km from the place, and a calving ground that reaches 1 km.
type Trial {
  place: Place,
  watch: Watch,
  seconds: Int = 0,
  log: List<Text> = [],
  report: Report? = none,
}

fn Trial.new(place: Place) -> Trial {
  range = place.square(5000.0)
  calving = place.square(1000.0)
  Trial { place, watch: Watch.new([Outline { corners: range }, Outline { corners: calving }]) }
}

fn Trial.fix_at(self, seconds: Int, east: F64, error: F64 = 10.0) -> Fix {
  Corner { latitude, longitude } = @place.corner(east, 0.0)
  Fix { time_ms: seconds * 1000, latitude, longitude, error }
}

// Gives a fix at each of these meters east of the place, and logs the changes.
fn Trial.walk(edit self, easts: [F64], interval: Int = 600, error: F64 = 10.0) {
  for east in easts {
    @seconds += interval
    fix = @fix_at(@seconds, east, error)
    report = @watch.observe(fix)
    @report = report
    logged = @log.size
    for zone in 0..2 {
      status = @watch.status(zone) else panic("there are two zones")
      if status.change != :nothing { @log.push("{status.change.name} {zone} at {east}") }
    }

    expect report.changes == @log.size - logged
  }
}

// A trial whose animal is known to be in the range, just east of the calving ground.
fn settled(place: Place) -> Trial {
  var trial = Trial(place)
  trial.walk([1100.0, 1100.0, 1100.0])
  expect trial.log == ["found_inside 0 at 1100", "found_outside 1 at 1100"]
  trial.log.clear()
  trial
}

test "a walk through the calving ground and off the range is told the same way anywhere" {
  var trial = settled(each(Place.all))
  trial.walk([1010.0, 900.0, 500.0, 0.0, -900.0, -1100.0, -3000.0, -5100.0, -5200.0, -5300.0])
  expect trial.log == ["entered 1 at 0", "left 1 at -5100", "left 0 at -5300"]
  left = Status { presence: :outside, change: :left, arrival: none, guard: none, is_warned: false }
  expect trial.watch.status(0) == left
  expect trial.watch.status(1) == Status { ..left, change: :nothing }
}

test "dozing on a boundary reports nothing" (place: Place, jitters: List<i8>) {
  var trial = settled(place)
  trial.walk(jitters.map(jitter => 1000.0 + F64(jitter) / 4.0))
  expect trial.log.is_empty()
}

test "one wild fix reports nothing" (place: Place, wild: i32, interval: u16) {
  var trial = settled(place)
  trial.walk([1100.0, F64(wild), 1100.0, 1100.0, 1100.0], Int(interval) + 1)
  expect trial.log.is_empty()
}

test "a wild fix can't complete evidence that dribbled in during a doze just over the line" {
  var trial = settled(:kautokeino)
  trial.walk([5040.0, 5031.0, 5031.0, 5031.0, 5045.0, 5031.0, 5026.0, 5012.0], 300)
  trial.walk([7646.0, 4857.0, 4700.0], 300)
  expect trial.log.is_empty()
}

test "a wild fix can't complete the evidence from minutes ago, as the animal skirts the line" {
  var trial = settled(:kautokeino)
  trial.walk([5037.0, 5044.0, 5029.0, 5004.0, 5004.0, 5691.0, 4990.0], 60)
  expect trial.log.is_empty()
}

// A trial whose animal gave two clear fixes off the range, and then none for six hours.
fn gone_silent(interval: Int) -> Trial {
  var trial = settled(:kautokeino)
  trial.walk([5050.0])
  trial.walk([5050.0], interval)
  trial.walk([8000.0], 6 * 3600)
  trial
}

test "a wild fix can't complete the evidence from before a silence" {
  var trial = gone_silent(each(30, 60, 600))
  expect trial.report?.is_checking == true
  trial.walk([4000.0, 4000.0, 4000.0], 30)
  expect trial.log.is_empty()
}

test "an honest fix after a silence is reported as soon as the next one agrees" {
  var trial = gone_silent(30)
  trial.walk([8010.0], each(30, 100 * 3600))
  expect trial.log == ["left 0 at 8010"]
}

test "a crossing is confirmed even if every other fix is too vague to help" {
  var trial = settled(:kautokeino)
  trial.walk([2000.0])
  for error in [10.0, 500.0, 10.0, 500.0, 10.0] { trial.walk([800.0], 60, error) }
  expect trial.log == ["entered 1 at 800"]
}

test "vague fixes count once they are far enough from the boundary" {
  var trial = settled(:kautokeino)
  trial.walk([5500.0, 5500.0, 5500.0, 5700.0, 5700.0, 5700.0], error: 300.0)
  expect trial.log == ["left 0 at 5700"]
}

test "the watch asks for more fixes just while a crossing is unconfirmed" {
  var trial = settled(:kautokeino)
  for index, (east, is_checking) in [(990.0, false), (900.0, true), (900.0, true), (900.0, false)] {
    fix = trial.fix_at(trial.seconds + 60 * (index + 1), east)
    expect trial.watch.observe(fix).is_checking == is_checking
  }
}

test "a vague fix doesn't call off the check of a crossing" {
  var trial = settled(:kautokeino)
  trial.walk([5200.0], 1800)
  for _ in 0..4 {
    trial.walk([5300.0], 30, error: 500.0)
    expect trial.report?.is_checking == true
  }

  // The evidence has lapsed by now, so the collar may sleep.
  trial.walk([5300.0], 30, error: 500.0)
  expect trial.report?.is_checking == false
}

test "a crossing of the first zone asks for more fixes too, while the last one is quiet" {
  var trial = settled(:kautokeino)
  for (east, is_checking) in [(5010.0, false), (5100.0, true), (5100.0, true), (5100.0, false)] {
    trial.walk([east])
    expect trial.report?.is_checking == is_checking
  }

  expect trial.log == ["left 0 at 5100"]
}

test "a bad fix is refused, and says why" {
  var trial = settled(:kautokeino)
  good = trial.fix_at(9000, 0.0)
  expect trial.watch.observe(Fix { ..good, latitude: each(91.0, F64.nan()) }) fails :bad_position
  expect trial.watch.observe(Fix { ..good, error: each(-1.0, F64.nan(), 1e300) }) fails :bad_error
  expect trial.watch.observe(Fix { ..good, time_ms: Int.min_value() }) fails :bad_time
  expect trial.watch.observe(good).is_checking
}

test "a fix that is given again is refused" {
  var trial = settled(:kautokeino)
  again = trial.fix_at(each(600, 1200, 1800), 1100.0)
  expect trial.watch.observe(again) fails :stale
}

test "a few wild fixes that no animal could have made report nothing" {
  var trial = settled(:kautokeino)
  trial.walk([9000.0, -20_000.0, 30_000.0, 70_000.0, 1100.0, 1100.0], 60)
  expect trial.log.is_empty()
}

test "an honest fix among wild ones counts against them, even as a jump" {
  var trial = settled(:kautokeino)
  trial.walk([9000.0], 3600)
  trial.walk([1100.0, 9000.0, 1100.0, 9000.0, 1100.0, 9000.0], 60)
  expect trial.log.is_empty()
}

test "a sprint is no jump, but anything much faster is" {
  var trial = settled(:kautokeino)
  expect not trial.watch.observe(trial.fix_at(1860, 1100.0 + 1560.0)).is_jump
  report = trial.watch.observe(trial.fix_at(1920, 1100.0 + 1560.0 + 1580.0))
  expect report.is_jump and report.is_checking
}

test "a vague fix is no jump if its error explains how far off it is" {
  var trial = settled(:kautokeino)
  (error, is_jump) = each((700.0, true), (750.0, false))
  trial.walk([4100.0], 60, error)
  expect trial.report?.is_jump == is_jump
}

test "an animal that is driven off on a truck is still reported" {
  var trial = settled(:kautokeino)
  trial.walk([3100.0, 5100.0, 7100.0, 9100.0, 11_100.0, 13_100.0], 60)
  expect trial.log == ["left 0 at 13100"]
}

test "one fix that is dated years ahead doesn't deafen the watch" {
  var trial = settled(:kautokeino)
  _ = trial.watch.observe(trial.fix_at(620_000_000, 900.0))
  trial.walk([900.0, 800.0, 700.0])
  expect trial.log == ["entered 1 at 700"]
}

test "setting the clock back keeps the zones, and drops unconfirmed evidence" {
  var trial = settled(:kautokeino)
  trial.walk([900.0, 900.0])
  trial.watch.forget_fixes()
  trial.seconds = 0
  trial.walk([900.0, 800.0, 700.0])
  expect trial.log == ["entered 1 at 700"]
}

test "a refused zone is named" {
  good = Place.kautokeino.square(100.0)
  expect Watch.new([Outline { corners: good }, Outline { corners: good[..2] }]) fails BadZone {
    zone: 1,
    flaw: :too_few_corners,
  }
}

test "a watch may have no zones" {
  var watch = Watch.new([])
  report = watch.observe(Fix { time_ms: 0, latitude: 0.0, longitude: 0.0, error: 0.0 })
  expect report.changes == 0 and report.nearest is none
  expect watch.status(each(-1, 0)) is none
}

fn forecast_after(place: Place, easts: [F64], interval: Int = 600) -> Forecast {
  var trial = Trial(place)
  trial.walk(easts, interval)
  trial.report?.forecast else panic("no fixes")
}

fn is_arrival(forecast: Forecast, zone: Int, meters: F64, seconds: F64) -> Bool {
  forecast is :arrival(arrival)
    and arrival.zone == zone
    and arrival.meters.is_near(meters, 0.1)
    and arrival.seconds.is_near(seconds, 0.1)
}

test "the forecast is for the first boundary ahead, and not the closest one behind" {
  place = each(Place.all)
  expect is_arrival(forecast_after(place, [4900.0, 4600.0, 4300.0]), 1, 3300.0, 6600.0)
  expect is_arrival(forecast_after(place, [0.0, 600.0, 1200.0]), 0, 3800.0, 3800.0)
  expect is_arrival(forecast_after(place, [-600.0, 0.0, 600.0]), 1, 400.0, 400.0)
}

test "when there is no arrival to predict, the forecast says why" {
  place = each(Place.all)
  expect forecast_after(place, [2000.0, 2600.0]) is :too_sparse
  expect forecast_after(place, [2000.0, 2600.0, 3200.0], 4 * 3600) is :too_sparse
  expect forecast_after(place, [2000.0, 2010.0, 1995.0]) is :resting
  expect forecast_after(place, [2000.0, 4000.0, 2000.0]) is :erratic
  expect forecast_after(place, [6000.0, 6600.0, 7200.0]) is :nothing_ahead
  expect forecast_after(place, [99_000.0, 98_400.0, 97_800.0]) is :nothing_ahead
}

test "three fixes over half an hour give a forecast, even if two are 20 s apart" {
  var trial = Trial(:wrangel)
  trial.walk([2000.0, 2020.0], 20)
  trial.walk([3800.0], 1780)
  expect trial.report?.forecast is some(forecast) and is_arrival(forecast, 0, 1200.0, 1200.0)
}

test "the forecast looks a day ahead, and no further" {
  place = each(Place.all)

  // At a meter a second, these are seven minutes under and over a day from the range.
  expect forecast_after(place, [92_180.0, 91_580.0, 90_980.0]) is :arrival(arrival)
    and arrival.zone == 0
    and arrival.seconds.is_near(85_980.0, 30.0)
  expect forecast_after(place, [93_020.0, 92_420.0, 91_820.0]) is :nothing_ahead
}

test "a jump gets no forecast, and doesn't spoil the next one" {
  expect forecast_after(:wrangel, [2000.0, 2060.0, 2120.0, 50_000.0], 60) is :erratic
  forecast = forecast_after(:wrangel, [2000.0, 2060.0, 2120.0, 50_000.0, 2240.0], 60)
  expect is_arrival(forecast, 0, 2760.0, 2760.0)
}

test "a vague fix doesn't bend the forecast" {
  var trial = Trial(:wrangel)
  trial.walk([2000.0, 2600.0])
  trial.walk([4000.0], error: 5000.0)
  expect trial.report?.forecast is some(:arrival(arrival)) and arrival.seconds.is_near(1800.0, 1.0)
}

test "a vague fix beyond a boundary doesn't hide that the animal is walking toward it" {
  var trial = Trial(:wrangel)
  trial.walk([2000.0, 2600.0])
  trial.walk([5300.0], error: 3000.0)
  expect trial.report?.forecast is some(:arrival(arrival)) and arrival.seconds.is_near(1800.0, 5.0)
}

test "an animal that slows down just short of a boundary is still forecast to reach it" {
  forecast = forecast_after(each(Place.all), [3775.0, 4475.0, 4975.0])
  expect forecast is :arrival(arrival) and arrival.meters.is_near(25.0, 0.1)
}

test "a steady walk's arrival is right wherever a vague fix lands within its error" (
  place: Place,
  vagueness: u8,
  east: i8,
  north: i8,
) {
  var trial = Trial(place)
  trial.walk([2000.0, 2600.0])

  error = 500.0 + 20.0 * F64(vagueness)
  spot = place.corner(3200.0 + error * F64(east) / 128.0, error * F64(north) / 128.0)
  fix = Fix { time_ms: 1_800_000, latitude: spot.latitude, longitude: spot.longitude, error }
  expect trial.watch.observe(fix).forecast is :arrival(arrival)
    and arrival.zone == 0
    and arrival.seconds.is_near(1800.0, 18.0)
}

test "the track starts over when the clock goes back" {
  var trial = settled(:kautokeino)
  if each(true, false) { trial.watch.forget_fixes() } else { trial.seconds -= 700 }
  trial.walk([1200.0, 1300.0])
  expect trial.report?.forecast is some(:too_sparse)
}

test "the nearest boundary is given even without a forecast" {
  (east, zone, meters) = each((1300.0, 1, 300.0), (4500.0, 0, 500.0), (-200.0, 1, 800.0))
  var trial = Trial(:north_pole)
  trial.walk([east])
  nearest = trial.report?.nearest else panic("there are zones")
  expect nearest.zone == zone and nearest.meters.is_near(meters, 0.01)
}

test "each of many zones is forecast, checked and reported under its own number" {
  place = Place.wrangel
  rings = List.filled_by(6, zone => {
    west = 1000.0 * F64(zone)
    place.ring([(west, -300.0), (west + 500.0, -300.0), (west + 500.0, 300.0), (west, 300.0)])
  })

  var trial = Trial { place, watch: Watch.new(rings.map(corners => Outline { corners })) }

  zone = each(0..6)
  for step, east in [-220.0, -160.0, -100.0, 50.0, 110.0, 170.0] {
    report = trial.watch.observe(trial.fix_at(60 * step, 1000.0 * F64(zone) + east))
    expect report.nearest?.zone == zone
    if step == 2 { expect is_arrival(report.forecast, zone, 100.0, 100.0) }
    if step > 2 { expect report.is_checking == (step < 5) }
  }

  for other in 0..6 {
    expect (trial.watch.status(other)?.change == :entered) == (other == zone)
  }
}
