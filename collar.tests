import ./core/places { Place }
import ./tests/trials { Trial, lying_down, rectangle, wide_zone }

const range = rectangle(-5000.0, 5000.0, -5000.0, 5000.0)
const calving_ground = rectangle(-1000.0, 1000.0, -1000.0, 1000.0)

fn on_the_range(place: Place) -> Trial { Trial(place, [range, calving_ground]) }

// By 0 s, the animal is known to be in the range, just east of the calving ground.
fn settled(place: Place) -> Trial {
  var trial = on_the_range(place)
  trial.fixes(1100, [-1200, -600, 0])
  expect trial.log == ["zone 0 found_inside at 0 s", "zone 1 found_outside at 0 s"]
  trial.clear_records()
  trial
}

test "a walk through the calving ground and off the range is told the same way anywhere" {
  var trial = settled(each(Place.all))
  trial.walk([1010, 900, 500, 0, -900, -1100, -3000, -5100, -5200, -5300])
  expect trial.log == ["zone 1 entered at 2400 s", "zone 1 left at 4800 s", "zone 0 left at 6000 s"]
  left = Status { presence: :outside, change: :left, arrival: none, guard: none, is_warned: false }
  expect trial.watch.status(0) == left
  expect trial.watch.status(1) == Status { ..left, change: :nothing }
}

test "dozing on a boundary reports nothing" (place: Place, jitters: List<i8>) {
  var trial = settled(place)
  for jitter in jitters { trial.give(1000.0 + F64(jitter) / 4.0, 0.0, 600) }
  expect trial.log.is_empty()
}

test "one wild fix reports nothing" (place: Place, wild: i32, interval: u16) {
  var trial = settled(place)
  trial.walk([1100, Int(wild), 1100, 1100, 1100], Int(interval) + 1)
  expect trial.log.is_empty()
}

test "a wild fix can't complete evidence that dribbled in during a doze just over the line" {
  var trial = settled(:kautokeino)
  trial.walk([5040, 5031, 5031, 5031, 5045, 5031, 5026, 5012], 300)
  trial.walk([7646, 4857, 4700], 300)
  expect trial.log.is_empty()
}

test "a wild fix can't complete the evidence from minutes ago, as the animal skirts the line" {
  var trial = settled(:kautokeino)
  trial.walk([5037, 5044, 5029, 5004, 5004, 5691, 4990], 60)
  expect trial.log.is_empty()
}

// A trial whose animal gave two clear fixes off the range, and then none for six hours.
fn gone_silent(interval: Int) -> Trial {
  var trial = settled(:kautokeino)
  trial.walk([5050])
  trial.walk([5050], interval)
  trial.walk([8000], 6 * 3600)
  trial
}

test "a wild fix can't complete the evidence from before a silence" {
  var trial = gone_silent(each(30, 60, 600))
  expect trial.report?.is_checking == true
  trial.walk([4000, 4000, 4000], 30)
  expect trial.log.is_empty()
}

test "an honest fix after a silence is reported as soon as the next one agrees" {
  var trial = gone_silent(30)
  trial.walk([8010], each(30, 100 * 3600))
  expect trial.log == ["zone 0 left at {trial.seconds} s"]
}

test "a crossing is confirmed even if every other fix is too vague to help" {
  var trial = settled(:kautokeino)
  trial.walk([2000])
  for error in [10.0, 500.0, 10.0, 500.0, 10.0] { trial.walk([800], 60, error) }
  expect trial.log == ["zone 1 entered at 900 s"]
}

test "vague fixes count once they are far enough from the boundary" {
  var trial = settled(:kautokeino)
  trial.walk([5500, 5500, 5500, 5700, 5700, 5700], error: 300.0)
  expect trial.log == ["zone 0 left at 3600 s"]
}

test "the watch asks for more fixes just while a crossing is unconfirmed" {
  var trial = settled(:kautokeino)
  trial.walk([990, 900, 900, 900], 60)
  expect trial.checks == [120, 180]
}

test "a vague fix doesn't call off the check of a crossing" {
  var trial = settled(:kautokeino)
  trial.walk([5200], 1800)
  for _ in 0..4 {
    trial.walk([5300], 30, error: 500.0)
    expect trial.report?.is_checking == true
  }

  // The evidence has lapsed by now, so the collar may sleep.
  trial.walk([5300], 30, error: 500.0)
  expect trial.report?.is_checking == false
}

test "a crossing of the first zone asks for more fixes too, while the last one is quiet" {
  var trial = settled(:kautokeino)
  trial.walk([5010, 5100, 5100, 5100])
  expect trial.checks == [1200, 1800] and trial.log == ["zone 0 left at 2400 s"]
}

test "a bad fix is refused, and says why" {
  var trial = settled(:kautokeino)
  good = trial.fix_at(7200, 0.0)
  expect trial.watch.observe(Fix { ..good, latitude: each(91.0, F64.nan()) }) fails :bad_position
  expect trial.watch.observe(Fix { ..good, error: each(-1.0, F64.nan(), 1e300) }) fails :bad_error
  expect trial.watch.observe(Fix { ..good, time_ms: Int.min_value() }) fails :bad_time
  expect trial.watch.observe(good).is_checking
}

test "a fix that is given again is refused" {
  var trial = settled(:kautokeino)
  again = trial.fix_at(each(-1200, -600, 0), 1100.0)
  expect trial.watch.observe(again) fails :stale
}

test "a few wild fixes that no animal could have made report nothing" {
  var trial = settled(:kautokeino)
  trial.walk([9000, -20_000, 30_000, 70_000, 1100, 1100], 60)
  expect trial.log.is_empty()
}

test "an honest fix among wild ones counts against them, even as a jump" {
  var trial = settled(:kautokeino)
  trial.walk([9000], 3600)
  trial.walk([1100, 9000, 1100, 9000, 1100, 9000], 60)
  expect trial.log.is_empty()
}

test "a sprint is no jump, but anything much faster is" {
  var trial = settled(:kautokeino)
  expect not trial.watch.observe(trial.fix_at(60, 1100.0 + 1560.0)).is_jump
  report = trial.watch.observe(trial.fix_at(120, 1100.0 + 1560.0 + 1580.0))
  expect report.is_jump and report.is_checking
}

test "a vague fix is no jump if its error explains how far off it is" {
  var trial = settled(:kautokeino)
  (error, is_jump) = each((700.0, true), (750.0, false))
  trial.walk([4100], 60, error)
  expect trial.report?.is_jump == is_jump
}

test "an animal that is driven off on a truck is still reported" {
  var trial = settled(:kautokeino)
  trial.walk([3100, 5100, 7100, 9100, 11_100, 13_100], 60)
  expect trial.log == ["zone 0 left at 360 s"]
}

// It looks just like the truck, which README.md gives as a limit.
test "a receiver that's stuck on one wild position for 90 s makes a crossing" {
  var trial = Trial(:kautokeino, [range]), jumps = List<Int>()
  trial.fixes(0, [0, 600, 1200])
  for seconds in 1800..=2010 by 30 {
    trial.place = if seconds <= 1890 { :null_island } else { :kautokeino }
    trial.fixes(0, [seconds])
    if trial.report?.is_jump == true { jumps.push(seconds) }
  }

  expect trial.log == ["found_inside at 1200 s", "left at 1890 s", "entered at 2010 s"]
  expect jumps == [1800, 1920]
}

// The evidence is dropped each time that the clock goes back, which README.md gives as a limit.
test "a wild date on every second or third fix hides a crossing" {
  (period, log) = each((2, ""), (3, ""), (4, "entered at 2400 s"))
  var trial = lying_down(each(Place.all), wide_zone)
  for fix in 0..96 {
    ahead = if (fix + 1) % period == 0 { 100_000_000 } else { 0 }
    trial.fixes(500, [1800 + 300 * fix + ahead])
  }

  expect trial.log.join(", ") == log
}

test "one fix that is dated years ahead doesn't deafen the watch" {
  var trial = settled(:kautokeino)
  _ = trial.watch.observe(trial.fix_at(620_000_000, 900.0))
  trial.walk([900, 800, 700])
  expect trial.log == ["zone 1 entered at 1800 s"]
}

test "setting the clock back keeps the zones, and drops unconfirmed evidence" {
  var trial = settled(:kautokeino)
  trial.walk([900, 900])
  trial.watch.forget_fixes()
  trial.seconds = -1800
  trial.walk([900, 800, 700])
  expect trial.log == ["zone 1 entered at 0 s"]
}

test "a refused zone is named" {
  good = Place.kautokeino.square(100.0)
  expect Watch.new([Outline { corners: good }, Outline { corners: good[..2] }]) fails BadZone {
    zone: 1,
    flaw: :too_few_corners,
  }
}

test "a watch may have no zones" {
  var watch = Watch.new([])
  report = watch.observe(Fix { time_ms: 0, latitude: 0.0, longitude: 0.0, error: 0.0 })
  expect report.changes == 0 and report.nearest is none
  expect watch.status(each(-1, 0)) is none
}

fn forecast_after(place: Place, easts: [Int], interval: Int = 600) -> Forecast {
  var trial = on_the_range(place)
  trial.walk(easts, interval)
  trial.report?.forecast else panic("no fixes")
}

fn is_arrival(forecast: Forecast, zone: Int, meters: F64, seconds: F64) -> Bool {
  forecast is :arrival(arrival)
    and arrival.zone == zone
    and arrival.meters.is_near(meters, 0.1)
    and arrival.seconds.is_near(seconds, 0.1)
}

test "the forecast is for the first boundary ahead, and not the closest one behind" {
  place = each(Place.all)
  expect is_arrival(forecast_after(place, [4900, 4600, 4300]), 1, 3300.0, 6600.0)
  expect is_arrival(forecast_after(place, [0, 600, 1200]), 0, 3800.0, 3800.0)
  expect is_arrival(forecast_after(place, [-600, 0, 600]), 1, 400.0, 400.0)
}

test "when there is no arrival to predict, the forecast says why" {
  place = each(Place.all)
  expect forecast_after(place, [2000, 2600]) is :too_sparse
  expect forecast_after(place, [2000, 2600, 3200], 4 * 3600) is :too_sparse
  expect forecast_after(place, [2000, 2010, 1995]) is :resting
  expect forecast_after(place, [2000, 4000, 2000]) is :erratic
  expect forecast_after(place, [6000, 6600, 7200]) is :nothing_ahead
  expect forecast_after(place, [99_000, 98_400, 97_800]) is :nothing_ahead
}

test "three fixes over half an hour give a forecast, even if two are 20 s apart" {
  var trial = on_the_range(:wrangel)
  trial.walk([2000, 2020], 20)
  trial.walk([3800], 1780)
  expect trial.report?.forecast is some(forecast) and is_arrival(forecast, 0, 1200.0, 1200.0)
}

test "the forecast looks a day ahead, and no further" {
  place = each(Place.all)

  // At a meter a second, these are seven minutes under and over a day from the range.
  expect forecast_after(place, [92_180, 91_580, 90_980]) is :arrival(arrival)
    and arrival.zone == 0
    and arrival.seconds.is_near(85_980.0, 30.0)
  expect forecast_after(place, [93_020, 92_420, 91_820]) is :nothing_ahead
}

test "a jump gets no forecast, and doesn't spoil the next one" {
  expect forecast_after(:wrangel, [2000, 2060, 2120, 50_000], 60) is :erratic
  forecast = forecast_after(:wrangel, [2000, 2060, 2120, 50_000, 2240], 60)
  expect is_arrival(forecast, 0, 2760.0, 2760.0)
}

test "a vague fix doesn't bend the forecast" {
  var trial = on_the_range(:wrangel)
  trial.walk([2000, 2600])
  trial.walk([4000], error: 5000.0)
  expect trial.report?.forecast is some(:arrival(arrival)) and arrival.seconds.is_near(1800.0, 1.0)
}

test "a vague fix beyond a boundary doesn't hide that the animal is walking toward it" {
  var trial = on_the_range(:wrangel)
  trial.walk([2000, 2600])
  trial.walk([5300], error: 3000.0)
  expect trial.report?.forecast is some(:arrival(arrival)) and arrival.seconds.is_near(1800.0, 5.0)
}

test "an animal that slows down just short of a boundary is still forecast to reach it" {
  forecast = forecast_after(each(Place.all), [3775, 4475, 4975])
  expect forecast is :arrival(arrival) and arrival.meters.is_near(25.0, 0.1)
}

test "a steady walk's arrival is right wherever a vague fix lands within its error" (
  place: Place,
  vagueness: u8,
  east: i8,
  north: i8,
) {
  var trial = on_the_range(place)
  trial.walk([2000, 2600])

  error = 500.0 + 20.0 * F64(vagueness)
  trial.give(3200.0 + error * F64(east) / 128.0, error * F64(north) / 128.0, 600, error)
  expect trial.report?.forecast is some(:arrival(arrival))
    and arrival.zone == 0
    and arrival.seconds.is_near(1800.0, 18.0)
}

test "the track starts over when the clock goes back" {
  var trial = settled(:kautokeino)
  if each(true, false) { trial.watch.forget_fixes() } else { trial.seconds -= 700 }
  trial.walk([1200, 1300])
  expect trial.report?.forecast is some(:too_sparse)
}

test "the nearest boundary is given even without a forecast" {
  (east, zone, meters) = each((1300, 1, 300.0), (4500, 0, 500.0), (-200, 1, 800.0))
  var trial = on_the_range(:north_pole)
  trial.walk([east])
  nearest = trial.report?.nearest else panic("there are zones")
  expect nearest.zone == zone and nearest.meters.is_near(meters, 0.01)
}

test "each of many zones is forecast, checked and reported under its own number" {
  pens = List.filled_by(6, zone => {
    west = 1000.0 * F64(zone)
    rectangle(west, west + 500.0, -300.0, 300.0)
  })

  var trial = Trial(:wrangel, pens)
  zone = each(0..6)
  for step, east in [-220.0, -160.0, -100.0, 50.0, 110.0, 170.0] {
    report = trial.watch.observe(trial.fix_at(60 * step, 1000.0 * F64(zone) + east))
    expect report.nearest?.zone == zone
    if step == 2 { expect is_arrival(report.forecast, zone, 100.0, 100.0) }
    if step > 2 { expect report.is_checking == (step < 5) }
  }

  for other in 0..6 {
    expect (trial.watch.status(other)?.change == :entered) == (other == zone)
  }
}
