import ./core/places { Place }

// A watch over a range that reaches 5 km from the place, and a calving ground that reaches 1 km.
type Trial { place: Place, watch: Watch, seconds: Int = 0, log: List<Text> = [] }

fn Trial.new(place: Place) -> Trial {
  range = place.square(5000.0)
  calving = place.square(1000.0)
  Trial { place, watch: Watch.new([Outline { corners: range }, Outline { corners: calving }]) }
}

fn Trial.fix_at(self, seconds: Int, east: F64, error: F64 = 10.0) -> Fix {
  Corner { latitude, longitude } = @place.corner(east, 0.0)
  Fix { time_ms: seconds * 1000, latitude, longitude, error }
}

// Gives a fix at each of these meters east of the place, and logs the changes.
fn Trial.walk(edit self, easts: [F64], interval: Int = 600, error: F64 = 10.0) {
  for east in easts {
    @seconds += interval
    fix = @fix_at(@seconds, east, error)
    report = @watch.observe(fix)
    logged = @log.size
    for zone in 0..2 {
      status = @watch.status(zone) else panic("there are two zones")
      if status.change != :nothing { @log.push("{status.change.name} {zone} at {east}") }
    }

    expect report.changes == @log.size - logged
  }
}

// A trial whose animal is known to be in the range, just east of the calving ground.
fn settled(place: Place) -> Trial {
  var trial = Trial(place)
  trial.walk([1100.0, 1100.0, 1100.0])
  expect trial.log == ["found_inside 0 at 1100", "found_outside 1 at 1100"]
  trial.log.clear()
  trial
}

test "a walk through the calving ground and off the range is told the same way anywhere" {
  var trial = settled(each(Place.all))
  trial.walk([1010.0, 900.0, 500.0, 0.0, -900.0, -1100.0, -3000.0, -5100.0, -5200.0, -5300.0])
  expect trial.log == ["entered 1 at 0", "left 1 at -5100", "left 0 at -5300"]
  expect trial.watch.status(0) == Status { presence: :outside, change: :left }
  expect trial.watch.status(1) == Status { presence: :outside, change: :nothing }
}

test "dozing on a boundary reports nothing" (place: Place, jitters: List<i8>) {
  var trial = settled(place)
  trial.walk(jitters.map(jitter => 1000.0 + F64(jitter) / 4.0))
  expect trial.log.is_empty()
}

test "one wild fix reports nothing" (place: Place, wild: i32, interval: u16) {
  var trial = settled(place)
  trial.walk([1100.0, F64(wild), 1100.0, 1100.0, 1100.0], Int(interval) + 1)
  expect trial.log.is_empty()
}

test "vague fixes count once they are far enough from the boundary" {
  var trial = settled(:kautokeino)
  trial.walk([5500.0, 5500.0, 5500.0, 5700.0, 5700.0, 5700.0], error: 300.0)
  expect trial.log == ["left 0 at 5700"]
}

test "the watch asks for more fixes just while a crossing is unconfirmed" {
  var trial = settled(:kautokeino)
  for index, (east, is_checking) in [(990.0, false), (900.0, true), (900.0, true), (900.0, false)] {
    fix = trial.fix_at(trial.seconds + 60 * (index + 1), east)
    expect trial.watch.observe(fix).is_checking == is_checking
  }
}

test "a bad fix is refused, and says why" {
  var trial = settled(:kautokeino)
  good = trial.fix_at(9000, 0.0)
  expect trial.watch.observe(Fix { ..good, latitude: each(91.0, F64.nan()) }) fails :bad_position
  expect trial.watch.observe(Fix { ..good, error: each(-1.0, F64.nan(), 1e300) }) fails :bad_error
  expect trial.watch.observe(Fix { ..good, time_ms: Int.min_value() }) fails :bad_time
  expect trial.watch.observe(good).is_checking
}

test "a fix that is given again is refused" {
  var trial = settled(:kautokeino)
  again = trial.fix_at(each(600, 1200, 1800), 1100.0)
  expect trial.watch.observe(again) fails :stale
}

test "a few wild fixes that no animal could have made report nothing" {
  var trial = settled(:kautokeino)
  trial.walk([9000.0, -20_000.0, 30_000.0, 70_000.0, 1100.0, 1100.0], 60)
  expect trial.log.is_empty()
}

test "an honest fix among wild ones counts against them, even as a jump" {
  var trial = settled(:kautokeino)
  trial.walk([9000.0], 3600)
  trial.walk([1100.0, 9000.0, 1100.0, 9000.0, 1100.0, 9000.0], 60)
  expect trial.log.is_empty()
}

test "a sprint is no jump, but anything much faster is" {
  var trial = settled(:kautokeino)
  expect not trial.watch.observe(trial.fix_at(1860, 1100.0 + 1560.0)).is_jump
  report = trial.watch.observe(trial.fix_at(1920, 1100.0 + 1560.0 + 1580.0))
  expect report.is_jump and report.is_checking
}

test "an animal that is driven off on a truck is still reported" {
  var trial = settled(:kautokeino)
  trial.walk([3100.0, 5100.0, 7100.0, 9100.0, 11_100.0, 13_100.0], 60)
  expect trial.log == ["left 0 at 13100"]
}

test "one fix that is dated years ahead doesn't deafen the watch" {
  var trial = settled(:kautokeino)
  _ = trial.watch.observe(trial.fix_at(620_000_000, 900.0))
  trial.walk([900.0, 800.0, 700.0])
  expect trial.log == ["entered 1 at 700"]
}

test "setting the clock back keeps the zones, and drops unconfirmed evidence" {
  var trial = settled(:kautokeino)
  trial.walk([900.0, 900.0])
  trial.watch.forget_fixes()
  trial.seconds = 0
  trial.walk([900.0, 800.0, 700.0])
  expect trial.log == ["entered 1 at 700"]
}

test "a refused zone is named" {
  good = Place.kautokeino.square(100.0)
  expect Watch.new([Outline { corners: good }, Outline { corners: good[..2] }]) fails BadZone {
    zone: 1,
    flaw: :too_few_corners,
  }
}

test "a watch may have no zones" {
  var watch = Watch.new([])
  expect watch.observe(Fix { time_ms: 0, latitude: 0.0, longitude: 0.0, error: 0.0 }).changes == 0
  expect watch.status(each(-1, 0)) is none
}
