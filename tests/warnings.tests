// Own arrivals, guards and warnings, through the whole watch.

import random
import ../collar { Status }
import ../core/evidence { Change }
import ../core/places { Place }
import ../core/warning { Guard, GuardKind }
import ./trials { Trial, corridor, guarded, keep_out, rectangle, steps }

const pasture = rectangle(-5000.0, -1000.0, -4000.0, 4000.0)
const square = rectangle(-9000.0, -8000.0, -500.0, 500.0)

const keep_in = Guard { kind: :keep_in, notice_seconds: 1800 }

fn Trial.arrives(self, zone: Int, meters: F64, seconds: F64) -> Bool {
  @status(zone).arrival is some(own)
    and own.zone == zone
    and own.meters.is_near(meters, 0.01)
    and own.seconds.is_near(seconds, 0.01)
}

test "every zone on the course has its own arrival, and the forecast names the first" {
  var trial = Trial(each(Place.all), [pasture, corridor, square])
  for east in [-3200, -2600] {
    trial.walk([east], 600)
    for zone in 0..3 { expect trial.status(zone).arrival is none }
  }

  trial.walk([-2000], 600)
  expect trial.arrives(0, 1000.0, 1000.0) and trial.arrives(1, 2000.0, 2000.0)
  expect trial.status(2).arrival is none
  expect trial.report?.forecast is some(:arrival(first)) and first.zone == 0
}

test "an own arrival outlasts a refused fix and forgetting, but not a jump" {
  var trial = Trial(:wrangel, [corridor])
  trial.walk([-3200, -2600, -2000], 600)
  if each(true, false) {
    expect trial.walk([-2000], 0) fails :stale
    trial.watch.forget_fixes()
    expect trial.arrives(0, 2000.0, 2000.0)
  } else {
    trial.walk([-100], 10)
    expect trial.report?.is_jump == true and trial.status().arrival is none
  }
}

data Stride { east: F64, north: F64, interval: Int, error: F64 }

// An animal that walks to and fro among the zones, and rests. Some fixes are vague or wild.
fn wander(edit rng: random.Rng) -> List<Stride> {
  var strides = List<Stride>(), east = -3000.0 * rng.float()
  for _ in 0..8 {
    speed = if rng.below(3) == 0 { 0.0 } else { 3.0 * rng.float() * -(east + 500.0).sign() }
    interval = 20 + rng.below(300)
    for _ in 0..3 + rng.below(12) {
      east += speed * F64(interval)
      error = if rng.below(10) == 0 { 500.0 } else { 10.0 }
      scatter = if rng.below(20) == 0 { 6000.0 } else { error }
      (off_east, north) = (scatter * (rng.float() - 0.5), scatter * (rng.float() - 0.5))
      strides.push(Stride { east: east + off_east, north, interval, error })
    }
  }

  strides
}

test "a zone's own arrival is what a watch over that zone alone forecasts" (
  place: Place,
  seed: u64,
) {
  var rng = random.new(seed)
  shapes = [pasture, corridor, square]
  zone = rng.below(3)
  var trial = Trial(place, shapes), alone = Trial(place, [shapes[zone]])
  for Stride { east, north, interval, error } in wander(edit rng) {
    trial.give(east, north, interval, error)
    alone.give(east, north, interval, error)
    if alone.report?.forecast is some(:arrival(only)) {
      expect trial.status(zone).arrival is some(own)
        and (own.zone, own.meters, own.seconds) == (zone, only.meters, only.seconds)
    } else {
      expect trial.status(zone).arrival is none
    }
  }
}

test "a steady walk is warned of half an hour ahead, and its passage ends the warning" {
  var trial = guarded(each(Place.all))
  for seconds in 0..=7200 by 30 {
    trial.walk([seconds - 3015], 30)
    expect trial.status().is_warned == (1410 <= seconds < 3180)
    expect (trial.status().change == :found_outside) == (seconds == 60)
  }

  expect trial.news() == ["approaching at 1410 s", "passed_through at 3180 s"]
  expect trial.checks == [0, 30, 1230, 1260, 1290, 1320, 1350, 1380, 3120, 3150]
}

test "a mark has to be beyond both margins from the others" {
  (stride, told) = each((71, 300), (69, 420))
  var trial = guarded(each(Place.all))
  trial.walk(steps(-1500, stride, 10), 60)
  expect trial.news() == ["approaching at {told} s"]
}

test "a fix that's back at the older mark isn't a third" {
  var trial = guarded(each(Place.all))
  trial.walk([-1300, -1200, -1100, -1000, -900, -1200, -1100, -1000], 60)
  expect trial.news().is_empty() and trial.checks == [0, 60, 180, 240, 420]
}

test "each mark has its own fix's margin" {
  (error, told) = each((20.0, 300), (30.0, 360))
  var trial = guarded(each(Place.all))
  trial.walk([-1500, -1400, -1300, -1200], 60)
  trial.walk([-1100], 60, error)
  trial.walk([-1000, -900, -800], 60)
  expect trial.news() == ["approaching at {told} s"]
}

test "marks that have grown too old don't count" {
  var trial = guarded(each(Place.all))
  trial.walk(steps(-1500, 100, 4) + List.filled(41, -1100) + [-1000, -900, -800], 60)
  expect trial.news() == ["approaching at 2820 s"]
}

test "a mark that's just as old as the notice still counts" {
  (interval, log) = each((60, "approaching at 1980 s"), (61, ""))
  var trial = guarded(each(Place.all))

  // The first two marks are at 180 and 240 s.
  trial.walk(steps(-1500, 100, 4) + List.filled(29, -1100), 60)
  trial.walk([-1000], interval)
  expect trial.news().join(", ") == log
}

test "one wild fix makes a dozing animal seem to close in, and gives no warning" {
  var trial = guarded(each(Place.all))
  trial.walk([-400, -400, -400, -700, -400], 600)
  trial.walk(List.filled(7, -400), 30)
  expect trial.news().is_empty() and trial.checks == [0, 600, 2430, 2460, 2490, 2520, 2550]
}

// The wild fix looks just like the animal walking on, which README.md gives as a limit.
test "a wild fix can be the third mark of an animal that has stopped, until the others are old" {
  (rest, log) = each((10, "approaching at 840 s"), (30, ""))
  var trial = guarded(each(Place.all))
  trial.walk(steps(-1500, 100, 4) + List.filled(rest, -1100) + [-900, -1100, -1100], 60)
  expect trial.news().join(", ") == log
}

// The scatter of its fixes points its course at the zone, which README.md gives as a limit.
test "an animal that walks beside a guarded zone can be warned of" {
  var trial = guarded(each(Place.all))
  easts = [-200.0, -195.0, -200.0, -205.0]
  for fix in 0..=20 { trial.give_at(30 * fix, easts[fix % 4], 30.0 * F64(fix)) }
  expect trial.log == ["found_outside at 60 s", "approaching at 390 s"]
}

test "an animal that's kept in is warned of, even beside another edge, until it has left" {
  south = each(-4000.0, -100.0)
  var trial = guarded(each(Place.all), rectangle(-5000.0, -1000.0, south, 4000.0), keep_in)
  trial.walk(steps(-2500, 200, 12), 120)

  // Those are the fixes at -1500 and -500.
  expect trial.news() == ["approaching at 600 s", "left at 1200 s"] and not trial.status().is_warned
}

test "an animal that's coming back to the safe side gets no warning" {
  var trial = guarded(each(Place.all), pasture, keep_in)
  trial.walk(steps(500, -200, 12), 120)
  expect trial.news() == ["entered at 1200 s"]
}

test "a vague fix isn't closing" {
  var trial = guarded(each(Place.all))
  trial.walk([-1500, -1400, -1300], 60)
  trial.walk([-1200], 60, error: 600.0)
  expect trial.status().arrival is not none and trial.checks == [0, 60]
}

test "a fix that's across is no mark, even as it heads for the zone" {
  var trial = guarded(each(Place.all))
  trial.walk([-300, -300, -300], 600)

  // These span less than a minute, so they make no passage.
  trial.walk([1500], 14_400, error: 800.0)
  trial.walk([1100], 60, error: 600.0)
  trial.walk([900, 800, 700], 20)
  expect trial.status().arrival is not none and trial.news().is_empty()
}

test "a passage drops the marks" {
  var trial = guarded(each(Place.all))
  trial.walk([-1000, -800, -600, -400, -200, 400, 1000, 800, 600, 400, 200], 120)
  expect trial.news() == ["passed_through at 840 s", "approaching at 1200 s"]
}

// The first of three marks has been made, and the third is due at 300 s.
fn marked_once(place: Place) -> Trial {
  var trial = guarded(place)
  trial.walk(steps(-1500, 71, 4), 60)
  trial
}

fn Trial.walk_on(edit self) { @walk(steps(-1500, 71, 10)[4..], 60) }

test "setting the same guard again keeps the marks, and then the warning" {
  var trial = marked_once(each(Place.all))
  trial.watch.set_guard(0, keep_out)
  trial.walk_on()
  trial.watch.set_guard(0, keep_out)
  expect trial.news() == ["approaching at 300 s"] and trial.status().is_warned
}

test "a refused guard changes nothing" {
  var trial = marked_once(each(Place.all))
  bad = Guard { ..keep_out, notice_seconds: each(59, 86_401, Int.min_value()) }
  expect trial.watch.set_guard(0, bad) fails :bad_notice
  expect trial.watch.set_guard(each(1, -1), each<Guard?>(keep_out, none)) fails :unknown_zone
  trial.walk_on()
  expect trial.news() == ["approaching at 300 s"] and trial.status().guard == keep_out
}

test "a zone starts with no guard, and takes a notice from a minute to a day" {
  var trial = Trial(:kautokeino, [pasture, corridor])
  guard = Guard { ..keep_out, notice_seconds: each(60, 86_400) }
  trial.watch.set_guard(1, guard)
  expect trial.status(0).guard is none and trial.status(1).guard == guard
}

const longer = Guard { ..keep_out, notice_seconds: 3600 }

test "any other guard, or none, drops the marks" {
  (guard, log) = each<(Guard?, Str)>((longer, "approaching at 360 s"), (keep_in, ""), (none, ""))
  var trial = marked_once(each(Place.all))
  trial.watch.set_guard(0, guard)
  trial.walk_on()
  expect trial.news().join(", ") == log
}

test "any other guard, or none, silently drops the warning" {
  var trial = marked_once(:kautokeino)
  trial.walk_on()
  trial.watch.set_guard(0, each<Guard?>(longer, keep_in, none))
  expect not trial.status().is_warned
  trial.walk([-790], 60)
  expect trial.news() == ["approaching at 300 s"]
}

test "forgetting the fixes drops the marks" {
  var trial = marked_once(each(Place.all))
  trial.watch.forget_fixes()
  trial.walk_on()
  expect trial.news() == ["approaching at 480 s"]
}

test "a fix that's dated back drops the marks" {
  var trial = marked_once(each(Place.all))
  trial.walk([-1216], -10)
  trial.walk(steps(-1145, 71, 5), 60)
  expect trial.news() == ["approaching at 410 s"]
}

// The animal was warned of at 3,000 s, and has stopped 250 m short of the corridor by 3,600 s.
fn stopped_short(place: Place) -> Trial {
  var trial = guarded(place)
  trial.walk(steps(-1750, 300, 6) + [-250], 600)
  expect trial.news() == ["approaching at 3000 s"] and trial.checks == [0, 600, 1800, 2400]
  trial.clear_records()
  trial
}

fn Trial.rest(edit self, fixes: Int, interval: Int = 600) {
  @walk(List.filled(fixes, -250), interval)
}

test "a warning is called off by three fixes, once the notice has passed since it was closing" {
  var trial = stopped_short(each(Place.all))
  trial.rest(7)
  expect trial.news() == ["called_off at 6600 s"] and trial.checks == [5400, 6000]
  expect not trial.status().is_warned
}

test "a warning outlasts forgetting, and its wait runs from the next fix" {
  var trial = stopped_short(each(Place.all))
  trial.watch.forget_fixes()
  expect trial.status().is_warned
  trial.rest(7)
  expect trial.news() == ["called_off at 7800 s"]
}

test "forgetting drops the calm fixes, and the wait runs from the next even if it isn't safe" {
  var trial = stopped_short(each(Place.all))
  trial.rest(4)
  trial.watch.forget_fixes()
  trial.walk([30], 600)
  trial.rest(7)
  expect trial.news() == ["called_off at 10200 s"] and trial.checks == [5400, 6000, 9000, 9600]
}

test "a fix that's dated back drops the calm fixes, and the wait runs from it" {
  var trial = stopped_short(each(Place.all))
  trial.rest(4)
  trial.rest(1, -100)
  expect trial.status().is_warned
  trial.rest(7)
  expect trial.news() == ["called_off at 9500 s"] and trial.checks == [5400, 6000, 8300, 8900]
}

test "a closing fix starts the wait over, and gives no second warning" {
  var trial = stopped_short(each(Place.all))
  trial.rest(3)
  trial.walk([-140, -50, -50], 600)

  // The first fix at rest, at 7,200 s, still reads as a walk. It's the last that's closing.
  expect trial.arrives(0, 50.0, 666.67)
  trial.walk(List.filled(6, -50), 600)
  expect trial.news() == ["called_off at 10800 s"] and trial.checks == [5400, 9600, 10_200]
}

test "an unclear calm fix pauses the count, and a fix that isn't safe starts it over" {
  (east, error, interval, fixes) =
    each((-250, 500.0, 60, 1), (-250, 500.0, 61, 3), (30, 10.0, 60, 3), (300, 500.0, 60, 3))
  var trial = stopped_short(each(Place.all))
  trial.rest(3)
  trial.rest(1, 60)
  trial.walk([east], interval, error)
  trial.rest(3, interval)
  expect trial.news() == ["called_off at {5460 + interval * (1 + fixes)} s"]
}

test "calling off takes a minute, and one more fix after a silence" {
  (waits, told) = each<(List<Int>, Int)>(([20, 20, 20], 5460), ([30, 3600, 30], 9060))
  var trial = stopped_short(:kautokeino)
  trial.rest(3)
  for wait in waits { trial.rest(1, wait) }
  expect trial.news() == ["called_off at {told} s"]
}

test "a warning stands for as long as the animal dozes where no fix is clear" {
  var trial = stopped_short(:kautokeino)
  trial.walk(List.filled(50, -20), 600)
  expect trial.news().is_empty() and trial.checks.is_empty() and trial.status().is_warned
}

test "entering ends a warning, which is then never called off" {
  var trial = stopped_short(each(Place.all))
  trial.walk([30, 30, 30], 600, error: 1.0)
  expect not trial.status().is_warned
  trial.rest(12)
  expect trial.news() == ["entered at 5400 s", "left at 7200 s"]
}

test "an animal that sets off again after a warning is called off takes three new marks" {
  var trial = stopped_short(each(Place.all))
  trial.rest(5)
  trial.walk([-900, -900, -900], 600)
  trial.walk([-900, -900, -800, -700, -600], 60)
  expect trial.news() == ["called_off at 6600 s", "approaching at 8700 s"]
}

fn any_guard(edit rng: random.Rng) -> Guard {
  kind: GuardKind = if rng.below(2) == 0 { :keep_out } else { :keep_in }
  Guard { kind, notice_seconds: 60 + rng.below(if rng.below(4) == 0 { 86_341 } else { 3600 }) }
}

fn is_about_a_warning(change: Change) -> Bool { change is :approaching | :called_off }

test "guards change nothing else, and no warning comes while one stands" (place: Place, seed: u64) {
  var rng = random.new(seed)
  shapes = [pasture, corridor, square]
  var trial = Trial(place, shapes), plain = Trial(place, shapes)
  for zone in 0..3 { trial.watch.set_guard(zone, any_guard(edit rng)) }
  for Stride { east, north, interval, error } in wander(edit rng) {
    match rng.below(60) {
      0 => trial.watch.set_guard(rng.below(3), any_guard(edit rng))
      1 => trial.watch.set_guard(rng.below(3), none)
      2 => {
        trial.watch.forget_fixes()
        plain.watch.forget_fixes()
      }
      else => {}
    }

    were_warned = [0, 1, 2].map(zone => trial.status(zone).is_warned)
    trial.give(east, north, interval, error)
    plain.give(east, north, interval, error)
    expect trial.report?.nearest == plain.report?.nearest
    expect trial.report?.forecast == plain.report?.forecast
    if plain.report?.is_checking == true { expect trial.report?.is_checking == true }
    for zone, was_warned in were_warned {
      Status { presence, change, arrival, is_warned, .. } = trial.status(zone)
      expect presence == plain.status(zone).presence and arrival == plain.status(zone).arrival
      expect plain.status(zone).change == if is_about_a_warning(change) { :nothing } else { change }
      if is_about_a_warning(change) { expect was_warned == (change == :called_off) }
      expect is_warned == if change == :nothing { was_warned } else { change == :approaching }
    }
  }
}

test "an animal that stays put gets no warning, even with a wild fix" (place: Place, seed: u64) {
  var rng = random.new(seed)
  guard = any_guard(edit rng)
  (shape, edge) = if guard.kind == :keep_out { (corridor, 0.0) } else { (pasture, -1000.0) }
  var trial = guarded(place, shape, guard)
  spot = edge - 1000.0 * rng.float().powi(2)
  wild = rng.below(40)
  for fix in 0..60 {
    interval = 1 + rng.below(if rng.below(2) == 0 { 60 } else { 1800 })
    if fix == wild {
      trial.give(spot + 2000.0 * (rng.float() - 0.5), 400.0 * (rng.float() - 0.5), interval, 5.0)
    } else {
      trial.sight(spot, 0.0, interval, edit rng)
    }
  }

  expect trial.news().is_empty()
}

test "a steady walk from afar is warned of once, while at least half the notice is left" (
  place: Place,
  seed: u64,
) {
  var rng = random.new(seed)
  speed = 0.5 + 2.0 * rng.float()
  interval = 30 + rng.below(240)
  var trial = guarded(place), seconds_left = 3000 + rng.below(600)
  while seconds_left > 0 {
    trial.give(-speed * F64(seconds_left), 0.0, interval, 10.0)
    if seconds_left > 1801 { expect trial.news().is_empty() }
    if seconds_left < 900 { expect trial.news().size == 1 and trial.status().is_warned }
    seconds_left -= interval
  }
}

fn Trial.is_resting(self) -> Bool { @report?.forecast is some(:resting) }

test "frequent fixes don't hide a slow walk, which gets its arrival and its warning" {
  (speed, error) = each((0.3, 25.0), (0.15, 10.0), (0.5, 50.0), (1.0, 100.0))
  interval = each(30, 10, 1)
  var trial = guarded(each(Place.kautokeino, :wrangel, :north_pole)), seconds = 0
  while seconds <= 7170 {
    trial.give(speed * F64(seconds - 7200), 0.0, interval, error)
    if seconds >= 960 {
      expect trial.report?.forecast is some(:arrival(first))
        and first.seconds.is_near(F64(7200 - seconds), 1.0)
    }

    if seconds >= 6420 { expect trial.news().size == 1 and trial.status().is_warned }
    seconds += interval
  }
}

test "an animal that halts comes to read as resting" {
  (speed, error, rests_from, log) =
    each((0.3, 25.0, 5400, ""), (1.0, 10.0, 3900, "approaching at 3090 s, called_off at 5520 s"))
  var trial = guarded(each(Place.all))
  for seconds in 0..=14_400 by 30 {
    trial.give(-1080.0 - speed * F64(max(3600 - seconds, 0)), 0.0, 30, error)
    if seconds >= rests_from { expect trial.is_resting() }
  }

  expect trial.news().join(", ") == log
}
