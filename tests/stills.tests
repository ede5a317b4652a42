// Stills, through the whole watch.

import random
import ../collar { Report }
import ../core/places { Place }
import ../core/warning { Guard }
import ./trials { Trial, corridor, guarded, keep_out, lying_down, short_corridor, wide_zone }

fn Trial.is_near(self, meters: F64) -> Bool {
  @report?.nearest is some(nearest) and nearest.meters.is_near(meters, 0.01)
}

fn Trial.rests_at(self, meters: F64) -> Bool {
  @report?.forecast is some(:resting) and @is_near(meters)
}

test "stills keep a resting animal's track from going sparse" {
  var trial = lying_down(each(Place.all))
  for seconds in 3000..=21_000 by 1800 {
    trial.stills([seconds])
    expect trial.rests_at(400.0)
  }

  trial.fixes(-400, [22_800])
  expect trial.rests_at(400.0) and trial.log.is_empty() and trial.checks.is_empty()

  var silent = lying_down(trial.place)
  silent.fixes(-400, [22_800])
  expect silent.report?.forecast is some(:too_sparse) and silent.log.is_empty()
}

test "stills call a warning off" {
  var trial = guarded(each(Place.all))
  for step in 0..6 { trial.fixes(-1750 + 300 * step, [600 * step]) }
  trial.checks.clear()

  trial.stills([3600])
  expect trial.status().change == :nothing and trial.status().is_warned
  for seconds in 4200..=7800 by 600 { trial.stills([seconds]) }
  expect trial.log == ["found_outside at 1200 s", "approaching at 3000 s", "called_off at 6600 s"]
  expect trial.checks == [3600, 4200, 4800, 5400, 6000, 6600, 7200, 7800]
  expect trial.status().arrival is none and not trial.status().is_warned
}

test "a still needs a good time, and then a fix that hasn't been forgotten" {
  var trial = Trial(each(Place.all), [corridor])
  expect trial.stills([0]) fails :no_fix
  expect trial.watch.observe_still(Int.max_value()) fails :bad_time
  trial.lie_down()
  expect trial.watch.observe_still(Int.min_value()) fails :bad_time
  trial.watch.forget_fixes()
  expect trial.stills([2400]) fails :no_fix
  expect trial.status().presence == :outside
}

test "a still may be stale, and may make what comes next stale" {
  var trial = lying_down(each(Place.all))
  for seconds in [1200, 600] { expect trial.stills([seconds]) fails :stale }
  expect trial.status().change == :found_outside
  trial.stills([1800])
  expect trial.stills([1800]) fails :stale
  expect trial.fixes(-400, [1800]) fails :stale
  expect trial.log.is_empty()
}

test "a still doesn't repeat a refused fix" {
  var trial = lying_down(each(Place.all))
  expect trial.fixes(-900, [1800], error: -1.0) fails :bad_error
  trial.stills([2400])
  expect trial.rests_at(400.0) and trial.log.is_empty()
}

test "a jump is judged from the time of the last still" {
  var trial = lying_down(each(Place.all))
  has_still = each(true, false)
  if has_still { trial.stills([3000]) }
  trial.fixes(-2400, [3030])
  expect trial.report?.is_jump == has_still and trial.log.is_empty()
}

test "a passage between two rests is told once" {
  var trial = lying_down(each(Place.all))
  trial.stills([2400, 3600])
  trial.fixes(200, [4200, 4230, 4260])
  for seconds in [4800, 5400, 6000] {
    trial.stills([seconds])
    expect trial.is_near(140.0)
  }

  expect trial.log == ["passed_through at 4260 s"] and trial.checks == [4200, 4230]
}

test "a still that's dated back starts the track over, and keeps its fix" {
  var trial = lying_down(each(Place.all))
  trial.stills([9_000_000, 1800, 2400])
  expect trial.report?.forecast is some(:too_sparse)
  trial.stills([3000])
  expect trial.rests_at(400.0) and trial.log.is_empty() and trial.checks.is_empty()
}

test "a still repeats a jump, and isn't one itself" {
  var trial = lying_down(each(Place.all))
  trial.fixes(-2400, [1230])
  expect trial.report?.is_jump == true
  trial.stills([1231])
  expect trial.report?.is_jump == false and trial.is_near(2400.0)
}

// These fixes are clear: one within the corridor, and one beyond it.
const far_sides = [(30, "entered"), (200, "passed_through")]

test "stills of one wild fix are checked, and send nobody out" {
  var trial = lying_down(each(Place.all))
  (east, _) = each(far_sides)

  // After one second, it's a jump.
  trial.fixes(east, [each(1201, 1800)], error: 1.0)
  trial.stills([1830, 1860, 1890, 3600, 30_000])
  trial.fixes(-400, [30_030, 30_060, 30_090])
  expect trial.log.is_empty() and trial.checks[1..] == [1830, 1860, 1890, 3600, 30_000]
}

test "stills of a wild first fix find nothing" {
  var trial = Trial(each(Place.all), [corridor])
  trial.fixes(30, [-1800], error: 1.0)
  trial.stills([-1200, -600])
  trial.lie_down()
}

test "stills of one wild fix don't turn the bank" {
  var trial = lying_down(each(Place.all))

  // This is too far off to be opposite the bank, but would be opposite a spot beside the corridor.
  trial.fixes(16_800, [2400])
  trial.stills([3000, 3600])
  trial.fixes(-50, [4800, 5400, 6000])
  expect trial.log.is_empty() and trial.checks == [3000, 3600]

  var fooled = lying_down(trial.place)
  fooled.fixes(16_800, [2400, 3000, 3600])
  fooled.fixes(-50, [4800, 5400, 6000])
  expect fooled.log == ["passed_through at 6000 s"]
}

test "an animal that crosses and lies down is checked until its third real fix tells of it" {
  var trial = lying_down(each(Place.all))
  (east, change) = each(far_sides)
  for seconds in [1800, 3600, 5400] {
    trial.fixes(east, [seconds], error: 1.0)
    trial.stills([seconds + 600, seconds + 1200])
  }

  expect trial.log == ["{change} at 5400 s"]
  expect trial.checks == [1800, 2400, 3000, 3600, 4200, 4800]
}

test "stills of a vague fix let the count lapse, and go on asking for a fix" {
  var trial = lying_down(each(Place.all))
  trial.fixes(200, [1800])
  trial.fixes(200, [1830], error: 500.0)
  trial.stills([1920, 1921, 3600])
  expect trial.log.is_empty() and trial.checks == [1800, 1830, 1920, 1921, 3600]
  trial.fixes(200, [3630, 3660, 3690])
  expect trial.log == ["passed_through at 3690 s"]
}

fn any_wait(edit rng: random.Rng) -> Int {
  1 + rng.below(if rng.below(2) == 0 { 60 } else { 1800 })
}

test "stills and one wild fix report nothing of an animal that stays put" (
  place: Place,
  seed: u64,
) {
  var rng = random.new(seed), trial = Trial(place, [corridor]), seconds = 1200
  trial.watch.set_guard(0, Guard { ..keep_out, notice_seconds: 60 + rng.below(7200) })
  spot = -40 - rng.below(500)
  trial.fixes(spot, [0, 600, 1200])
  wild = rng.below(10)
  for fix in 0..15 {
    seconds += any_wait(edit rng)
    if fix == wild {
      east = if rng.below(3) == 0 { 30 } else { rng.below(2000) - 1000 }
      trial.fixes(east, [seconds], error: 1.0)
    } else {
      trial.fixes(spot + rng.below(69) - 34, [seconds])
    }

    for _ in 0..rng.below(8) {
      seconds += any_wait(edit rng)
      trial.stills([seconds])
    }
  }

  expect trial.log == ["found_outside at 1200 s"]
}

// A still is taken as the last fix at a new time, so the twin is given that fix in place of each
// still. Each stay begins with enough real fixes to confirm its side and fill the bank, even if the
// first is a jump.
test "once a stay is confirmed, a still answers as its fix would, but checks a vague one" (
  place: Place,
  seed: u64,
) {
  var rng = random.new(seed), trial = guarded(place), seconds = 0, east = -2500
  var twin = copy trial
  for _ in 0..12 {
    east += rng.below(700) - 100
    error = if rng.below(6) == 0 { 500.0 } else { 5.0 }
    for step in 0..7 + if rng.below(3) == 0 { rng.below(20) } else { 0 } {
      seconds += if step < 7 { 30 } else { any_wait(edit rng) }
      if step < 7 { trial.fixes(east, [seconds], error) } else { trial.stills([seconds]) }
      twin.fixes(east, [seconds], error)
      again = twin.report else panic("the twin has had a fix")
      is_too_vague = step >= 7 and error == 500.0 and -1015 <= east <= 60 + 1015
      expect trial.report == Report { ..again, is_checking: again.is_checking or is_too_vague }
      expect trial.status() == twin.status()
    }
  }
}

// An animal that's 200 m east of the place is within the one zone, and beyond the other.
const crossings = [(wide_zone, "entered"), (corridor, "passed_through")]

test "stills of a vague fix near a boundary ask for the fixes that tell of the crossing" {
  (shape, change) = each(crossings)
  (east, error) = each((200, 100.0), (-100, 200.0))
  var trial = lying_down(each(Place.all), shape)
  trial.fixes(east, [1800], error)
  trial.stills([2400, 3000])
  trial.fixes(200, [3030, 3060, 3090])
  trial.stills([3600])
  expect trial.checks == [2400, 3000, 3030, 3060] and trial.log == ["{change} at 3090 s"]
}

// Gives a still soon and one much later, and tells whether they asked for a fix.
fn Trial.do_stills_check(edit self) -> Bool {
  @checks.clear()
  @stills([3000, 30_000])
  expect @log.is_empty() and @checks.size != 1
  @checks.size == 2
}

test "a fix beside a boundary is checked only if its error is over 15 m" {
  (error, is_checked) = each((15.0, false), (16.0, true))
  var trial = lying_down(each(Place.all), wide_zone)
  trial.fixes(20, [1800])
  trial.fixes(20, [2400], error)
  expect trial.do_stills_check() == is_checked
}

test "a vague fix is checked only if a boundary is within its margin" {
  (error, is_checked) = each((100.0, false), (192.499, false), (192.5, true))
  var trial = lying_down(each(Place.all), wide_zone)
  trial.fixes(-400, [1800], error)
  expect trial.do_stills_check() == is_checked
}

// Spends some hours at one spot, with a collar that takes a real fix only when it's asked to.
fn Trial.doze(edit self, east: Int, since: Int) {
  var seconds = since
  for _ in 0..20 {
    is_asked = @report?.is_checking == true
    seconds += if is_asked { 30 } else { 600 }
    if is_asked { @fixes(east, [seconds]) } else { @stills([seconds]) }
  }
}

test "a collar that does as it's asked tells of a crossing, whatever vague fixes came of it" (
  place: Place,
  seed: u64,
) {
  var rng = random.new(seed)
  (shape, change) = crossings[rng.below(2)]
  var trial = lying_down(place, shape)
  spot = 100 + rng.below(300)
  for step in 0..=rng.below(3) {
    error = 16 + rng.below(300)
    margin = 2 * error + 15
    trial.fixes(spot - margin + 1 + rng.below(2 * margin - 1), [1800 + 30 * step], F64(error))
  }

  trial.doze(spot, since: 1860)
  expect trial.log.size == 1 and trial.log[0].starts_with(change)
}

test "a fix is checked only if it's beyond both margins from the one before" {
  (east, is_checked) = each((-331, false), (-329, true))
  var trial = lying_down(each(Place.all), wide_zone)
  trial.fixes(east, [1800])
  expect trial.checks.is_empty() and trial.do_stills_check() == is_checked
}

test "the first fix after forgetting is checked" {
  var trial = lying_down(each(Place.all), wide_zone)
  trial.watch.forget_fixes()
  trial.fixes(-400, [1800])
  expect trial.checks.is_empty() and trial.do_stills_check()
}

// The animal has walked up to the short corridor, and got to `spot` at 5,400 s.
fn walked_up(place: Place, spot: Int, stride: Int) -> Trial {
  var trial = Trial(place, [short_corridor])
  for step in 0..4 { trial.fixes(spot - stride * (3 - step), [1800 * step]) }
  expect trial.log == ["found_outside at 3600 s"]
  trial.clear_records()
  trial
}

test "stills after a walk ask for a fix, without which the next passage goes untold" {
  var trial = walked_up(each(Place.all), spot: -400, stride: 1800)
  is_heeded = each(true, false)
  trial.stills([7200])
  if is_heeded { trial.fixes(-400, [7230]) }
  night = List.filled_by(15, step => 9000 + 1800 * step)
  trial.stills(night)
  expect trial.checks == if is_heeded { [7200] } else { [7200] + night }

  trial.fixes(200, [34_800, 34_830, 34_860])
  expect trial.log.join(", ") == if is_heeded { "passed_through at 34860 s" } else { "" }
}

// The vague fix doesn't join the bank, which README.md gives as a limit.
test "a vague fix can bear out a sharp one, and the next passage then goes untold" {
  var trial = walked_up(each(Place.all), spot: -2200, stride: 1800)
  trial.fixes(-400, [7200], error: 200.0)
  trial.doze(-400, since: 7200)
  trial.fixes(200, [34_800, 34_830, 34_860])
  expect trial.checks == [7800] and trial.log.is_empty()
}

test "a collar that does as it's asked tells of a passage, whatever walk came before the rest" (
  place: Place,
  seed: u64,
) {
  var rng = random.new(seed)
  spot = -40 - rng.below(500)
  var trial = walked_up(place, spot, stride: rng.below(4000))
  trial.doze(spot, since: 5400)
  beyond = 100 + rng.below(300)
  trial.fixes(beyond, [30_000])
  trial.doze(beyond, since: 30_000)
  expect trial.log == ["passed_through at 30060 s"]
}

// All of this is far from the corridor, so nothing else asks for a fix.
test "a still asks for a fix unless the last two real ones agree, whatever came between" (
  place: Place,
  seed: u64,
) {
  var rng = random.new(seed), trial = lying_down(place), seconds = 1200
  var taken: List<(Int, Int)> = [(-400, 35), (-400, 35)]  // Meters east, and margins.
  for _ in 0..60 {
    seconds += 2 + rng.below(30)
    east = -1000 - 2 * rng.below(100) - if rng.below(5) == 0 { 3000 } else { 0 }
    error = rng.below(40)
    match rng.below(10) {
      0 => {
        trial.watch.forget_fixes()
        taken.clear()
      }
      1 => expect trial.fixes(east, [seconds], error: -1.0) fails :bad_error
      2..=5 if not taken.is_empty() => {
        // After a wild date, the clock goes back.
        trial.stills([if rng.below(4) == 0 { 9_000_000 - seconds } else { seconds }])
        do_agree = taken.last_items(2) is [(from, first), (to, second)]
          and (to - from).abs() <= first + second
        expect trial.report?.is_checking == not do_agree
      }
      else => {
        // The tenth keeps the map's rounding from deciding a tie.
        trial.fixes(east, [seconds], F64(error) + 0.1)
        taken.push((east, 2 * error + 15))
      }
    }
  }
}
