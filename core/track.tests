import random
import ./fitting { Course }
import ./places { Place }
import ./sphere

// Makes a track from seconds, meters east and meters north. Each fix has a margin of 35 meters.
fn tracked(place: Place, fixes: [(Int, F64, F64)]) -> Track {
  var track = Track()
  for (seconds, east, north) in fixes {
    time = Moment.from_seconds(seconds)
    track.add(Position { time, point: place.point(east, north), margin: 35.0 })
  }

  track
}

// The motion of an animal whose fixes are `interval` seconds apart, at these meters east.
fn motion_of(interval: Int, easts: [F64]) -> Motion {
  tracked(:kautokeino, List.filled_by(easts.size, i => (i * interval, easts[i], 0.0))).motion()
}

fn is_moving_at(motion: Motion, speed: F64) -> Bool {
  motion is :moving(Course { velocity, .. }) and velocity.length().is_near(speed, 0.001)
}

test "too few, too old or too close together is too sparse" {
  expect motion_of(600, []) is :too_sparse
  expect motion_of(600, [0.0, 600.0]) is :too_sparse
  expect motion_of(5401, [0.0, 600.0, 1200.0, 1800.0]) is :too_sparse
  expect motion_of(29, [0.0, 290.0, 580.0]) is :too_sparse
  expect is_moving_at(motion_of(5400, [0.0, 540.0, 1080.0]), 0.1)
  expect is_moving_at(motion_of(30, [0.0, 300.0, 600.0]), 10.0)
}

test "a steady walk gives its velocity, anywhere" (place: Place, east: i8, north: i8) {
  (x, y) = (F64(east) * 10.0, F64(north) * 10.0 + 5.0)
  motion = tracked(place, [(0, -x, -y), (400, -0.6 * x, -0.6 * y), (1000, 0.0, 0.0)]).motion()
  expected = (place.point(x, y) - place.point(0.0, 0.0)).scale(sphere.earth_radius / 1000.0)
  match motion {
    :moving(Course { velocity, .. }) => expect (velocity - expected).length() < 0.001
    :resting => expect x.hypot(y) < 50.0
    else => expect false
  }
}

test "jitter is resting, and so is a halt after a walk" {
  expect motion_of(600, [0.0, 12.0, -9.0, 4.0, -14.0, 8.0, 0.0, 11.0, -6.0]) is :resting
  expect motion_of(600, [0.0, 900.0, 1800.0, 2700.0, 2705.0, 2698.0]) is :resting
}

test "a halt is resting even if the walk before it took much longer" {
  halt = [(7200, 2000.0, 0.0), (7800, 2000.0, 0.0), (8400, 2000.0, 0.0)]
  expect tracked(:kautokeino, [(0, 0.0, 0.0)][..] + halt).motion() is :resting
}

test "an animal that stays on one spot is never given a speed that would take it off that spot" (
  earlier: List<(u8, i8, i8)>,
  first_wait: u8,
  second_wait: u8,
) {
  var fixes = List<(Int, F64, F64)>(), now = 0
  for (wait, east, north) in earlier {
    fixes.push((now, 30.0 * F64(east), 30.0 * F64(north)))
    now += 30 + 30 * Int(wait)
  }

  middle = 30 + 5 * Int(first_wait)
  span = middle + 30 + 5 * Int(second_wait)
  for seconds in [0, middle, span] { fixes.push((now + seconds, 0.0, 0.0)) }

  // It could have gone from one edge of the margin to the other, and no further.
  match tracked(:kautokeino, fixes).motion() {
    :moving(Course { velocity, .. }) => expect velocity.length() * F64(span) <= 2.0 * 35.0
    :resting => {}
    else => expect false
  }
}

test "a slow drift shows once there are enough fixes" {
  expect motion_of(600, [0.0, 12.0, 24.0]) is :resting
  expect is_moving_at(motion_of(600, [0.0, 12.0, 24.0, 36.0, 48.0, 60.0]), 0.02)
}

test "movement starts just where the errors can't explain it, over up to eight fixes" {
  expect motion_of(600, [0.0, 24.0, 48.0]) is :resting
  expect motion_of(600, [0.0, 25.5, 51.0]) is :moving(_)
  expect motion_of(600, List.filled_by(7, i => 6.0 * F64(i))) is :resting
  expect is_moving_at(motion_of(600, List.filled_by(8, i => 6.0 * F64(i))), 0.01)
}

test "fixes 30 s apart aren't thinned, so a turn shows within a minute" {
  expect is_moving_at(motion_of(30, [0.0, 150.0, 300.0, 450.0, 600.0, 300.0, 0.0]), 10.0)
  expect is_moving_at(motion_of(30, [0.0, 150.0, 300.0, 450.0, 150.0, -150.0]), 10.0)
}

test "a fix every second is thinned, and still gives a speed" {
  expect is_moving_at(motion_of(1, List.filled_by(each(200, 211), i => F64(i))), 1.0)
}

test "a wild fix is erratic until three fixes have followed it" {
  easts = [0.0, 600.0, 1200.0, 9000.0, 2400.0, 3000.0, 3600.0]
  expect motion_of(600, easts[..each(4, 5, 6)]) is :erratic
  expect is_moving_at(motion_of(600, easts), 1.0)
}

test "a vague fix barely bends the course" {
  var track = tracked(:kautokeino, [(0, 0.0, 0.0), (600, 600.0, 0.0)])
  point = Place.kautokeino.point(2000.0, 900.0)
  track.add(Position { time: Moment.from_seconds(1200), point, margin: 5000.0 })
  expect is_moving_at(track.motion(), 1.0)
}

test "a course starts from the newest fix, moved only as far as that is vaguer than the others" {
  place = each(Place.all)
  (margin, north) = each((15.0, 0.0), (35.0, 0.0), (55.0, 20.0))
  var bent = tracked(place, [(0, 0.0, 0.0), (600, 600.0, 300.0)])
  bent.add(Position { time: Moment.from_seconds(1200), point: place.point(1200.0, 0.0), margin })
  expect bent.motion() is :moving(course)
    and sphere.distance(course.start, place.point(1200.0, north)) < 0.01
}

test "an older vague fix is judged by its own margin" {
  var track = Track()
  for (seconds, east, north, margin) in [
    (0, 0.0, 900.0, 5000.0),
    (600, 600.0, 0.0, 35.0),
    (1200, 1200.0, 0.0, 35.0),
  ] {
    point = Place.kautokeino.point(east, north)
    track.add(Position { time: Moment.from_seconds(seconds), point, margin })
  }

  expect is_moving_at(track.motion(), 1.0)
}

test "a walk may bend by its margin and a fifth of its length, and no more" {
  place = each(Place.all)

  // The middle fix lies two thirds of its detour off the fitted line, and may be 35 + 240 m off.
  bent = tracked(place, [(0, 0.0, 0.0), (600, 600.0, 410.0), (1200, 1200.0, 0.0)])
  too_bent = tracked(place, [(0, 0.0, 0.0), (600, 600.0, 415.0), (1200, 1200.0, 0.0)])
  expect is_moving_at(bent.motion(), 1.0)
  expect too_bent.motion() is :erratic
}

test "fixes that are seconds apart still count toward the three" {
  seconds =
    each<List<Int>>([0, 20, 1800], [0, 29, 60], [0, 10, 20, 10_805], [0, 10, 10_801, 10_802])
  track = tracked(:kautokeino, seconds.map(second => (second, F64(second), 0.0)))
  expect is_moving_at(track.motion(), 1.0)
}

test "a wild fix is erratic even if the two before it came seconds apart" {
  fixes = [(0, 0.0, 0.0), (1800, 1800.0, 0.0), (1820, 1820.0, 0.0), (3600, 3600.0, 4000.0)]
  expect tracked(:kautokeino, fixes).motion() is :erratic
}

// The waits lie around the spacing, the shortest span and the memory.
const waits = [1, 10, 29, 30, 31, 59, 60, 600, 5400, 10_710, 10_740, 10_770, 10_790, 10_801]

test "a track is too sparse just if all of its fixes would be, without thinning" (
  steps: List<(u8, u8)>,
) {
  var track = Track(), times = List<Int>(), now = 0
  for (wait, repeats) in steps {
    seconds = waits[Int(wait) % waits.size]
    for _ in 0..=if seconds < 30 { repeats % 70 } else { 0 } {
      now += seconds
      times.push(now)
      track.add(Position { time: Moment.from_seconds(now), point: Vec3.zero(), margin: 35.0 })
      fresh = times.filter(time => now - time <= 3 * 3600)
      expect (track.motion() is :too_sparse) == (fresh.size < 3 or now - fresh[0] < 60)
    }
  }
}

// An animal on a line that runs east, and a collar whose pace keeps changing. A fix is off by up
// to `scatter` meters.
type Outing {
  place: Place,
  rng: random.Rng,
  margin: F64,
  scatter: F64,
  track: Track = Track(),
  seconds: Int = 0,
  wait: Int = 30,
  east: F64 = 0.0,
}

fn Outing.new(place: Place, seed: u64, is_noisy: Bool) -> Outing {
  var rng = random.new(seed)
  error = 100.0 * rng.float()
  Outing { place, rng, margin: 2.0 * error + 15.0, scatter: if is_noisy { error } else { 0.0 } }
}

// Walks on for one wait, and takes a fix, which is wild by `stray` meters.
fn Outing.step(edit self, speed: F64, longest_wait: Int, stray: F64 = 0.0) {
  if @rng.below(10) == 0 {
    @wait = 1 + @rng.below(if @rng.below(3) == 0 { longest_wait } else { 40 })
  }

  @seconds += @wait
  @east += speed * F64(@wait)
  (off, angle) = (stray + @scatter * @rng.float().sqrt(), 7.0 * @rng.float())
  point = @place.point(@east + off * angle.cos(), off * angle.sin())
  @track.add(Position { time: Moment.from_seconds(@seconds), point, margin: @margin })
}

test "a walk of four margins in half an hour shows, at any pace of fixes and after any other" (
  place: Place,
  seed: u64,
) {
  var outing = Outing(place, seed, is_noisy: false)
  duration = 200 + outing.rng.below(1601)
  speed = 4.0 * outing.margin / F64(duration)
  earlier_speed = -speed * F64(outing.rng.below(3))
  for _ in 0..outing.rng.below(100) { outing.step(earlier_speed, duration / 4) }

  outing.step(speed, duration / 4)
  start = outing.seconds
  while outing.seconds < start + 3 * duration {
    outing.step(speed, duration / 4)
    if outing.seconds >= start + duration {
      expect outing.track.motion() is :moving(course)
        and course.velocity.length().is_near(speed, 0.001 * speed)
    }
  }
}

test "neither scattered fixes nor a wild one make such a walk read as resting" (
  place: Place,
  seed: u64,
) {
  var outing = Outing(place, seed, is_noisy: true)
  duration = 200 + outing.rng.below(1601)
  speed = 4.0 * outing.margin / F64(duration)
  outing.step(speed, 60)
  (start, wild) = (outing.seconds, outing.rng.below(150))
  for fix in 0..200 {
    outing.step(speed, 60, stray: if fix == wild { 3000.0 * outing.rng.float() } else { 0.0 })

    // A wild fix that lands a little way back looks like a halt, until the next one comes.
    if fix != wild and outing.seconds >= start + duration {
      expect outing.track.motion() is not :resting
    }
  }
}

// Returns the motion of a track that has been given only the last eight of this one's fixes.
fn Track.motion_of_last_eight(self) -> Motion { Track { ..self, size: min(@size, 8) }.motion() }

test "a halt outweighs the walk before it, within half an hour and sooner after a faster one" (
  place: Place,
  seed: u64,
  is_noisy: Bool,
) {
  var outing = Outing(place, seed, is_noisy)
  duration = 60 + outing.rng.below(1741)
  while outing.seconds < 1800 { outing.step(4.0 * outing.margin / F64(duration), 60) }

  // The walk would have covered four margins by then, or six if scatter has to be ruled out.
  delay = if is_noisy { min(duration * 3 / 2, 1800) } else { duration }
  halt = outing.seconds
  while outing.seconds < halt + 2400 {
    outing.step(0.0, 60)
    if outing.seconds >= halt + delay {
      expect outing.track.motion() == outing.track.motion_of_last_eight()
    }
  }
}

test "fixes that are five minutes or more apart are judged by the last eight alone" (seed: u64) {
  var rng = random.new(seed), fixes = List<(Int, F64, F64)>(), seconds = 0, east = 0.0
  stride = 40.0 * rng.float()
  for _ in 0..40 {
    seconds += 300 + rng.below(2) * rng.below(2) * rng.below(100)
    east += stride
    fixes.push((seconds, east, if rng.below(6) == 0 { 300.0 } else { 0.0 }))
    expect tracked(:wrangel, fixes).motion() == tracked(:wrangel, fixes.last_items(8)).motion()
  }
}

test "the one fix that shows a halt isn't passed over as wild" {
  walk = [(0, 127.0), (30, 108.0), (60, 85.0), (90, 85.0), (120, 85.0), (150, 85.0)]
  fixes = walk[..] + [(180, 0.0), (380, 0.0), (425, 0.0)]
  track = tracked(:kautokeino, fixes.map(((seconds, east)) => (seconds, east, 0.0)))
  expect track.motion() is :resting
}

test "a wild fix that lies ahead on a slow walk isn't taken for a halt there" {
  easts = List.filled_by(40, i => 4.5 * F64(if i == 19 { 39 } else { i }))
  expect is_moving_at(motion_of(30, easts), 0.15)
}

test "a slow walk has to cover over three margins in half an hour" {
  expect motion_of(30, List.filled_by(200, i => 104.0 * F64(i) / 60.0)) is :resting
  expect motion_of(30, List.filled_by(200, i => 106.0 * F64(i) / 60.0)) is :moving(_)
}

test "a vague fix doesn't hide a slow walk" {
  var track = tracked(:kautokeino, List.filled_by(40, i => (30 * i, 4.5 * F64(i), 0.0)))
  point = Place.kautokeino.point(180.0, 200.0)
  track.add(Position { time: Moment.from_seconds(1200), point, margin: 500.0 })
  expect is_moving_at(track.motion(), 0.15)
}

test "an animal that gets up and lies down a little way off isn't on a slow walk" {
  easts = List.filled(60, 0.0) + List.filled(each(8..60), each(75.0, 106.0, 140.0, 400.0))
  expect motion_of(30, easts) is :resting
}
