// Own arrivals, guards and warnings, through the whole watch.

import random
import ../collar { Fix, Outline, Report, Status, Watch }
import ../core/boundary { Corner }
import ../core/places { Place }

type Shape = [(F64, F64); 4]

fn rectangle(west: F64, east: F64, south: F64, north: F64) -> Shape {
  [(west, south), (east, south), (east, north), (west, north)]
}

const corridor = rectangle(0.0, 60.0, -9000.0, 9000.0)
const pasture = rectangle(-5000.0, -1000.0, -4000.0, 4000.0)
const square = rectangle(-9000.0, -8000.0, -500.0, 500.0)

// The first fix is at 0 s.
type Trial { place: Place, watch: Watch, seconds: Int? = none, report: Report? = none }

fn Trial.new(place: Place, shapes: [Shape]) -> Trial {
  rings = shapes.map(shape => place.ring(shape))
  Trial { place, watch: Watch.new(rings.map(corners => Outline { corners })) }
}

fn Trial.status(self, zone: Int = 0) -> Status { @watch.status(zone) else panic("no such zone") }

fn Trial.give(edit self, east: F64, north: F64, interval: Int, error: F64) {
  seconds = @seconds.map(last => last + interval) else 0
  @seconds = seconds
  Corner { latitude, longitude } = @place.corner(east, north)
  @report = @watch.observe(Fix { time_ms: seconds * 1000, latitude, longitude, error })
}

// Gives a fix at each of these meters east of the place.
fn Trial.walk(edit self, easts: [Int], interval: Int, error: F64 = 10.0) {
  for east in easts { @give(F64(east), 0.0, interval, error) }
}

fn Trial.arrives(self, zone: Int, meters: F64, seconds: F64) -> Bool {
  @status(zone).arrival is some(own)
    and own.zone == zone
    and own.meters.is_near(meters, 0.01)
    and own.seconds.is_near(seconds, 0.01)
}

test "every zone on the course has its own arrival, and the forecast names the first" {
  var trial = Trial(each(Place.all), [pasture, corridor, square])
  for east in [-3200, -2600] {
    trial.walk([east], 600)
    for zone in 0..3 { expect trial.status(zone).arrival is none }
  }

  trial.walk([-2000], 600)
  expect trial.arrives(0, 1000.0, 1000.0) and trial.arrives(1, 2000.0, 2000.0)
  expect trial.status(2).arrival is none
  expect trial.report?.forecast is some(:arrival(first)) and first.zone == 0
}

test "an own arrival outlasts a refused fix and forgetting, but not a jump" {
  var trial = Trial(:wrangel, [corridor])
  trial.walk([-3200, -2600, -2000], 600)
  if each(true, false) {
    expect trial.walk([-2000], 0) fails :stale
    trial.watch.forget_fixes()
    expect trial.arrives(0, 2000.0, 2000.0)
  } else {
    trial.walk([-100], 10)
    expect trial.report?.is_jump == true and trial.status().arrival is none
  }
}

data Stride { east: F64, north: F64, interval: Int, error: F64 }

// An animal that walks to and fro among the zones, and rests. Some fixes are vague or wild.
fn wander(edit rng: random.Rng) -> List<Stride> {
  var strides = List<Stride>(), east = -3000.0 * rng.float()
  for _ in 0..8 {
    speed = if rng.below(3) == 0 { 0.0 } else { 3.0 * rng.float() * -(east + 500.0).sign() }
    interval = 20 + rng.below(300)
    for _ in 0..3 + rng.below(12) {
      east += speed * F64(interval)
      error = if rng.below(10) == 0 { 500.0 } else { 10.0 }
      scatter = if rng.below(20) == 0 { 6000.0 } else { error }
      (off_east, north) = (scatter * (rng.float() - 0.5), scatter * (rng.float() - 0.5))
      strides.push(Stride { east: east + off_east, north, interval, error })
    }
  }

  strides
}

test "a zone's own arrival is what a watch over that zone alone forecasts" (
  place: Place,
  seed: u64,
) {
  var rng = random.new(seed)
  shapes = [pasture, corridor, square]
  zone = rng.below(3)
  var trial = Trial(place, shapes), alone = Trial(place, [shapes[zone]])
  for Stride { east, north, interval, error } in wander(edit rng) {
    trial.give(east, north, interval, error)
    alone.give(east, north, interval, error)
    if alone.report?.forecast is some(:arrival(only)) {
      expect trial.status(zone).arrival is some(own)
        and (own.zone, own.meters, own.seconds) == (zone, only.meters, only.seconds)
    } else {
      expect trial.status(zone).arrival is none
    }
  }
}
