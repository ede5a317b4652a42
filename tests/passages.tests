// Passages, through the whole watch.

import random
import ../collar { Fix, Outline, Watch }
import ../core/boundary { Corner }
import ../core/places { Place }

// A strip from the place to `width` meters east of it.
fn corridor(width: F64, north: F64 = 9000.0) -> List<(F64, F64)> {
  [(0.0, -9000.0), (width, -9000.0), (width, north), (0.0, north)]
}

const narrow = corridor(60.0)
const wide = corridor(400.0)

// A watch over one zone. Fixes are numbered from 1, and `checks` has those that were `is_checking`.
type Trial {
  place: Place,
  watch: Watch,
  seconds: Int = 0,
  fixes: Int = 0,
  log: List<Text> = [],
  checks: List<Int> = [],
}

fn Trial.new(place: Place, outline: [(F64, F64)]) -> Trial {
  Trial { place, watch: Watch.new([Outline { corners: place.ring(outline) }]) }
}

fn Trial.give(edit self, east: F64, north: F64, interval: Int, error: F64) {
  @seconds += interval
  @fixes += 1
  Corner { latitude, longitude } = @place.corner(east, north)
  report = @watch.observe(Fix { time_ms: @seconds * 1000, latitude, longitude, error })
  status = @watch.status(0) else panic("there is one zone")
  if report.is_checking { @checks.push(@fixes) }
  if status.change != :nothing { @log.push("{status.change.name} {@fixes}") }

  expect report.changes == if status.change == :nothing { 0 } else { 1 }
  if status.change == :passed_through { expect status.presence == :outside }
}

// Gives a fix at each of these meters east of the place.
fn Trial.walk(edit self, easts: [Int], interval: Int = 600, error: F64 = 10.0) {
  for east in easts { @give(F64(east), 0.0, interval, error) }
}

// Gives three fixes at one spot outside the zone, and forgets what they reported.
fn found_at(east: Int, outline: [(F64, F64)], place: Place, interval: Int = 600) -> Trial {
  var trial = Trial(place, outline)
  trial.walk([east, east, east], interval)
  expect trial.log == ["found_outside 3"]
  Trial { ..trial, fixes: 0, log: [], checks: [] }
}

test "a walk straight over a narrow corridor is checked, and then told" {
  var trial = Trial(each(Place.all), narrow)
  trial.walk(List.filled_by(41, step => -305 + 30 * step), 30)

  // The 17th fix is at 480 s.
  expect trial.log == ["found_outside 3", "passed_through 17"]
  expect trial.checks == [1, 2, 15, 16]
}

test "a wide corridor that's crossed between fixes is told, there and back" {
  var trial = Trial(each(Place.all), wide)
  trial.walk([-1900, -1300, -700, -100, 500, 1100, 1700, 1100, 500, -100, -700, -1300])
  expect trial.log == ["found_outside 3", "passed_through 7", "passed_through 12"]
}

test "one or two wild fixes beyond a corridor are checked, and not told" {
  var trial = found_at(-300, narrow, each(Place.all))
  trial.walk([2000, -300, -300, -300, 2000, 2000, -300, -300, -300])
  expect trial.log.is_empty() and trial.checks == [1, 5, 6]
}

test "a wild fix on the old side starts the count for a passage over" {
  var trial = found_at(-300, narrow, each(Place.all))
  trial.walk([300, 300, -2000, 300, 300, 300, 300, 300, 300])
  expect trial.log == ["passed_through 6"]
}

test "an animal that's confirmed inside enters and leaves, with no passage" {
  var trial = found_at(-300, wide, each(Place.all))
  trial.walk([200, 200, 200, 700, 700, 700, 700, 700, 700])
  expect trial.log == ["entered 3", "left 6"]
}

test "a passage near a corridor's end goes untold" {
  (north, log) = each((640.0, "passed_through 3"), (620.0, ""))
  var trial = found_at(-100, corridor(60.0, north), each(Place.all))
  trial.walk([160, 160, 160])
  expect trial.log.join(", ") == log
}

const square: List<(F64, F64)> = [
  (1000.0, 1000.0),
  (-1000.0, 1000.0),
  (-1000.0, -1000.0),
  (1000.0, -1000.0),
]

test "a passage through a compact zone goes untold" {
  var trial = found_at(-1100, square, each(Place.all))
  trial.walk([1100, 1100, 1100])
  expect trial.log.is_empty()
}

test "leaving a hole is a passage, even along its seam" {
  seam: List<(F64, F64)> = [(1000.0, 0.0), (900.0, 0.0)]
  hole = square.reversed().map(((x, y)) => (0.9 * x, 0.9 * y))
  var trial = found_at(0, square + seam + hole + seam.reversed(), each(Place.all))
  trial.walk([1100, 1100, 1100])
  expect trial.log == ["passed_through 3"]
}

test "forgetting the fixes drops the evidence for a passage, and keeps the bank" {
  var trial = found_at(-300, narrow, each(Place.all))
  trial.walk([300, 300])
  trial.watch.forget_fixes()
  trial.walk([300, 300, 300])
  expect trial.log == ["passed_through 5"]
}

test "a fix that's dated back drops the evidence for a passage, and keeps the bank" {
  var trial = found_at(-300, narrow, each(Place.all))
  trial.walk([300, 300])
  trial.walk([300], -100)
  trial.walk([300, 300])
  expect trial.log == ["passed_through 5"]
}

test "the bank never grows old, and vague fixes don't replace it" {
  var trial = found_at(-300, narrow, :kautokeino)
  trial.walk([-20, 30, 80, 80, 80, 80], 365 * 86_400)
  trial.walk([300, 300, 300], error: 500.0)
  expect trial.checks.is_empty()
  trial.walk([300, 300, 300])
  expect trial.log == ["passed_through 12"]
}

test "one wild fix in the bank makes no passage" {
  var trial = Trial(each(Place.all), narrow)
  trial.walk(each([2000, -300, -300], [-300, 2000, -300], [-300, -300, 2000]))
  trial.walk([-300, -300, -300, -300])
  expect trial.log == ["found_outside 3"] and trial.checks == [1, 2]
}

test "one wild fix among those that confirm leaving makes no passage" {
  var trial = found_at(-300, wide, each(Place.all))
  trial.walk([200, 200, 200])
  trial.walk(each([-2000, 700, 700], [700, -2000, 700], [700, 700, -2000]))
  trial.walk([700, 700, 700, 700])
  expect trial.log == ["entered 3", "left 6"]
}

// Two wild fixes look just the same, which is a limit in README.md.
test "an animal that backs out of a corridor, and then crosses it, has left and then passed" {
  var trial = found_at(-300, wide, each(Place.all))
  trial.walk([200, 200, 200, -300, -300, 700, 700, 700, 700])
  expect trial.log == ["entered 3", "left 6", "passed_through 9"]
}

test "the last three clear fixes of a longer passage become the bank" {
  var trial = found_at(-100, corridor(60.0, 700.0), :kautokeino)
  for north in [0.0, 0.0, 0.0, 0.0] { trial.give(100.0, north, 10, 10.0) }
  for north in [20.0, 20.0, 20.0] { trial.give(160.0, north, 10, 10.0) }
  expect trial.log == ["passed_through 7"]

  // This is opposite the first four, and not the last three.
  trial.walk([-220, -220, -220])
  expect trial.log == ["passed_through 7"]
}

test "a jump doesn't count toward a passage" {
  var trial = found_at(-300, narrow, :kautokeino)
  trial.walk([2000, 2000, 2000, 2000], 30)
  expect trial.log == ["passed_through 4"] and trial.checks == [1, 2, 3]
}

test "a passage waits for a fourth fix after a silence" {
  var trial = found_at(-300, narrow, :kautokeino)
  trial.walk([300, 300], 30)
  trial.walk([300, 300], 6 * 3600)
  expect trial.log == ["passed_through 4"]
}

test "an unclear fix that's across pauses a passage, and any other starts it over" {
  (east, interval, told) = each((70, 60, 4), (60, 60, 4), (70, 61, 6), (50, 60, 6), (-10, 60, 6))
  var trial = found_at(-300, narrow, each(Place.all))
  trial.walk([100, 100, east, 100, 100, 100], interval)
  expect trial.log == ["passed_through {told}"]
}

test "each zone has its own passage, and one fix may confirm several changes" {
  place = Place.wrangel
  beside = narrow.map(((east, north)) => (east + 200.0, north))
  pasture = square.map(((east, north)) => (east + 1400.0, north))
  rings = [narrow, pasture, beside, square].map(outline => place.ring(outline))
  var watch = Watch.new(rings.map(corners => Outline { corners }))
  for step, east in [-300.0, -300.0, -300.0, 500.0, 500.0, 500.0] {
    Corner { latitude, longitude } = place.corner(east, 0.0)
    report = watch.observe(Fix { time_ms: 600_000 * step, latitude, longitude, error: 10.0 })
    expect report.changes == [0, 0, 4, 0, 0, 3][step]
  }

  changes = [0, 1, 2, 3].filter_map(zone => watch.status(zone)?.change)
  expect changes == [:passed_through, :entered, :passed_through, :nothing]
}

// One fix is up to 30 km from the animal, and gives no sign of it in its error.
data Wild { fix: u8, east: i16, north: i16 }

// A fix of an animal that's really at this spot. It's off by less than its margin, unless it's
// wild.
fn Trial.sight(edit self, spot: (F64, F64), interval: Int, wild: Wild?, edit rng: random.Rng) {
  (east, north) = spot
  error = 1.0 + 29.0 * rng.float()
  if wild is some(off) and Int(off.fix) % 32 == @fixes {
    @give(east + F64(off.east), north + F64(off.north), interval, error)
  } else {
    (meters, angle) = ((2.0 * error + 14.0) * rng.float(), 7.0 * rng.float())
    @give(east + meters * angle.cos(), north + meters * angle.sin(), interval, error)
  }
}

fn Trial.changes(self) -> Text { @log.map(entry => entry.cut(' ').0).join(" ") }

test "any walk right through a corridor is told promptly, and once" (
  place: Place,
  wild: Wild?,
  seed: u64,
) {
  var rng = random.new(seed)
  width = 2.0 + 1000.0 * rng.float().powi(3)
  interval = 30 + rng.below(600)
  stride = F64(interval) * (0.5 + 2.0 * rng.float())
  var trial = found_at(-300, corridor(width), place, interval), east = -300.0
  slant = rng.float() - 0.5

  // Any fix is clear once the animal is 150 m beyond. A wild one may cost the three before it.
  var fixes_beyond = 0
  while fixes_beyond < 10 {
    east = min(east + stride, width + 2000.0)
    trial.sight((east, slant * (east + 300.0)), interval, wild, edit rng)
    if east > width + 150.0 { fixes_beyond += 1 }
    if fixes_beyond >= if wild is none { 3 } else { 7 } {
      expect trial.changes() is "passed_through" | "entered left"
    }
  }
}

test "dozing beside or within a corridor makes no passage, even with a wild fix" (
  place: Place,
  wild: Wild?,
  seed: u64,
) {
  var rng = random.new(seed)
  width = 2.0 + 200.0 * rng.float()
  var trial = found_at(-300, corridor(width), place)
  for _ in 0..40 {
    east = rng.choice([-40.0, 0.0, width / 2.0, width]) else panic("there are spots")
    trial.sight((east, 0.0), 30 + rng.below(600), wild, edit rng)
  }

  expect not trial.changes().contains("passed_through")
}
