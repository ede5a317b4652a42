// Passages, through the whole watch.

import random
import ../core/places { Place }
import ./trials { Shape, Trial, corridor, lying_down, short_corridor, steps, strip }

const wide_corridor = strip(400.0)

// The animal has been found outside the zone by three fixes at one spot, the last of them at 0 s.
fn found_at(east: Int, shape: Shape, place: Place, interval: Int = 600) -> Trial {
  var trial = Trial(place, [shape])
  trial.fixes(east, [-2 * interval, -interval, 0])
  expect trial.log == ["found_outside at 0 s"]
  trial.clear_records()
  trial
}

test "a walk straight over a narrow corridor is checked, and then told" {
  var trial = Trial(each(Place.all), [corridor])
  trial.walk(steps(-305, 30, 41), 30)
  expect trial.log == ["found_outside at 60 s", "passed_through at 480 s"]
  expect trial.checks == [0, 30, 420, 450]
}

test "a wide corridor that's crossed between fixes is told, there and back" {
  var trial = Trial(each(Place.all), [wide_corridor])
  trial.walk([-1900, -1300, -700, -100, 500, 1100, 1700, 1100, 500, -100, -700, -1300])
  expect trial.log
    == ["found_outside at 1200 s", "passed_through at 3600 s", "passed_through at 6600 s"]
}

test "one or two wild fixes beyond a corridor are checked, and not told" {
  var trial = found_at(-300, corridor, each(Place.all))
  trial.walk([2000, -300, -300, -300, 2000, 2000, -300, -300, -300])
  expect trial.log.is_empty() and trial.checks == [600, 3000, 3600]
}

test "a wild fix on the old side starts the count for a passage over" {
  var trial = found_at(-300, corridor, each(Place.all))
  trial.walk([300, 300, -2000, 300, 300, 300, 300, 300, 300])
  expect trial.log == ["passed_through at 3600 s"]
}

test "an animal that's confirmed inside enters and leaves, with no passage" {
  var trial = found_at(-300, wide_corridor, each(Place.all))
  trial.walk([200, 200, 200, 700, 700, 700, 700, 700, 700])
  expect trial.log == ["entered at 1800 s", "left at 3600 s"]
}

test "a passage near a corridor's end goes untold" {
  (north, log) = each((640.0, "passed_through at 1800 s"), (620.0, ""))
  var trial = found_at(-100, strip(60.0, north: north), each(Place.all))
  trial.walk([160, 160, 160])
  expect trial.log.join(", ") == log
}

const square: Shape = [(1000.0, 1000.0), (-1000.0, 1000.0), (-1000.0, -1000.0), (1000.0, -1000.0)]

test "a passage through a compact zone goes untold" {
  var trial = found_at(-1100, square, each(Place.all))
  trial.walk([1100, 1100, 1100])
  expect trial.log.is_empty()
}

test "leaving a hole is a passage, even along its seam" {
  seam: List<(F64, F64)> = [(1000.0, 0.0), (900.0, 0.0)]
  hole = square.reversed().map(((x, y)) => (0.9 * x, 0.9 * y))
  var trial = found_at(0, square + seam + hole + seam.reversed(), each(Place.all))
  trial.walk([1100, 1100, 1100])
  expect trial.log == ["passed_through at 1800 s"]
}

test "forgetting the fixes drops the evidence for a passage, and keeps the bank" {
  var trial = found_at(-300, corridor, each(Place.all))
  trial.walk([300, 300])
  trial.watch.forget_fixes()
  trial.walk([300, 300, 300])
  expect trial.log == ["passed_through at 3000 s"]
}

test "a fix that's dated back drops the evidence for a passage, and keeps the bank" {
  var trial = found_at(-300, corridor, each(Place.all))
  trial.walk([300, 300])
  trial.walk([300], -100)
  trial.walk([300, 300])
  expect trial.log == ["passed_through at 2300 s"]
}

test "the bank never grows old, and vague fixes don't replace it" {
  var trial = found_at(-300, corridor, :kautokeino)
  year = 365 * 86_400
  trial.walk([-20, 30, 80, 80, 80, 80], year)
  trial.walk([300, 300, 300], error: 500.0)
  expect trial.checks.is_empty()
  trial.walk([300, 300, 300])
  expect trial.log == ["passed_through at {6 * year + 3600} s"]
}

test "one wild fix in the bank makes no passage" {
  var trial = Trial(each(Place.all), [corridor])
  trial.walk(each([2000, -300, -300], [-300, 2000, -300], [-300, -300, 2000]))
  trial.walk([-300, -300, -300, -300])
  expect trial.log == ["found_outside at 1200 s"] and trial.checks == [0, 600]
}

test "one wild fix among those that confirm leaving makes no passage" {
  var trial = found_at(-300, wide_corridor, each(Place.all))
  trial.walk([200, 200, 200])
  trial.walk(each([-2000, 700, 700], [700, -2000, 700], [700, 700, -2000]))
  trial.walk([700, 700, 700, 700])
  expect trial.log == ["entered at 1800 s", "left at 3600 s"]
}

// Two wild fixes look just the same, which is a limit in README.md.
test "an animal that backs out of a corridor, and then crosses it, has left and then passed" {
  var trial = found_at(-300, wide_corridor, each(Place.all))
  trial.walk([200, 200, 200, -300, -300, 700, 700, 700, 700])
  expect trial.log == ["entered at 1800 s", "left at 3600 s", "passed_through at 5400 s"]
}

test "the last three clear fixes of a longer passage become the bank" {
  var trial = found_at(-100, strip(60.0, north: 700.0), :kautokeino)
  for north in [0.0, 0.0, 0.0, 0.0] { trial.give(100.0, north, 10, 10.0) }
  for north in [20.0, 20.0, 20.0] { trial.give(160.0, north, 10, 10.0) }
  expect trial.log == ["passed_through at 70 s"]

  // This is opposite the first four, and not the last three.
  trial.walk([-220, -220, -220])
  expect trial.log == ["passed_through at 70 s"]
}

test "unclear fixes during a passage don't join the new bank" {
  var trial = lying_down(each(Place.all), short_corridor)
  trial.fixes(200, [1800, 1830])
  trial.fixes(1400, [1840, 1850], error: 1000.0)
  trial.fixes(200, [1860])
  trial.fixes(-1000, [3600, 3630, 3660])
  expect trial.log == ["passed_through at 1860 s", "passed_through at 3660 s"]
}

// The way round goes down the inlet and back, which README.md gives as a limit.
test "a narrow inlet turns a walk round a zone's corner into a passage" {
  inlet = [(200.0, 0.0), (200.0, -3000.0), (250.0, -3000.0), (250.0, 0.0)]
  shape = [(0.0, 0.0)][..] + inlet + [(5000.0, 0.0), (5000.0, -5000.0), (0.0, -5000.0)]
  var trial = Trial(each(Place.all), [shape])
  for seconds in [0, 600, 1200] { trial.give_at(seconds, -100.0, -600.0) }
  for seconds in [3300, 3330, 3360] { trial.give_at(seconds, 1100.0, 100.0) }
  expect trial.log == ["found_outside at 1200 s", "passed_through at 3360 s"]
}

test "a jump doesn't count toward a passage" {
  var trial = found_at(-300, corridor, :kautokeino)
  trial.walk([2000, 2000, 2000, 2000], 30)
  expect trial.log == ["passed_through at 120 s"] and trial.checks == [30, 60, 90]
}

test "a passage waits for a fourth fix after a silence" {
  var trial = found_at(-300, corridor, :kautokeino)
  trial.walk([300, 300], 30)
  trial.walk([300, 300], 6 * 3600)
  expect trial.log == ["passed_through at {60 + 12 * 3600} s"]
}

test "an unclear fix that's across pauses a passage, and any other starts it over" {
  (east, interval, fixes) = each((70, 60, 4), (60, 60, 4), (70, 61, 6), (50, 60, 6), (-10, 60, 6))
  var trial = found_at(-300, corridor, each(Place.all))
  trial.walk([100, 100, east, 100, 100, 100], interval)
  expect trial.log == ["passed_through at {fixes * interval} s"]
}

test "each zone has its own passage, and one fix may confirm several changes" {
  beside = corridor.map(((east, north)) => (east + 200.0, north))
  pasture = square.map(((east, north)) => (east + 1400.0, north))
  var trial = Trial(:wrangel, [corridor, pasture, beside, square])
  for step, east in [-300, -300, -300, 500, 500, 500] {
    trial.walk([east])
    expect trial.report?.changes == [0, 0, 4, 0, 0, 3][step]
  }

  changes = [0, 1, 2, 3].map(zone => trial.status(zone).change)
  expect changes == [:passed_through, :entered, :passed_through, :nothing]
}

// One fix is up to 30 km from the animal, and gives no sign of it in its error.
data Wild { fix: u8, east: i16, north: i16 }

// Gives the fix with this number, counting from 0, of an animal that's really at this spot.
fn Trial.sight_or_stray(
  edit self,
  number: Int,
  spot: (F64, F64),
  interval: Int,
  wild: Wild?,
  edit rng: random.Rng,
) {
  (east, north) = spot
  if wild is some(off) and Int(off.fix) % 32 == number {
    @give(east + F64(off.east), north + F64(off.north), interval, 30.0 * rng.float())
  } else {
    @sight(east, north, interval, edit rng)
  }
}

fn Trial.changes(self) -> Text { @log.map(entry => entry.cut(' ').0).join(" ") }

test "any walk right through a corridor is told promptly, and once" (
  place: Place,
  wild: Wild?,
  seed: u64,
) {
  var rng = random.new(seed)
  width = 2.0 + 1000.0 * rng.float().powi(3)
  interval = 30 + rng.below(600)
  stride = F64(interval) * (0.5 + 2.0 * rng.float())
  var trial = found_at(-300, strip(width), place, interval), east = -300.0
  slant = rng.float() - 0.5

  // Any fix is clear once the animal is 150 m beyond. A wild one may cost the three before it.
  var fixes = 0, fixes_beyond = 0
  while fixes_beyond < 10 {
    east = min(east + stride, width + 2000.0)
    trial.sight_or_stray(fixes, (east, slant * (east + 300.0)), interval, wild, edit rng)
    fixes += 1
    if east > width + 150.0 { fixes_beyond += 1 }
    if fixes_beyond >= if wild is none { 3 } else { 7 } {
      expect trial.changes() is "passed_through" | "entered left"
    }
  }
}

test "dozing beside or within a corridor makes no passage, even with a wild fix" (
  place: Place,
  wild: Wild?,
  seed: u64,
) {
  var rng = random.new(seed)
  width = 2.0 + 200.0 * rng.float()
  var trial = found_at(-300, strip(width), place)
  for fix in 0..40 {
    east = rng.choice([-40.0, 0.0, width / 2.0, width]) else panic("there are spots")
    trial.sight_or_stray(fix, (east, 0.0), 30 + rng.below(600), wild, edit rng)
  }

  expect not trial.changes().contains("passed_through")
}
