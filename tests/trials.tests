// Lets a test give fixes to a whole watch, and read back what it told and when.
//
// Spots are in meters east and north of a place. Times are in seconds.

import random
import ../collar { Outline, Report, Status, Watch }
import ../core/fix { Fix }
import ../core/outline { Corner }
import ../core/places { Place }
import ../core/warning { Guard }

pub type Shape = List<(F64, F64)>

pub fn rectangle(west: F64, east: F64, south: F64, north: F64) -> Shape {
  [(west, south), (east, south), (east, north), (west, north)]
}

// The ground from the place to `width` meters east of it.
pub fn strip(width: F64, south: F64 = -9000.0, north: F64 = 9000.0) -> Shape {
  rectangle(0.0, width, south, north)
}

pub const corridor = strip(60.0)
pub const short_corridor = strip(60.0, south: -1500.0, north: 1500.0)
pub const wide_zone = strip(5000.0)

pub const keep_out = Guard { kind: :keep_out, notice_seconds: 1800 }

pub fn steps(from: Int, stride: Int, count: Int) -> List<Int> {
  List.filled_by(count, step => from + stride * step)
}

pub data Trial {
  place: Place,
  watch: Watch,
  zone_count: Size,
  // The time and the report of the last fix or still that was taken.
  seconds: Int = 0,
  report: Report? = none,
  // Each change, as in "entered at 600 s", or with several zones, "zone 1 entered at 600 s".
  log: List<Text> = [],
  // The time of each report that said `is_checking`.
  checks: List<Int> = [],
}

pub fn Trial.new(place: Place, shapes: [Shape]) -> Trial {
  rings = shapes.map(shape => place.ring(shape))
  watch = Watch.new(rings.map(corners => Outline { corners }))
  Trial { place, watch, zone_count: shapes.size }
}

pub fn guarded(place: Place, shape: Shape = corridor, guard: Guard = keep_out) -> Trial {
  var trial = Trial(place, [shape])
  trial.watch.set_guard(0, guard)
  trial
}

pub fn lying_down(place: Place, shape: Shape = corridor) -> Trial {
  var trial = Trial(place, [shape])
  trial.lie_down()
  trial
}

// Has the animal found outside the one zone, 400 m west of the place, by 1,200 s.
pub fn Trial.lie_down(edit self) {
  @fixes(-400, [0, 600, 1200])
  expect @log == ["found_outside at 1200 s"]
  @clear_records()
}

pub fn Trial.clear_records(edit self) {
  @log.clear()
  @checks.clear()
}

pub fn Trial.status(self, zone: Int = 0) -> Status {
  @watch.status(zone) else panic("no such zone")
}

// The log, without the first sides that were found.
pub fn Trial.news(self) -> List<Text> { @log.filter(entry => not entry.contains("found_")) }

// Makes a fix, without giving it to the watch.
pub fn Trial.fix_at(self, seconds: Int, east: F64, north: F64 = 0.0, error: F64 = 10.0) -> Fix {
  Corner { latitude, longitude } = @place.corner(east, north)
  Fix { time_ms: seconds * 1000, latitude, longitude, error }
}

pub fn Trial.give_at(edit self, seconds: Int, east: F64, north: F64 = 0.0, error: F64 = 10.0) {
  fix = @fix_at(seconds, east, north, error)
  report = @watch.observe(fix)
  @record(report, seconds)
}

// Gives a fix at each of these times, all at the same meters east.
pub fn Trial.fixes(edit self, east: Int, times: [Int], error: F64 = 10.0) {
  for seconds in times { @give_at(seconds, F64(east), 0.0, error) }
}

pub fn Trial.stills(edit self, times: [Int]) {
  for seconds in times {
    report = @watch.observe_still(seconds * 1000)
    @record(report, seconds)
  }
}

// Gives a fix `interval` after the last fix or still. A trial's first fix is at 0 s.
pub fn Trial.give(edit self, east: F64, north: F64, interval: Int, error: F64 = 10.0) {
  @give_at(if @report is none { 0 } else { @seconds + interval }, east, north, error)
}

// Does that at each of these meters east.
pub fn Trial.walk(edit self, easts: [Int], interval: Int = 600, error: F64 = 10.0) {
  for east in easts { @give(F64(east), 0.0, interval, error) }
}

// Gives an honest fix of an animal that's really at this spot. Its error is up to 30 m, and it's
// off by less than its margin.
pub fn Trial.sight(edit self, east: F64, north: F64, interval: Int, edit rng: random.Rng) {
  error = 30.0 * rng.float()
  (meters, angle) = ((2.0 * error + 14.9) * rng.float().sqrt(), 7.0 * rng.float())
  @give(east + meters * angle.cos(), north + meters * angle.sin(), interval, error)
}

// This also checks what holds of every report.
fn Trial.record(edit self, report: Report, seconds: Int) {
  @seconds = seconds
  @report = report
  if report.is_checking { @checks.push(seconds) }

  logged = @log.size
  for zone in 0..@zone_count {
    Status { presence, change, .. } = @status(zone)
    if change == :nothing { continue }
    if change == :passed_through { expect presence == :outside }

    entry = "{change.name} at {seconds} s"
    @log.push(if @zone_count == 1 { entry } else { "zone {zone} {entry}" })
  }

  expect report.changes == @log.size - logged
}
