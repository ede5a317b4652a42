// Looks for a straight, steady walk where the recent fixes show no movement. They may have come too
// fast for a slow walk to stand out from their errors. Fixes are given newest first.

import ./fitting { Course, fit_line, meander, memory, recent, seconds_from }
import ./gate { Position }
import ./sphere { Point, earth_radius }

// The search ends with the first fix that's at least this old. After a long wait, it's much older.
const look_back = 30m

// That's enough fixes to reach back so far, even at a track's closest spacing.
pub const most_fixes = 64

// A slow walk has to cover this many margins. With fewer, an animal that got up and lay down a
// little way off would keep within its margins of a steady line.
const least_margins = 3.0

// Looks past the recent fixes, as short a way back as shows a walk.
pub fn find(fixes: [Position]) -> Course? {
  require fixes.size <= most_fixes

  // The newest fix may be too vague to measure from.
  end = try fixes.first_items(recent).min_by(fix => fix.margin)
  now = fixes[0].time
  for oldest in recent..fixes.size {
    start = fixes[oldest]
    if now - fixes[oldest - 1].time >= look_back or now - start.time > memory { break }
    if not is_far_enough(start, end) { continue }

    course = steady_course(fixes[..oldest + 1], start, end) else continue
    if not has_halted(fixes, end, course.velocity.length()) { return course }
  }

  none
}

// A walk that took longer than `look_back` has to cover that much more ground, such as six margins
// in an hour. Otherwise a long wait between fixes would let a slower drift pass for a walk.
fn is_far_enough(start: Position, end: Position) -> Bool {
  look_backs = max(seconds_from(start, end) / look_back.float_seconds(), 1.0)
  chord(start.point, end.point) > look_backs * least_margins * mean_margin(start, end)
}

// Returns the course of the fixes that keep to a steady walk from `start` to `end`. Among so many a
// few may be wild, but if over a fifth are off it, the animal has changed its pace or turned.
fn steady_course(fixes: [Position], start: Position, end: Position) -> Course? {
  require 1 <= fixes.size <= most_fixes

  var steady = [fixes[0]; most_fixes], count = 1
  for fix in fixes[1..] {
    due = start.point.mix(end.point, seconds_from(start, fix) / seconds_from(start, end))
    if chord(due, fix.point) > fix.margin { continue }
    steady[count] = fix
    count += 1
  }

  if fixes.size - count > fixes.size / 5 { return none }
  if fit_line(steady[..count], meander) is :moving(course) { course } else { none }
}

// The newest fixes are all at one spot, though this speed would have taken the animal beyond their
// margins.
fn has_halted(fixes: [Position], end: Position, speed: F64) -> Bool {
  for fix in fixes {
    if chord(fix.point, end.point) > mean_margin(fix, end) { break }
    if speed * seconds_from(fix, end) > fix.margin + end.margin { return true }
  }

  false
}

fn mean_margin(a: Position, b: Position) -> F64 { (a.margin + b.margin) / 2.0 }

// Returns the meters in a straight line. Over a walk that's as good as the distance, and quicker.
fn chord(a: Point, b: Point) -> F64 { earth_radius * (a - b).length() }
