// The rules in NOTES.md that span several fixes, proved for one zone's tally, passage and lookout,
// and for the gate. The claims on `Watch.consider` say that those move in just this way.

import ./core/boundary { Boundary }
import ./core/evidence { Presence, Side, Sighting, Tally }
import ./core/gate { Gate, Position }
import ./core/passage { Passage, is_opposite }
import ./core/sphere { Point }
import ./core/warning { Guard, Lookout, Reading, closes_in, is_apart_from, is_held }

// The tally after all of these fixes and stills, oldest first.
spec fn replay(start: Tally, sightings: [Sighting]) -> Tally {
  last = sightings.last() else return start
  replay(start, sightings[..sightings.size - 1]).after(last)
}

spec fn is_clear_fix(sighting: Sighting) -> Bool { sighting.is_clear and not sighting.is_still }

spec fn clear_fixes(sightings: [Sighting], side: Side) -> Int {
  sightings.count(sighting => is_clear_fix(sighting) and sighting.side == side)
}

spec fn counted(tally: Tally, side: Side) -> Int { tally.run_for(side)?.fixes else 0 }

// Rule 1. However long the animal dozes where no fix is clear, nothing changes.
pub proof fn dozing_changes_nothing(start: Tally, sightings: [Sighting]) {
  require every sighting in sightings { not sighting.is_clear }

  claim replay(start, sightings).presence == start.presence

  if sightings.size > 0 {
    dozing_changes_nothing(start, sightings[..sightings.size - 1])
  }
}

// Rule 2. One wild fix, or even two, can't put the animal on a side, whatever else comes with them.
// That includes any number of stills.
pub proof fn wild_fixes_move_nobody(start: Tally, sightings: [Sighting], side: Side) {
  require start.presence != side.presence() and counted(start, side) == 0
  require clear_fixes(sightings, side) <= 2

  claim replay(start, sightings).presence != side.presence()
  claim counted(replay(start, sightings), side) <= clear_fixes(sightings, side)

  if sightings.size > 0 {
    wild_fixes_move_nobody(start, sightings[..sightings.size - 1], side)
  }
}

// Rule 2 holds afresh after any fix on the other side, such as the one that confirmed a crossing.
pub proof fn one_fix_clears_the_count(start: Tally, sighting: Sighting, side: Side) {
  require sighting.side != side

  claim counted(start.after(sighting), side) == 0
  claim start.after(sighting).run_for(side) is none
}

// Rule 2 again. A wild fix can't finish off evidence that unclear fixes have followed. The fix
// before the one that makes a report is on the same side, and is clear too, or else the last clear
// one is under two minutes old.
pub proof fn deciding_fix_is_backed(start: Tally, before: Sighting, deciding: Sighting) {
  require start.after(before).after(deciding).presence != start.after(before).presence

  claim before.side == deciding.side
  claim before.is_clear
    or (start.run_for(deciding.side) is some(run) and deciding.time - run.latest <= 2m)
}

// Rule 2 once more. Say that the clear fixes on a side, which with their stills came between `from`
// and `until`, are too few or too brief. Then a wild fix after a silence can't finish them off.
pub proof fn wild_fix_after_silence_moves_nobody(
  start: Tally,
  sightings: [Sighting],
  side: Side,
  from: Moment,
  until: Moment,
  wild: Sighting,
) {
  require start.presence != side.presence() and start.run_for(side) is none
  require are_between(sightings, side, from, until)
  require clear_fixes(sightings, side) <= 2 or until - from < 1m
  require wild.time - until > (until - from) + 2m

  claim replay(start, sightings).after(wild).presence != side.presence()

  brief_burst_moves_nobody(start, sightings, side, from, until)
  if clear_fixes(sightings, side) <= 2 { wild_fixes_move_nobody(start, sightings, side) }
}

spec fn are_between(sightings: [Sighting], side: Side, from: Moment, until: Moment) -> Bool {
  every sighting in sightings {
    if sighting.is_clear and sighting.side == side { from <= sighting.time <= until }
  }
}

// Clear fixes that span less than a minute move nobody, however many there are.
pub proof fn brief_burst_moves_nobody(
  start: Tally,
  sightings: [Sighting],
  side: Side,
  from: Moment,
  until: Moment,
) {
  require start.presence != side.presence() and start.run_for(side) is none
  require are_between(sightings, side, from, until)

  claim if replay(start, sightings).run_for(side) is some(run) {
    from <= run.since and run.latest <= until
  }

  claim if until - from < 1m { replay(start, sightings).presence != side.presence() }

  if sightings.size > 0 {
    brief_burst_moves_nobody(start, sightings[..sightings.size - 1], side, from, until)
  }
}

// Rule 3. Whatever came before, the animal is on the new side by the third clear fix there, if that
// is a minute after the first. If a silence came before that fix, it's there by the next clear one.
// Unclear fixes on that side may come between the three, if all come within two minutes. Clear
// stills may come between them for any length of time.
pub proof fn crossing_is_prompt(
  start: Tally,
  first: Sighting,
  between: [Sighting],
  last: Sighting,
  next: Sighting,
) {
  require if start.run is some(run) { run.since <= first.time }
  require is_clear_fix(first) and is_clear_fix(last) and clear_fixes(between, first.side) >= 1
  require last.side == first.side
  require between.all(sighting => sighting.is_clear) or last.time - first.time <= 2m
  require every sighting in between {
    sighting.side == first.side and first.time <= sighting.time <= last.time
  }

  require last.time - first.time >= 1m

  spec tally = replay(start.after(first), between).after(last)
  spec before = between[between.size - 1]
  claim if last.time - before.time <= (before.time - first.time) + 2m {
    tally.presence == first.side.presence()
  }

  claim if is_clear_fix(next) and next.side == first.side and next.time >= last.time {
    tally.after(next).presence == first.side.presence()
  }

  run_goes_on(start.after(first), between, first.side, first.time, last.time)
}

proof fn run_goes_on(
  start: Tally,
  sightings: [Sighting],
  side: Side,
  since: Moment,
  until: Moment,
) {
  require start.run_for(side) is some(run)
    and run.since <= since <= run.latest
    and run.fixes >= 1
    and not run.is_paused
  require every sighting in sightings { sighting.side == side and since <= sighting.time <= until }
  require sightings.all(sighting => sighting.is_clear) or until - since <= 2m

  claim replay(start, sightings).run_for(side) is some(run)
    and run.since <= since <= run.latest
    and (not run.is_paused or until - since <= 2m)
  claim if sightings.last() is some(last) and last.is_clear {
    replay(start, sightings).run?.latest == last.time
  }

  claim counted(replay(start, sightings), side) >= min(3, 1 + clear_fixes(sightings, side))

  if sightings.size > 0 {
    run_goes_on(start, sightings[..sightings.size - 1], side, since, until)
  }
}

// Rule 3 again. Whatever date one wild fix has, the honest fixes after it are taken, unless the
// first of them has that very date.
pub fn wild_date_deafens_nobody(
  start: Gate,
  wild: Position,
  honest: Position,
  later: Moment,
) -> Bool {
  require if start.latest is some(latest) { latest < honest.time }
  require honest.time != wild.time and honest.time < later

  claim result

  var door = start
  if not door.is_stale(wild.time) { _ = door.admit(wild) }
  if door.is_stale(honest.time) { return false }
  _ = door.admit(honest)
  not door.is_stale(later)
}

// Rule 4. Once the animal is on a side, no more fixes on that side can make another report.
pub proof fn crossing_is_told_once(start: Tally, sightings: [Sighting], side: Side) {
  require start.presence == side.presence()
  require every sighting in sightings { sighting.side == side }

  claim evidence.change(start.presence, replay(start, sightings).presence) == :nothing
  claim replay(start, sightings).presence == start.presence

  if sightings.size > 0 {
    crossing_is_told_once(start, sightings[..sightings.size - 1], side)
  }
}

// Rule 4 again. Every change of side is told, in the right direction, and nothing else is.
pub proof fn changes_are_named_truly(before: Presence, side: Side) {
  spec told = evidence.change(before, side.presence())
  claim side.presence() == if side == :inside { Presence.inside } else { Presence.outside }
  claim evidence.change(before, before) == :nothing
  claim (told == :entered) == (before == :outside and side == :inside)
  claim (told == :left) == (before == :inside and side == :outside)
  claim (told == :found_inside) == (before == :unknown and side == :inside)
  claim (told == :found_outside) == (before == :unknown and side == :outside)
}

// `leader` is at least as far along toward `side` as `follower` is.
spec fn leads(leader: Tally, follower: Tally, side: Side, now: Moment) -> Bool {
  (follower.presence != side.presence() or leader.presence == side.presence())
    and if follower.run_for(side) is some(behind) {
      leader.run_for(side) is some(ahead)
        and ahead.fixes >= behind.fixes
        and ahead.since <= behind.since
        and behind.latest <= ahead.latest
        and (behind.is_paused or not ahead.is_paused)
    } else {
      true
    }
    and (leader.run?.since else now) <= now
    and (leader.run?.latest else now) <= now
}

spec fn are_nested(inner: Tally, outer: Tally, now: Moment) -> Bool {
  leads(outer, inner, :inside, now) and leads(inner, outer, :outside, now)
}

// Rule 5. A fix is at least as deep in a zone as in one that it surrounds, which is only tested. So
// tallies that start out nested stay nested, and the animal is never in the inner zone alone.
pub proof fn zones_stay_nested(
  inner: Tally,
  outer: Tally,
  inner_depth: F64,
  outer_depth: F64,
  error: F64,
  is_still: Bool,
  then: Moment,
  now: Moment,
) {
  require are_nested(inner, outer, then) and then <= now and inner_depth <= outer_depth

  spec next_inner = inner.after(Sighting(inner_depth, error, now, is_still))
  spec next_outer = outer.after(Sighting(outer_depth, error, now, is_still))
  claim are_nested(next_inner, next_outer, now)
  claim if next_inner.presence == :inside { next_outer.presence == :inside }
}

pub proof fn zones_start_nested(now: Moment) { claim are_nested(Tally {}, Tally {}, now) }

// They also stay nested when the clock goes back, and the runs are dropped.
pub proof fn zones_stay_nested_without_runs(inner: Tally, outer: Tally, then: Moment, now: Moment) {
  require are_nested(inner, outer, then)

  claim are_nested(Tally { presence: inner.presence }, Tally { presence: outer.presence }, now)
}

// A jump is given an infinite error, so it's never clear.
pub proof fn jumps_are_never_clear(depth: F64, time: Moment, is_still: Bool) {
  claim not Sighting(depth, F64.infinity(), time, is_still).is_clear
}

// One fix or still, as a zone's passage is given it.
pub data Step { sighting: Sighting, point: Point, is_across: Bool }

spec fn step(start: Passage, next: Step) -> Passage {
  start.after(next.sighting, next.point, next.is_across)
}

spec fn walk(start: Passage, steps: [Step]) -> Passage {
  last = steps.last() else return start
  step(walk(start, steps[..steps.size - 1]), last)
}

spec fn is_clearly_across(next: Step) -> Bool { next.is_across and is_clear_fix(next.sighting) }

spec fn fixes_across(passage: Passage) -> Int { passage.run?.fixes else 0 }

// Rule 1, for passages. However long the animal dozes where no fix is clear, there's none, and the
// bank still says which side it came from.
pub proof fn dozing_makes_no_passage(start: Passage, steps: [Step]) {
  require every next in steps { not next.sighting.is_clear }

  claim steps.is_empty() or not walk(start, steps).is_confirmed
  claim identical(walk(start, steps).bank, start.bank)

  if steps.size > 0 { dozing_makes_no_passage(start, steps[..steps.size - 1]) }
}

// Rules 2 and 13, for passages. One wild fix that's across, or even two, can't make one, whatever
// stills repeat them.
pub proof fn wild_fixes_make_no_passage(start: Passage, steps: [Step]) {
  require fixes_across(start) == 0
  require steps.count(next => is_clearly_across(next)) <= 2

  claim steps.is_empty() or not walk(start, steps).is_confirmed
  claim fixes_across(walk(start, steps)) <= steps.count(next => is_clearly_across(next))

  if steps.size > 0 { wild_fixes_make_no_passage(start, steps[..steps.size - 1]) }
}

// That holds afresh after any fix that isn't across, and after a passage, so none is told twice on
// the same evidence.
pub proof fn passage_count_starts_over(start: Passage, next: Step) {
  require not next.is_across or step(start, next).is_confirmed

  claim fixes_across(step(start, next)) == 0
}

// Rules 2 and 3. If the bank's fixes agree about a spot, one wild fix among them changes nothing.
pub proof fn wild_fix_turns_no_bank(
  start: Passage,
  wild: Step,
  boundary: Boundary,
  spot: Point,
  is_across: Bool,
) {
  require every index in 0..3 { is_opposite(start.bank[index], spot, boundary) == is_across }
  require not step(start, wild).is_confirmed

  claim step(start, wild).faces(spot, boundary) == is_across
}

// Rule 3, for passages. Whatever came before, three clear fixes that are across and span a minute
// make one, or four do if a silence came before the third.
pub proof fn passage_is_prompt(start: Passage, steps: [Step; 4]) {
  spec first = steps[0].sighting
  spec second = steps[1].sighting
  spec third = steps[2].sighting

  require if start.run is some(run) { run.since <= first.time }
  require every index in 0..3 { is_clearly_across(steps[index]) }
  require first.time <= second.time <= third.time and third.time - first.time >= 1m

  spec after_one = step(start, steps[0])
  spec after_two = step(after_one, steps[1])
  spec after_three = step(after_two, steps[2])
  spec is_told = after_one.is_confirmed or after_two.is_confirmed or after_three.is_confirmed
  claim if third.time - second.time <= (second.time - first.time) + 2m { is_told }
  claim if is_clearly_across(steps[3]) and steps[3].sighting.time >= third.time {
    is_told or step(after_three, steps[3]).is_confirmed
  }

  // If the third is the one that tells of it, those three become the bank.
  claim if after_three.is_confirmed {
    every index in 0..3 { identical(after_three.bank[index], steps[2 - index].point) }
  }
}

// The lookout after the first `count` of these fixes.
spec fn look_out(start: Lookout, readings: [Reading], count: Int) -> Lookout {
  if not 0 < count <= readings.size { return start }
  look_out(start, readings, count - 1).after(readings[count - 1])
}

// This isn't apart from any wild reading from `from` on, or if not `is_wild`, from any honest one.
spec fn is_with_the_rest(
  slot: Position?,
  readings: [Reading],
  wild: [Int],
  is_wild: Bool,
  from: Int,
) -> Bool {
  every index, reading in readings {
    if index >= from and wild.has(index) == is_wild { not is_apart_from(slot, reading.position) }
  }
}

// Rule 9. The honest fixes of an animal that stays put are all within their margins of one spot,
// so no two are apart. Nor are one wild fix and its stills, whose indexes are in `wild`. Then no
// warning comes, wherever that fix lands, and whatever arrivals the fixes seem to show.
pub proof fn staying_put_gives_no_warning(
  guard: Guard,
  readings: [Reading],
  wild: [Int],
  count: Int,
) {
  require 0 <= count <= readings.size
  require every index, reading in readings {
    is_with_the_rest(reading.position, readings, wild, wild.has(index), index + 1)
  }

  spec lookout = look_out(Lookout { guard }, readings, count)
  claim not lookout.is_warned()

  // There's at most one mark at the spot, and one for the wild fix.
  claim lookout.stage is :watching([first, second]) and any is_wild: Bool {
    is_with_the_rest(first, readings, wild, is_wild, count)
      and is_with_the_rest(second, readings, wild, not is_wild, count)
  }

  if count > 0 {
    staying_put_gives_no_warning(guard, readings, wild, count - 1)
  }
}

// Marks that are older than the notice are as good as none, so rule 9 holds afresh from then on.
pub proof fn old_marks_count_for_nothing(start: Lookout, reading: Reading) {
  require start.stage is :watching(marks)
    and every slot in marks { not is_held(slot, reading.position.time, start.guard) }

  claim identical(start.after(reading), Lookout { guard: start.guard }.after(reading))
}

// Whatever came before, a warning stands after the third of three closing fixes that come within
// the notice, if each is apart from the others and from any marks that were held.
pub proof fn warning_is_prompt(start: Lookout, readings: [Reading; 3]) {
  require every later in 0..3 {
    fix = readings[later].position
    closes_in(readings[later], start.guard)
      and every earlier in 0..later {
        mark = readings[earlier].position
        is_held(mark, fix.time, start.guard) and is_apart_from(mark, fix)
      }
      and if start.stage is :watching(marks) {
        every slot in marks { slot is none or is_apart_from(slot, fix) }
      }
  }

  claim start.after(readings[0]).after(readings[1]).after(readings[2]).is_warned()
}
