// Decides, for one guarded zone, when to warn that the animal is approaching its boundary.
//
// One wild fix can make a dozing animal seem to walk, for several fixes after it. So a warning
// takes three *marks*: closing fixes that are too far apart to be of one spot. A fix votes to call
// it off just if it's *calm*.

import ./confirmation { Outcome, Run, Vote }
import ./evidence { Change, Side }
import ./gate { Position }
import ./sphere

pub table GuardKind | safe_side: Side {
  keep_out          | :outside
  keep_in           | :inside
}

// Asks for a warning when the animal is within `notice_seconds` of leaving the zone's safe side.
pub data Guard { kind: GuardKind, notice_seconds: Int }

export const shortest_notice = 60
export const longest_notice = 86_400

// What one fix says to one zone's guard.
pub data Reading {
  position: Position,
  // The side that the animal was known to be on, if this fix is there too and isn't across.
  settled_on: Side?,
  is_clear: Bool,
  arrival_seconds: F64?,  // The zone's own arrival.
}

fn Guard.notice(self) -> Duration { @notice_seconds * 1s }

fn Guard.is_safe(self, reading: Reading) -> Bool { reading.settled_on == @kind.safe_side }

fn Guard.is_closing(self, reading: Reading) -> Bool {
  @is_safe(reading)
    and reading.is_clear
    and reading.arrival_seconds is some(seconds)
    and seconds <= F64(@notice_seconds)
}

// No one spot is within the margins of both.
fn are_apart(a: Position, b: Position) -> Bool {
  sphere.distance(a.point, b.point) > a.margin + b.margin
}

// A third mark is never held, since it gives the warning.
pub type Marks = [Position?; 2]

// The wait for calm, while a warning stands.
pub data Wait {
  since: Moment? = none,  // The last closing fix. If it's none, the wait runs from the next fix.
  run: Run? = none,       // The calm fixes.
}

pub type Stage = watching(Marks) | warned(Wait)

// A guard, and what it has seen.
pub data Lookout {
  guard: Guard,
  stage: Stage = :watching([none; 2]),
  is_checking: Bool = false,  // The last fix asks for another soon.
}

pub fn Lookout.is_warned(self) -> Bool { @stage is :warned(_) }

// Returns the lookout with one more fix taken into account.
pub fn Lookout.after(self, reading: Reading) -> Lookout {
  spec fix = reading.position
  spec is_closing = closes_in(reading, @guard)

  claim result.guard == @guard

  // While no warning stands, a closing fix is a mark if it's apart from all that aren't too old.
  // The third gives the warning.
  claim if @stage is :watching(marks) {
    has_first = is_held(marks[0], fix.time, @guard)
    has_second = is_held(marks[1], fix.time, @guard)
    is_mark = is_closing
      and (not has_first or is_apart_from(marks[0], fix))
      and (not has_second or is_apart_from(marks[1], fix))
    first = if has_first { marks[0] } else { none }
    second = if has_second { marks[1] } else { none }
    match result.stage {
      :warned(wait) => is_mark and has_first and has_second and wait == Wait { since: fix.time }
      :watching(kept) => if is_mark {
        not (has_first and has_second) and identical(kept, [fix, first else second])
      } else {
        identical(kept, [first, second])
      }
    }
  }

  claim if not @is_warned() {
    result.is_checking == (is_closing and not result.is_warned())
  }

  // A warning is called off by the same rule that confirms a crossing.
  claim if @stage is :warned(wait) {
    last_closing = wait.since else fix.time
    is_calm = is_on_safe_side(reading, @guard)
      and not is_closing
      and fix.time - last_closing > Duration.from_seconds(@guard.notice_seconds)
    vote = Vote { is_for: is_calm, is_clear: reading.is_clear, time: fix.time }
    outcome = confirmation.count(wait.run, vote)
    if outcome.is_confirmed {
      identical(result, Lookout { guard: @guard })
    } else {
      result.stage is :warned(next)
        and next.run == outcome.run
        and next.since == (if is_closing { fix.time } else { last_closing })
        and result.is_checking == (outcome.run is not none)
    }
  }

  match @stage {
    :watching(marks) => watch(@guard, marks, reading)
    :warned(wait) => await_calm(@guard, wait, reading)
  }
}

pub spec fn is_on_safe_side(reading: Reading, guard: Guard) -> Bool {
  reading.settled_on == if guard.kind == :keep_out { Side.outside } else { Side.inside }
}

pub spec fn closes_in(reading: Reading, guard: Guard) -> Bool {
  is_on_safe_side(reading, guard)
    and reading.is_clear
    and reading.arrival_seconds is some(seconds)
    and seconds <= F64(guard.notice_seconds)
}

pub spec fn is_held(slot: Position?, now: Moment, guard: Guard) -> Bool {
  slot is some(mark) and not now - mark.time > Duration.from_seconds(guard.notice_seconds)
}

pub spec fn is_apart_from(slot: Position?, fix: Position) -> Bool {
  slot is some(mark) and sphere.distance(mark.point, fix.point) > mark.margin + fix.margin
}

fn watch(guard: Guard, marks: Marks, reading: Reading) -> Lookout {
  fix = reading.position
  held = [if_fresh(marks[0], fix.time, guard), if_fresh(marks[1], fix.time, guard)]
  is_closing = guard.is_closing(reading)
  if not is_closing or held.any(slot => slot is some(mark) and not are_apart(mark, fix)) {
    return Lookout { guard, stage: :watching(held), is_checking: is_closing }
  }

  if held[0] is not none and held[1] is not none {
    return Lookout { guard, stage: :warned(Wait { since: fix.time }) }
  }

  Lookout { guard, stage: :watching([fix, held[0] else held[1]]), is_checking: true }
}

fn if_fresh(slot: Position?, now: Moment, guard: Guard) -> Position? {
  if slot is some(mark) and now - mark.time <= guard.notice() { mark } else { none }
}

// A still votes as a fix does here, since it can call a warning off.
fn await_calm(guard: Guard, wait: Wait, reading: Reading) -> Lookout {
  time = reading.position.time
  is_closing = guard.is_closing(reading)
  since = if is_closing { time } else { wait.since else time }
  is_calm = guard.is_safe(reading) and not is_closing and time - since > guard.notice()
  vote = Vote { is_for: is_calm, is_clear: reading.is_clear, time }
  Outcome { run, is_confirmed } = confirmation.count(wait.run, vote)
  if is_confirmed { return Lookout { guard } }
  Lookout { guard, stage: :warned(Wait { since, run }), is_checking: run is not none }
}

// Returns the lookout without what it has dated, for when the clock goes back.
pub fn Lookout.without_dates(self) -> Lookout {
  claim result.guard == @guard and result.is_warned() == @is_warned()
  claim match result.stage {
    :watching(marks) => marks[0] is none and marks[1] is none
    :warned(wait) => wait.since is none and wait.run is none
  }

  if @is_warned() {
    Lookout { guard: @guard, stage: :warned(Wait {}) }
  } else {
    Lookout { guard: @guard }
  }
}

pub table change(was_warned: Bool, is_warned: Bool) -> Change {
  false | true  => :approaching
  true  | false => :called_off
  _     | _     => :nothing
}
