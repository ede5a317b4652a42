// Judges whether a fix can follow the ones before it, in time and in distance. No one bad fix may
// shut the gate on the good ones after it.

import ./sphere { Point }

// A fix as a spot on the globe. The animal was within `margin` meters of `point`.
pub data Position { time: Moment, point: Point, margin: F64 }

// In meters a second, a little more than a reindeer's sprint.
const top_speed = 25.0

pub type Verdict =
  | follows
  | jump     // No reindeer could have got there from the last fix.
  | rewound  // It's dated between the last two fixes, so the last one's date was probably wild.

// `anchor` is the position that the next fix has to be within reach of.
pub type Gate {
  pub readonly latest: Moment? = none,
  pub readonly previous: Moment? = none,
  pub readonly anchor: Position? = none,
}
  claim if @previous is some(previous) { @latest is some(latest) and previous < latest }

pub fn Gate.new() -> Gate { Gate {} }

pub fn Gate.is_stale(self, time: Moment) -> Bool {
  claim result == (@latest == time or (@previous is some(previous) and time <= previous))

  latest = @latest else return false
  time == latest or (time < latest and @previous is some(previous) and time <= previous)
}

pub fn Gate.admit(edit self, position: Position) -> Verdict {
  proved require not @is_stale(position.time)

  claim @has_admitted(position, old self)
  claim (result == :rewound) == (old self).is_rewound(position.time)
  claim (result == :jump) == (old self).is_jump(position)

  // Two fixes in a row are never both jumps.
  claim if result == :jump { old @anchor is not none and @anchor is none }

  is_rewound = @latest is some(latest) and position.time < latest
  is_jump = not is_rewound and @anchor is some(anchor) and not is_in_reach(anchor, position)
  if not is_rewound { @previous = @latest }
  @latest = position.time

  // The anchor may have been the wild one, or the animal may be on a truck, so a jump drops it.
  @anchor = if is_jump { none } else { position }
  if is_rewound { :rewound } else if is_jump { :jump } else { :follows }
}

fn is_in_reach(from: Position, to: Position) -> Bool {
  reach = top_speed * (to.time - from.time).float_seconds() + from.margin + to.margin
  sphere.distance(from.point, to.point) <= reach
}

pub spec fn Gate.is_rewound(self, time: Moment) -> Bool {
  @latest is some(latest) and time < latest
}

// Getting there from the anchor would take over 25 m/s, even with both margins allowed for.
pub spec fn Gate.is_jump(self, to: Position) -> Bool {
  from = @anchor else return false
  seconds = (to.time - from.time).float_seconds()
  not @is_rewound(to.time)
    and not sphere.distance(from.point, to.point) <= 25.0 * seconds + from.margin + to.margin
}

// A date that was found to be wild is forgotten, so that no later fix is judged against it.
pub spec fn Gate.has_admitted(self, position: Position, before: Gate) -> Bool {
  @latest == position.time
    and @previous == if before.is_rewound(position.time) { before.previous } else { before.latest }
    and if before.is_jump(position) { @anchor is none } else { identical(@anchor, position) }
}
