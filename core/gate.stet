// Judges whether a fix can follow the ones before it, in time and in distance. No one bad fix may
// shut the gate on the good ones after it.

import ./sphere { Point }

// A fix as a spot on the globe. The animal was within `margin` meters of `point`.
pub data Position { time: Moment, point: Point, margin: F64 }

// In meters a second, a little more than a reindeer's sprint.
const top_speed = 25.0

pub type Verdict =
  | follows
  | jump     // No reindeer could have got there from the last fix.
  | rewound  // It's dated between the last two fixes, so the last one's date was probably wild.

// `anchor` is the position that the next fix has to be within reach of.
pub type Gate {
  pub readonly latest: Moment? = none,
  pub readonly previous: Moment? = none,
  pub readonly anchor: Position? = none,
}

pub fn Gate.new() -> Gate { Gate {} }

pub fn Gate.is_stale(self, time: Moment) -> Bool {
  claim if @latest is some(latest) and time > latest { not result }
  claim if @latest == time { result }

  latest = @latest else return false
  time == latest or (time < latest and @previous is some(previous) and time <= previous)
}

// Takes a fix that isn't stale.
pub fn Gate.admit(edit self, position: Position) -> Verdict {
  claim @latest == position.time
  claim (result == :rewound) == (old @latest is some(latest) and position.time < latest)

  // Two fixes in a row are never both jumps.
  claim if result == :jump { old @anchor is not none and @anchor is none }

  is_rewound = @latest is some(latest) and position.time < latest
  is_jump = not is_rewound and @anchor is some(anchor) and not is_in_reach(anchor, position)
  if not is_rewound { @previous = @latest }
  @latest = position.time

  // The anchor may have been the wild one, or the animal may be on a truck, so a jump drops it.
  @anchor = if is_jump { none } else { position }
  if is_rewound { :rewound } else if is_jump { :jump } else { :follows }
}

fn is_in_reach(from: Position, to: Position) -> Bool {
  reach = top_speed * (to.time - from.time).float_seconds() + from.margin + to.margin
  sphere.distance(from.point, to.point) <= reach
}
