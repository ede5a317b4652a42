// A fix, and whether a collar may sleep on it while stills repeat it.

import ./evidence
import ./sphere

// One reading from the receiver.
pub data Fix {
  time_ms: Int,    // Milliseconds from any starting point, as long as it's always the same one.
  latitude: F64,   // Degrees north.
  longitude: F64,  // Degrees east.
  error: F64,      // The radius in meters that holds the true position about two times in three.
}

// A still asks for a real fix whenever a fix would, and for these two reasons of its own. `before`
// is the real fix before the one that it repeats, and `nearest` is the meters to the
// nearest boundary.
pub fn needs_second_look(fix: Fix, before: Fix?, nearest: F64?) -> Bool {
  (nearest is some(meters) and is_too_vague(fix, meters)) or not is_borne_out(fix, before)
}

// A fix whose error is more meters than this is *vague*.
const largest_sharp_error = 15.0

// A sharp fix that isn't clear shows an animal beside the boundary. With a vague one, it may be
// well over.
fn is_too_vague(fix: Fix, meters_to_boundary: F64) -> Bool {
  fix.error > largest_sharp_error and meters_to_boundary <= evidence.margin(fix.error)
}

// A fix with none near it may be wild. Or it may end a walk, and leave the banks far behind.
pub fn is_borne_out(fix: Fix, before: Fix?) -> Bool {
  claim result
    == (before is some(other)
      and meters_between(other, fix) <= (2.0 * other.error + 15.0) + (2.0 * fix.error + 15.0))

  earlier = before else return false
  meters_between(earlier, fix) <= evidence.margin(earlier.error) + evidence.margin(fix.error)
}

fn meters_between(from: Fix, to: Fix) -> F64 {
  start = sphere.point_at(from.latitude, from.longitude)
  sphere.distance(start, sphere.point_at(to.latitude, to.longitude))
}
