// Works out how soon the animal's course meets each zone's boundary, and which it meets first.

import ./fitting { Course, Motion }
import ./zone { Arrival, Zone }

pub type Forecast =
  // There aren't three fixes from the last three hours that span a minute. Jumps don't count, and
  // nor do fixes from before the clock last went back.
  | too_sparse
  | erratic        // The fix is a jump, or the last fixes don't lie along any one course.
  | resting        // The fixes move no more than their errors explain.
  | nothing_ahead  // The course meets no boundary within a day.
  | arrival(Arrival)

// No reindeer holds a course for longer than a day.
const horizon_seconds = 86_400.0

pub fn own_arrival(index: Size, zone: Zone, motion: Motion) -> Arrival? {
  spec meeting = seconds_to_meet(zone, motion)
  claim (result is not none) == (meeting is some(seconds) and seconds < 24.0 * 3600.0)
  claim if result is some(own) { own.zone == index and meeting == own.seconds }

  :moving(Course { start, velocity }) = motion else return none
  meters = try zone.boundary.distance_ahead(start, velocity.normalize_or_zero())
  seconds = meters / velocity.length()
  if seconds < horizon_seconds { Arrival { zone: index, meters, seconds } } else { none }
}

pub spec fn have_own_arrivals(zones: [Zone], motion: Motion) -> Bool {
  every index, zone in zones { identical(zone.arrival, own_arrival(index, zone, motion)) }
}

// The forecast is the soonest of the zones' own arrivals.
pub fn predict(zones: [Zone], motion: Motion) -> Forecast {
  proved require have_own_arrivals(zones, motion)

  claim (result is :too_sparse) == (motion is :too_sparse)
  claim (result is :erratic) == (motion is :erratic)
  claim (result is :resting) == (motion is :resting)

  // An arrival is within a day, and is the time that the course takes to meet that zone.
  claim if result is :arrival(first) {
    first.seconds < 24.0 * 3600.0
      and first.zone < zones.size
      and seconds_to_meet(zones[first.zone], motion) == first.seconds
  }

  // No boundary is met before the arrival, or within a day if there is none.
  claim every zone in zones {
    if seconds_to_meet(zone, motion) is some(seconds) {
      not seconds < if result is :arrival(first) { first.seconds } else { 24.0 * 3600.0 }
    }
  }

  match motion {
    :too_sparse => return :too_sparse
    :erratic => return :erratic
    :resting => return :resting
    :moving(_) => {}
  }

  var forecast = Forecast.nothing_ahead, soonest = horizon_seconds
  for index, zone in zones {
    invariant soonest == if forecast is :arrival(first) { first.seconds } else { horizon_seconds }

    // The arrival so far is a true one, for a zone that has been looked at.
    invariant if forecast is :arrival(first) {
      soonest < horizon_seconds
        and first.zone < index
        and seconds_to_meet(zones[first.zone], motion) == soonest
    }

    if zone.arrival is some(own) and own.seconds < soonest {
      soonest = own.seconds
      forecast = :arrival(own)
    }
  }

  forecast
}

spec fn seconds_to_meet(zone: Zone, motion: Motion) -> F64? {
  :moving(Course { start, velocity }) = motion else return none
  meters = try zone.boundary.distance_ahead(start, velocity.normalize_or_zero())
  meters / velocity.length()
}
