// Keeps what's known about one zone, and gives each fix to its tally, its passage and its guard.

import ./boundary { Boundary }
import ./evidence { Change, Side, Sighting, Tally }
import ./gate { Position }
import ./passage { Passage }
import ./sphere { Point }
import ./warning { Lookout, Reading }

// The first boundary on the animal's course, and how far off it is at the present speed.
pub data Arrival { zone: Size, meters: F64, seconds: F64 }

pub data Zone {
  boundary: Boundary,
  tally: Tally = Tally {},
  passage: Passage = Passage {},
  change: Change = :nothing,
  arrival: Arrival? = none,
  lookout: Lookout? = none,
}

pub fn Zone.record(edit self, sighting: Sighting, position: Position) {
  claim has_recorded(self, old self, sighting, position.point)
  claim has_looked_out(self, old self, sighting, position)
  claim identical(@arrival, old @arrival)

  // A warning comes only while none stands, and is called off only while one does. Nothing else
  // starts one, and only a crossing or a passage ends one otherwise.
  claim (@change == :approaching) == (@is_warned() and not (old self).is_warned())
  claim if @change == :called_off { (old self).is_warned() }
  claim if @change != :approaching {
    @is_warned() == ((old self).is_warned() and @change == :nothing)
  }

  // A passage is told only of an animal that was outside and still is, by a clear fix out there.
  claim if @change == :passed_through {
    old @tally.presence == :outside
      and @tally.presence == :outside
      and sighting.is_clear
      and sighting.side == :outside
  }

  before = @tally.presence
  point = position.point
  is_across = before == :outside and sighting.side == :outside and @passage.faces(point, @boundary)
  @tally = @tally.after(sighting)
  @passage = @passage.after(sighting, point, is_across)
  @change = if @passage.is_confirmed {
    :passed_through
  } else {
    evidence.change(before, @tally.presence)
  }

  lookout = @lookout else return
  if @change != :nothing {
    @lookout = Lookout { guard: lookout.guard }
    return
  }

  is_settled = before == sighting.side.presence() and not is_across
  next = lookout.after(Reading {
    position,
    settled_on: if is_settled { sighting.side } else { none },
    is_clear: sighting.is_clear,
    arrival_seconds: @arrival?.seconds,
  })

  @lookout = next
  @change = warning.change(lookout.is_warned(), next.is_warned())
}

pub fn Zone.is_in_doubt(self) -> Bool {
  @tally.is_in_doubt() or @passage.run is not none or @lookout?.is_checking == true
}

pub fn Zone.is_warned(self) -> Bool { @lookout is some(lookout) and lookout.is_warned() }

// Runs, marks and a warning's wait for calm are all timed by their fixes, so they mean nothing once
// the clock has gone back.
pub fn drop_dated_evidence(edit zones: [Zone]) {
  claim every index, zone in zones { identical(zone, without_dated_evidence((old zones)[index])) }

  for edit zone in zones {
    zone.tally = Tally { presence: zone.tally.presence }
    zone.passage.run = none
    zone.lookout = zone.lookout.map(lookout => lookout.without_dates())
  }
}

pub spec fn without_dated_evidence(zone: Zone) -> Zone {
  tally = Tally { presence: zone.tally.presence }
  lookout = zone.lookout.map(lookout => lookout.without_dates())
  Zone { ..zone, tally, passage: Passage { ..zone.passage, run: none }, lookout }
}

pub spec fn has_evidence(zone: Zone) -> Bool {
  zone.passage.run is not none
    or (zone.lookout is some(lookout) and lookout.is_checking)
    or (zone.tally.run is not none and zone.tally.side.presence() != zone.tally.presence)
}

// The guard has no part in this, and its changes come only of fixes that make no other.
pub spec fn has_recorded(zone: Zone, before: Zone, sighting: Sighting, point: Point) -> Bool {
  opaque

  is_across = before.tally.presence == :outside
    and sighting.side == :outside
    and before.passage.faces(point, before.boundary)
  crossing = evidence.change(before.tally.presence, zone.tally.presence)
  identical(zone.boundary, before.boundary)
    and zone.tally == before.tally.after(sighting)
    and identical(zone.passage, before.passage.after(sighting, point, is_across))
    and (zone.change == :passed_through) == zone.passage.is_confirmed
    and (zone.change == crossing
      or (zone.change is :passed_through | :approaching | :called_off and crossing == :nothing))
}

// A crossing or a passage starts the guard's lookout afresh, and it's given any other fix.
pub spec fn has_looked_out(
  zone: Zone,
  before: Zone,
  sighting: Sighting,
  position: Position,
) -> Bool {
  opaque

  is_news = zone.change is :approaching | :called_off
  earlier = before.lookout else return zone.lookout is none and not is_news
  lookout = zone.lookout else return false
  if zone.tally.presence != before.tally.presence or zone.passage.is_confirmed {
    return identical(lookout, Lookout { guard: earlier.guard }) and not is_news
  }

  settled_on: Side? = match (before.tally.presence, sighting.side) {
    (:inside, :inside) => :inside
    (:outside, :outside) if not before.passage.faces(position.point, before.boundary) => :outside
    else => none
  }

  arrival_seconds = zone.arrival?.seconds
  reading = Reading { position, settled_on, is_clear: sighting.is_clear, arrival_seconds }
  identical(lookout, earlier.after(reading))
    and (zone.change == :approaching) == (lookout.is_warned() and not earlier.is_warned())
    and (zone.change == :called_off) == (earlier.is_warned() and not lookout.is_warned())
}
