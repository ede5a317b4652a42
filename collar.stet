// Tells a tracking collar which grazing zones a reindeer is in, when it has really crossed a
// boundary, and how soon it might reach the next.
//
// This file has the calls that C makes. consider.stet has the work that a fix and a still share.

// A panic would take the collar's firmware down with it.
must not panic

part consider

import ./core/boundary { Boundary }
import ./core/evidence { Change, Presence, Sighting, Tally }
import ./core/fitting { Motion }
import ./core/fix { Fix, is_borne_out, needs_second_look }
import ./core/forecast { Forecast, have_own_arrivals, own_arrival, predict }
import ./core/gate { Gate, Position }
import ./core/outline { Corner, Flaw }
import ./core/passage { Passage }
import ./core/sphere
import ./core/track { Track }
import ./core/warning { Guard, Lookout }
import ./core/zone {
  Arrival, Zone, drop_dated_evidence, has_evidence, has_looked_out, has_recorded,
  without_dated_evidence,
}

// A zone's corners, in order, either way round. Its edges are great circles, and its inside is the
// smaller part of the globe. Zones may nest and overlap.
pub data Outline { corners: [Corner] }

// `zone` is the position of the first outline that was refused.
pub data BadZone { zone: Size, flaw: Flaw }

// Why a fix or a still was refused. A refused one changes nothing.
pub type BadFix =
  | bad_position  // The latitude or the longitude is out of range, or isn't a number.
  | bad_error     // The error is negative, is larger than the globe, or isn't a number.
  | bad_time      // The time is more than 18,000 years from its starting point.
  | stale         // The time has been covered already, so the fix would count twice.
  | no_fix        // The still has no fix to repeat, since there's been none or they were forgotten.

// Why a guard was refused. A refused guard changes nothing.
pub type BadGuard = unknown_zone | bad_notice

// Where the animal stands with one zone, and what the last fix or still that was taken changed.
pub data Status {
  presence: Presence,
  change: Change,
  // The arrival that the fix's forecast would have given if this were the only zone.
  arrival: Arrival?,
  guard: Guard?,
  is_warned: Bool,  // A warning stands.
}

// The boundary that is closest to the fix, in any direction.
pub data Nearest { zone: Size, meters: F64 }

pub data Report {
  // How many zones this fix changed. The status of each zone says how.
  changes: Int,
  // No reindeer could have got here from the last fix, so this one doesn't count toward a crossing
  // or a passage.
  is_jump: Bool,
  // The fix is a jump, or there's evidence for a side, a passage, a warning or calling one off
  // that isn't confirmed. A still also says this if its fix is vague and near a boundary, or isn't
  // borne out by the fix before. Take another fix soon, since a still can't confirm a side or a
  // passage.
  is_checking: Bool,
  // This is none only if there are no zones.
  nearest: Nearest?,
  forecast: Forecast,
}

// Follows one animal.
pub type Watch {
  zones: List<Zone>,
  gate: Gate = Gate(),
  track: Track = Track(),
  last_fix: Fix? = none,    // What a still repeats. It may be a jump, which the track lacks.
  fix_before: Fix? = none,  // The real fix that came before that one.
}
  claim (@last_fix is none) == (@gate.latest is none)
  claim if @last_fix is some(fix) { is_in_range(fix) }

  // No run is dated in the future, which would hold up a crossing.
  claim every zone in @zones {
    if zone.tally.run is some(run) { @gate.latest is some(latest) and run.since <= latest }
  }

  claim every zone in @zones {
    if zone.passage.run is some(run) { @gate.latest is some(latest) and run.since <= latest }
  }

  // No evidence for a passage outlasts a stay inside, to tell of the same crossing again.
  claim every zone in @zones {
    if zone.passage.run is not none { zone.tally.presence == :outside }
  }

  claim every time in @track.given { @gate.latest is some(latest) and time <= latest }

// Begins a watch, with its own copy of the boundaries. A zone is known by its position here.
export fn Watch.new(outlines: [Outline]) -> Watch fails BadZone {
  claim if succeeds { result.gate.latest is none and result.track.given.is_empty() }
  claim if succeeds {
    result.zones.size == outlines.size and every zone in result.zones { zone.tally == Tally {} }
  }

  claim if succeeds {
    every zone in result.zones { identical(zone.passage, Passage {}) }
  }

  claim if succeeds {
    every zone in result.zones { zone.lookout is none and zone.arrival is none }
  }

  // Each zone has the boundary of its own outline.
  claim if succeeds {
    every index, zone in result.zones {
      identical(zone.boundary, Boundary.new(outlines[index].corners))
    }
  }

  var zones = List<Zone>()
  zones.reserve(outlines.size)
  for index, outline in outlines {
    ring = Boundary.new(outline.corners) catch flaw { fail BadZone { zone: index, flaw } }
    zones.push(Zone { boundary: ring })
  }

  Watch { zones }
}

// Sets or changes a zone's guard, or removes it if `guard` is none. Unless the guard is the one
// that the zone had, that drops any warning, and the evidence for one, with no change reported.
export fn Watch.set_guard(edit self, zone: Int, guard: Guard?) fails BadGuard {
  claim never allocates
  claim if fails { identical(self, old self) }
  claim succeeds
    == (0 <= zone < old @zones.size and 60 <= (guard?.notice_seconds else 60) <= 86_400)

  // A guard changes nothing that crossings, passages or forecasts depend on, and no other zone.
  claim identical(@gate, old @gate) and identical(@track, old @track)
  claim @zones.size == old @zones.size
  claim every index, now in @zones {
    before = (old @zones)[index]
    if succeeds and index == zone and guard != before.lookout?.guard {
      identical(now, Zone { ..before, lookout: guard.map(given => Lookout { guard: given }) })
    } else {
      identical(now, before)
    }
  }

  if not 0 <= zone < @zones.size { fail :unknown_zone }
  if guard?.notice_seconds is some(notice) {
    if not warning.shortest_notice <= notice <= warning.longest_notice { fail :bad_notice }
  }

  if guard != @zones[zone].lookout?.guard {
    @zones[zone].lookout = guard.map(given => Lookout { guard: given })
  }
}

// Takes the next fix. If the report counts any changes, read them from `status` before the next.
export fn Watch.observe(edit self, fix: Fix) -> Report fails BadFix {
  claim never allocates
  claim if fails { identical(self, old self) }
  claim succeeds == is_acceptable(fix, old @gate)
  claim @zones.size == old @zones.size
  claim if succeeds {
    identical(@last_fix, fix) and identical(@fix_before, old @last_fix)
  }

  claim if succeeds {
    every index, zone in @zones {
      has_counted(zone, (old @zones)[index], fix, result.is_jump, old @gate, is_still: false)
    }
  }

  @consider(fix, is_still: false)
}

// Takes a *still*, which says that the animal hasn't moved since the last fix that wasn't refused.
// It's taken as that fix at the new time. But that fix may have been wild, so only real fixes
// confirm a side or a passage.
export fn Watch.observe_still(edit self, time_ms: Int) -> Report fails BadFix {
  claim never allocates
  claim if fails { identical(self, old self) }
  claim match Moment.checked_from_ms(time_ms) {
    none => fails :bad_time
    some(time) if (old @gate).is_stale(time) => fails :stale
    else => if old @gate.latest is none { fails :no_fix } else { succeeds }
  }

  claim @zones.size == old @zones.size

  // The gate and every zone are given the last fix at the new time, and it stays the last fix.
  claim if succeeds and old @last_fix is some(last) {
    fix = Fix { ..last, time_ms }
    identical(@last_fix, fix)
      and position_of(fix) is some(given)
      and @gate.has_admitted(given, old @gate)
      and every index, zone in @zones {
        has_counted(zone, (old @zones)[index], fix, result.is_jump, old @gate, is_still: true)
      }
  }

  // However wild that fix was, repeating it makes no crossing or passage, and turns no bank.
  claim if succeeds {
    every index, zone in @zones {
      zone.change is :nothing | :approaching | :called_off
        and zone.tally.presence == (old @zones)[index].tally.presence
        and identical(zone.passage.bank, (old @zones)[index].passage.bank)
    }
  }

  // The collar isn't left to sleep on a vague fix that has any boundary within its margin.
  claim if succeeds and not result.is_checking and old @last_fix is some(last) {
    every zone in @zones { not could_hide_crossing(zone, last) }
  }

  // Nor on one that the real fix before it doesn't bear out. A still bears nothing out.
  claim if succeeds and not result.is_checking and old @last_fix is some(last) {
    is_borne_out(last, old @fix_before)
  }

  claim identical(@fix_before, old @fix_before)

  // With no fix, there's no date to be stale against.
  if Moment.checked_from_ms(time_ms) is none { fail :bad_time }
  last = @last_fix else fail :no_fix
  @consider(Fix { ..last, time_ms }, is_still: true)
}

// Call this after setting the collar's clock back, and whenever a few fresh fixes in a row are
// refused as stale. Otherwise every fix is refused until the clock passes the dates that were
// given. It forgets the fixes so far, and keeps which zones the animal is in, which side of the
// others it's on, the guards and any warning that stands.
export fn Watch.forget_fixes(edit self) {
  claim @zones.size == old @zones.size and @gate.latest is none and @track.fixes().is_empty()
  claim @last_fix is none and @fix_before is none
  claim every index, zone in @zones { identical(zone, without_dated_evidence((old @zones)[index])) }

  drop_dated_evidence(edit @zones)
  @gate = Gate()
  @track = Track()
  @last_fix = none
  @fix_before = none
}

// Returns none if there is no such zone.
export fn Watch.status(self, zone: Int) -> Status? {
  claim (result is not none) == (0 <= zone < @zones.size)
  claim if result is some(status) {
    status.presence == @zones[zone].tally.presence
      and status.change == @zones[zone].change
      and identical(status.arrival, @zones[zone].arrival)
      and status.guard == @zones[zone].lookout?.guard
      and status.is_warned == (@zones[zone].lookout?.stage is some(:warned(_)))
  }

  found = try @zones.get(zone)
  Status {
    presence: found.tally.presence,
    change: found.change,
    arrival: found.arrival,
    guard: found.lookout?.guard,
    is_warned: found.is_warned(),
  }
}
