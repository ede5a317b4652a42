// Takes one fix or still through the gate, the track and every zone, and makes its report.

part of collar

// Half of the way round the globe, in meters, rounded up.
const largest_error = 20_016_000.0

// Takes a fix from the receiver, or the one that a still stands for.
fn Watch.consider(edit self, fix: Fix, is_still: Bool) -> Report fails BadFix {
  claim never allocates
  claim if fails { identical(self, old self) }
  claim succeeds == is_acceptable(fix, old @gate)
  claim @zones.size == old @zones.size
  claim if succeeds { identical(@last_fix, fix) }
  claim if succeeds {
    identical(@fix_before, if is_still { old @fix_before } else { old @last_fix })
  }

  // Every zone counts the fix once, and its status tells just what that changed.
  claim if succeeds {
    every index, zone in @zones {
      has_counted(zone, (old @zones)[index], fix, result.is_jump, old @gate, is_still)
    }
  }

  claim if succeeds {
    result.changes == @zones.count(zone => zone.change != :nothing)
  }

  // The collar is asked for another fix just if this one is a jump, or any zone holds evidence of a
  // crossing or a passage, which would lapse while it slept, or its guard asks for one, or this is
  // a still whose fix could hide a crossing or isn't borne out.
  claim if succeeds {
    result.is_checking
      == (result.is_jump
        or any zone in @zones { has_evidence(zone) }
        or (is_still and not is_borne_out(fix, @fix_before))
        or (is_still and any zone in @zones { could_hide_crossing(zone, fix) }))
  }

  // One clear fix is enough to start that.
  claim if succeeds {
    every zone in @zones {
      if is_clearly_on_new_side(zone, fix) { result.is_checking }
    }
  }

  // The nearest boundary is at the distance that's given, and no other is nearer.
  claim if succeeds and result.nearest is some(closest) {
    closest.zone < @zones.size and closest.meters == depth_of(@zones[closest.zone], fix).abs()
  }

  claim if succeeds {
    every zone in @zones {
      not depth_of(zone, fix).abs() < (result.nearest?.meters else F64.infinity())
    }
  }

  claim if succeeds { @gate.is_stale(Moment.from_ms(fix.time_ms)) }

  // Two fixes in a row are never both jumps.
  claim if succeeds and result.is_jump { old @gate.anchor is not none and @gate.anchor is none }

  // The gate and the track are given the fix with its own margin.
  claim if succeeds {
    position_of(fix) is some(given)
      and @gate.has_admitted(given, old @gate)
      and result.is_jump == (old @gate).is_jump(given)
      and (result.is_jump or identical(@track.fixes().first(), given))
  }

  // Each zone's own arrival is from the track that ends with this fix, and a jump has none.
  claim if succeeds {
    have_own_arrivals(@zones, if result.is_jump { Motion.erratic } else { @track.motion() })
  }

  // The forecast is from the track that ends with this fix, and looks at every zone.
  claim if succeeds and not result.is_jump {
    identical(result.forecast, predict(@zones, @track.motion()))
  }

  // The track is given every fix but the jumps, and starts over only if the clock goes back.
  claim if succeeds {
    time = Moment.from_ms(fix.time_ms)
    earlier = if (old @gate).is_rewound(time) { [] } else { old @track.given }
    @track.given == if result.is_jump { earlier } else { earlier + [time] }
  }

  // A sparse track gets no prediction, and any other isn't called sparse.
  claim if succeeds {
    if result.is_jump {
      result.forecast is :erratic
    } else {
      (result.forecast is :too_sparse) == track.is_sparse(@track.given, Moment.from_ms(fix.time_ms))
    }
  }

  if not sphere.is_on_globe(fix.latitude, fix.longitude) { fail :bad_position }
  if not 0.0 <= fix.error <= largest_error { fail :bad_error }
  time = Moment.checked_from_ms(fix.time_ms) else fail :bad_time
  if @gate.is_stale(time) { fail :stale }

  if not is_still { @fix_before = @last_fix }
  @last_fix = fix
  point = sphere.point_at(fix.latitude, fix.longitude)
  position = Position { time, point, margin: evidence.margin(fix.error) }
  verdict = @gate.admit(position)
  if verdict == :rewound {
    drop_dated_evidence(edit @zones)
    @track = Track()
  }

  is_jump = verdict == :jump
  if not is_jump { @track.add(position) }
  motion = if is_jump { Motion.erratic } else { @track.motion() }

  // A jump can't be clear, but it can still break a run. It may be the one honest fix among wild
  // ones.
  error = if is_jump { F64.infinity() } else { fix.error }

  var changes = 0, is_in_doubt = false, nearest: Nearest? = none
  for index, edit zone in @zones {
    invariant is_in_doubt == any done in 0..index { has_evidence(@zones[done]) }

    depth = zone.boundary.depth(point)
    zone.arrival = own_arrival(index, zone, motion)
    zone.record(Sighting(depth, error, time, is_still), position)
    if zone.change != :nothing { changes += 1 }
    if zone.is_in_doubt() { is_in_doubt = true }
    if depth.abs() < (nearest?.meters else F64.infinity()) {
      nearest = Nearest { zone: index, meters: depth.abs() }
    }
  }

  proof nearest_boundary_decides(@zones, fix, @fix_before, nearest)
  is_checking =
    is_jump or is_in_doubt or (is_still and needs_second_look(fix, @fix_before, nearest?.meters))
  Report { changes, is_jump, is_checking, nearest, forecast: predict(@zones, motion) }
}

// A vague fix has some boundary within its margin just if it has the nearest one.
proof fn nearest_boundary_decides(zones: [Zone], fix: Fix, before: Fix?, nearest: Nearest?) {
  require is_in_range(fix)
  require if nearest is some(closest) {
    closest.zone < zones.size and closest.meters == depth_of(zones[closest.zone], fix).abs()
  }

  require every zone in zones {
    not depth_of(zone, fix).abs() < (nearest?.meters else F64.infinity())
  }

  claim needs_second_look(fix, before, nearest?.meters)
    == (not is_borne_out(fix, before) or any zone in zones { could_hide_crossing(zone, fix) })
}

spec fn is_in_range(fix: Fix) -> Bool {
  -90.0 <= fix.latitude <= 90.0
    and -180.0 <= fix.longitude <= 360.0
    and 0.0 <= fix.error <= 20_016_000.0
}

spec fn is_acceptable(fix: Fix, before: Gate) -> Bool {
  is_in_range(fix)
    and Moment.checked_from_ms(fix.time_ms) is some(time)
    and not before.is_stale(time)
}

spec fn position_of(fix: Fix) -> Position? {
  time = try Moment.checked_from_ms(fix.time_ms)
  point = sphere.point_at(fix.latitude, fix.longitude)
  Position { time, point, margin: 2.0 * fix.error + 15.0 }
}

spec fn depth_of(zone: Zone, fix: Fix) -> F64 {
  zone.boundary.depth(sphere.point_at(fix.latitude, fix.longitude))
}

// The fix is clearly on a side that the zone hasn't confirmed.
spec fn is_clearly_on_new_side(zone: Zone, fix: Fix) -> Bool {
  depth = depth_of(zone, fix)
  side: Presence = if depth > 0.0 { :inside } else { :outside }
  depth.abs() > 2.0 * fix.error + 15.0 and zone.tally.presence != side
}

spec fn could_hide_crossing(zone: Zone, fix: Fix) -> Bool {
  fix.error > 15.0 and depth_of(zone, fix).abs() <= 2.0 * fix.error + 15.0
}

spec fn has_counted(
  zone: Zone,
  before: Zone,
  fix: Fix,
  is_jump: Bool,
  old_gate: Gate,
  is_still: Bool,
) -> Bool {
  time = Moment.checked_from_ms(fix.time_ms) else return false
  is_rewound = old_gate.latest is some(latest) and time < latest
  start = if is_rewound { without_dated_evidence(before) } else { before }
  error = if is_jump { F64.infinity() } else { fix.error }
  sighting = Sighting(depth_of(before, fix), error, time, is_still)
  position = position_of(fix) else return false
  has_recorded(zone, start, sighting, position.point)
    and has_looked_out(zone, start, sighting, position)
}
