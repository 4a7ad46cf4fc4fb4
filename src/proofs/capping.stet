part of capping

spec fn covers(cap: Cap, part: Part) -> Bool {
  cap.span.first <= part.span.first
    and part.span.last <= cap.span.last
    and part.allowed.holds(cap.band)
}

spec fn is_sound(parts: [Part]) -> Bool {
  patch.is_in_order(parts.map(part => part.span))
    and every part in parts { part.allowed.holds(part.scanned) }
}

proof fn part_is_capped(log: Log, before: Ring, after: Ring, part: Part, touching: [patch.Patch]) {
  require part.span.first == before.distance and part.span.last == after.distance
  require every height: Int {
    if part.allowed.low <= height <= part.allowed.high { either_allows(log, before, after, height) }
  }

  require touching == log.patches.filter(oval => oval.touches(part.span))
  require overlap.is_within(touching, part.span, part.allowed)
    or any cap in log.caps { covers(cap, part) }

  claim is_capped(log, before, after)

  prove every distance: Distance {
    every bearing: Bearing {
      if part.span.first <= distance <= part.span.last {
        patch.total_lift(touching, distance, bearing)
          == patch.total_lift(log.patches, distance, bearing)
      }
    }
  } by {
    patch.others_lift_nothing(log.patches, part.span, distance, bearing)
  }
}

pub proof fn cut_is_allowed(
  log: Log,
  before: Ring,
  after: Ring,
  distance: Distance,
  bearings: [Bearing],
) {
  require is_capped(log, before, after)
  require before.distance <= distance <= after.distance and bearings.is_sorted()

  claim if log.cut(distance) returns cut and cut.radii(bearings) returns radii {
    every i in 0..bearings.size {
      either_allows(log, before, after, radii[i] - max(cut.section.radius_at(bearings[i]), 0))
    }
  }

  if log.cut(distance) returns cut and cut.radii(bearings) returns radii {
    prove every i in 0..bearings.size {
      either_allows(log, before, after, radii[i] - max(cut.section.radius_at(bearings[i]), 0))
    } by {
      patch.others_lift_nothing(log.patches, Span.at(distance), distance, bearings[i])
      height = radii[i] - max(cut.section.radius_at(bearings[i]), 0)
      height_is_allowed(log, before, after, distance, bearings[i], height)
    }
  }
}

proof fn height_is_allowed(
  log: Log,
  before: Ring,
  after: Ring,
  distance: Distance,
  bearing: Bearing,
  height: Int,
) {
  require is_capped(log, before, after) and before.distance <= distance <= after.distance

  spec lift = patch.total_lift(log.patches, distance, bearing)

  require min(lift, 0) <= height <= max(lift, 0)
  require every cap in log.caps {
    if cap.span.first <= distance <= cap.span.last { cap.band.low <= height <= cap.band.high }
  }

  claim either_allows(log, before, after, height)
}
