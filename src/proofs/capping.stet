part of capping

spec fn covers(cap: Cap, part: Part) -> Bool {
  cap.span.first <= part.span.first
    and part.span.last <= cap.span.last
    and part.allowed.holds(cap.band)
}

spec fn is_sound(parts: [Part]) -> Bool {
  patch.is_in_order(parts.map(part => part.span))
    and every part in parts { part.allowed.holds(part.scanned) }
}

proof fn part_is_capped(log: Log, before: Ring, after: Ring, part: Part, touching: [patch.Patch]) {
  require part.span.first == before.distance and part.span.last == after.distance
  require every height: Int {
    if part.allowed.low <= height <= part.allowed.high { either_allows(log, before, after, height) }
  }

  require touching == log.patches.filter(oval => oval.touches(part.span))
  require overlap.is_within(touching, part.span, part.allowed)
    or any cap in log.caps { covers(cap, part) }

  claim is_capped(log, before, after)

  prove every distance: Distance {
    every bearing: Bearing {
      if part.span.first <= distance <= part.span.last {
        patch.total_lift(touching, distance, bearing)
          == patch.total_lift(log.patches, distance, bearing)
      }
    }
  } by {
    patch.others_lift_nothing(log.patches, part.span, distance, bearing)
  }
}

pub proof fn slice_is_allowed(
  log: Log,
  before: Ring,
  after: Ring,
  distance: Distance,
  bearings: [Bearing],
) {
  require is_capped(log, before, after)
  require before.distance <= distance <= after.distance and bearings.is_sorted()

  claim if log.slice(distance) returns slice and slice.radii(bearings) returns radii {
    every i in 0..bearings.size {
      either_allows(log, before, after, radii[i] - max(slice.section.radius_at(bearings[i]), 0))
    }
  }

  if log.slice(distance) returns slice and slice.radii(bearings) returns radii {
    prove every i in 0..bearings.size {
      either_allows(log, before, after, radii[i] - max(slice.section.radius_at(bearings[i]), 0))
    } by {
      patch.others_lift_nothing(log.patches, Span.at(distance), distance, bearings[i])
      height = radii[i] - max(slice.section.radius_at(bearings[i]), 0)
      height_is_allowed(log, before, after, distance, bearings[i], height)
    }
  }
}

pub proof fn surface_keeps_limit(log: Log, scan: Scan, distance: Distance, bearing: Bearing) {
  require every i in 0..2 * scan.rings.size - 1 {
    is_capped(log, scan.rings[i / 2], scan.rings[(i + 1) / 2])
  }

  require scan.rings[0].distance <= distance <= scan.rings[scan.rings.size - 1].distance

  claim keeps_limit(log, scan, distance, bearing)

  waves = shape.section_at(log.sections, distance).radius_at(bearing)
  height = log.radius(distance, bearing) - max(waves, 0)
  prove every i in 0..2 * scan.rings.size - 1 {
    if scan.rings[i / 2].distance <= distance <= scan.rings[(i + 1) / 2].distance {
      either_allows(log, scan.rings[i / 2], scan.rings[(i + 1) / 2], height)
    }
  } by {
    height_is_allowed(log, scan.rings[i / 2], scan.rings[(i + 1) / 2], distance, bearing, height)
  }
}

proof fn height_is_allowed(
  log: Log,
  before: Ring,
  after: Ring,
  distance: Distance,
  bearing: Bearing,
  height: Int,
) {
  require is_capped(log, before, after) and before.distance <= distance <= after.distance

  spec lift = patch.total_lift(log.patches, distance, bearing)

  require min(lift, 0) <= height <= max(lift, 0)
  require every cap in log.caps {
    if cap.span.first <= distance <= cap.span.last { cap.band.low <= height <= cap.band.high }
  }

  claim either_allows(log, before, after, height)
}

spec fn is_part_of(part: Part, ring: Ring, sections: [Section]) -> Bool {
  section = shape.section_at(sections, ring.distance)
  part.span == Span.at(ring.distance) and every point in ring.points {
    part.scanned.low <= height_of(point, section) <= part.scanned.high
  }
}

// The cap runs from one part to another, and leaves alone what was scanned in all of them.
spec fn runs(cap: Cap, parts: [Part], from: Int, to: Int) -> Bool {
  0 <= from <= to < parts.size
    and cap.span.first == parts[from].span.first
    and cap.span.last == parts[to].span.last
    and every k in from..=to { cap.band.holds(parts[k].scanned) }
}

spec fn is_run(cap: Cap, parts: [Part]) -> Bool {
  any from in 0..parts.size {
    any to in 0..parts.size { runs(cap, parts, from, to) }
  }
}

spec fn divides(factor: Int, number: Int) -> Bool {
  if factor == 0 { number == 0 } else { number % factor == 0 }
}

// Rounding a ring's distance to this step doesn't take it as far as another ring.
spec fn is_fine(step: Int, rings: [Ring]) -> Bool {
  (every ring in rings { divides(step, ring.distance) })
    or every i in 1..rings.size { rings[i].distance - rings[i - 1].distance >= step }
}

proof fn run_spares_rings(
  cap: Cap,
  parts: [Part],
  own: [Part],
  scan: Scan,
  sections: [Section],
  step: Int,
  i: Int,
) {
  require sections.size > 0 and own.size == scan.rings.size and parts.size == 2 * own.size - 1
  require every k in 0..own.size { is_part_of(own[k], scan.rings[k], sections) }
  require every k in 0..parts.size { is_join(parts[k], own[k / 2], own[(k + 1) / 2]) }
  require is_run(cap, parts)
    and 1 <= step <= units.limit
    and is_fine(step, scan.rings)
    and 0 <= i < own.size

  spec wider = Cap { ..cap, span: rounded_out(cap.span, step) }
  claim spares(wider, scan.rings[i], sections)

  prove every a in 0..own.size {
    every b in 0..a { scan.rings[b].distance < scan.rings[a].distance }
  }

  prove every from in 0..parts.size {
    every to in 0..parts.size {
      if runs(cap, parts, from, to) { spares(wider, scan.rings[i], sections) }
    }
  } by {
    prove cap.span.first == scan.rings[from / 2].distance
      and cap.span.last == scan.rings[(to + 1) / 2].distance

    // Rounding takes in no other ring, and each of these is in one of the cap's parts.
    if from / 2 <= i <= (to + 1) / 2 {
      prove parts[min(max(2 * i, from), to)].scanned.holds(own[i].scanned)
    }
  }
}

spec fn is_join(part: Part, before: Part, after: Part) -> Bool {
  part.span.first == before.span.first
    and part.span.last == after.span.last
    and part.scanned.holds(before.scanned)
    and part.scanned.holds(after.scanned)
}
