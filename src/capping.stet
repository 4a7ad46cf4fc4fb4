// Caps the patches wherever they could make up a knot or a hollow.
//
// Patches are only fitted to the scanned points, so between those they can add up to anything.
part proofs/capping

import parallel
import ./cap { Band, Cap }
import ./overlap
import ./packed { Log }
import ./patch
import ./scan { Ring, Scan }
import ./shape { Bearing, Section }
import ./units { Distance, Point, Span, Tolerance }

// Whether a height is at most twice the tolerance beyond one of the ring's points, or at the waves.
pub spec fn allows(ring: Ring, sections: [Section], tolerance: Tolerance, height: Int) -> Bool {
  section = shape.section_at(sections, ring.distance)
  (height <= 0 or any point in ring.points { height <= height_of(point, section) + 2 * tolerance })
    and (height >= 0
      or any point in ring.points { height >= height_of(point, section) - 2 * tolerance })
}

// How far a point is above the waves, along its measuring direction.
pub spec fn height_of(point: Point, section: Section) -> Int {
  (x, y) = (point.x - section.center.x, point.y - section.center.y)
  (x * x + y * y).isqrt() - max(section.radius_at(shape.bearing_of(point, section.center)), 0)
}

pub spec fn either_allows(log: Log, before: Ring, after: Ring, height: Int) -> Bool {
  allows(before, log.sections, log.tolerance, height)
    or allows(after, log.sections, log.tolerance, height)
}

// From one ring to the other, either the patches or one of the caps keep to what the rings allow.
pub spec fn is_capped(log: Log, before: Ring, after: Ring) -> Bool {
  (every distance: Distance {
    every bearing: Bearing {
      if before.distance <= distance <= after.distance {
        either_allows(log, before, after, patch.total_lift(log.patches, distance, bearing))
      }
    }
  })
    or any cap in log.caps {
      cap.span.first <= before.distance
        and after.distance <= cap.span.last
        and either_allows(log, before, after, cap.band.low)
        and either_allows(log, before, after, cap.band.high)
    }
}

// Rule 8, at one place. At a ring only that ring counts, and between two rings both do.
pub spec fn keeps_limit(log: Log, scan: Scan, distance: Distance, bearing: Bearing) -> Bool {
  waves = shape.section_at(log.sections, distance).radius_at(bearing)
  height = log.radius(distance, bearing) - max(waves, 0)
  scan.rings[0].distance <= distance <= scan.rings[scan.rings.size - 1].distance
    and every i in 0..2 * scan.rings.size - 1 {
      (before, after) = (scan.rings[i / 2], scan.rings[(i + 1) / 2])
      if before.distance <= distance <= after.distance { either_allows(log, before, after, height) }
    }
}

// Whether this cap leaves alone the height of each point of the ring, or doesn't reach the ring.
pub spec fn spares(cap: Cap, ring: Ring, sections: [Section]) -> Bool {
  section = shape.section_at(sections, ring.distance)
  not (cap.span.first <= ring.distance <= cap.span.last)
    or every point in ring.points { cap.band.low <= height_of(point, section) <= cap.band.high }
}

// A ring, or the way from one ring to the next. A cap there has to leave `scanned` alone, and may
// leave as much as `allowed`.
data Part { span: Span, scanned: Band, allowed: Band }

// Gives the log the caps that it needs.
pub fn capped(log: Log, scan: Scan) -> Log {
  claim result == Log { ..log, caps: result.caps }
  claim every i in 0..2 * scan.rings.size - 1 {
    is_capped(result, scan.rings[i / 2], scan.rings[(i + 1) / 2])
  }

  claim every cap in result.caps {
    every ring in scan.rings { spares(cap, ring, log.sections) }
  }

  rings = parallel.map(scan.rings, ring => ring_part(ring, log.sections, log.tolerance))

  // The even parts are the rings themselves.
  parts = List.filled_by(2 * rings.size - 1, i => joined(rings[i / 2], rings[(i + 1) / 2]))
  touching = patch.by_span(log.patches, parts.map(part => part.span))
  is_safe = parallel.filled_by(parts.size, i => {
    overlap.stays_within(touching[i], parts[i].span, parts[i].allowed)
  })

  step = distance_step(scan.rings)
  shared = shared_caps(parts, is_safe)
  caps = shared.map(cap => Cap { ..cap, span: rounded_out(cap.span, step) })
  finished = Log { ..log, caps }
  prove is_sound(parts)
  prove every i in 0..parts.size {
    is_safe[i] or any cap in finished.caps { covers(cap, parts[i]) }
  }

  prove every i in 0..parts.size {
    is_capped(finished, scan.rings[i / 2], scan.rings[(i + 1) / 2])
  } by {
    part_is_capped(finished, scan.rings[i / 2], scan.rings[(i + 1) / 2], parts[i], touching[i])
  }

  prove every i in 0..rings.size { is_part_of(rings[i], scan.rings[i], log.sections) }
  prove every k in 0..shared.size {
    every i in 0..rings.size { spares(finished.caps[k], scan.rings[i], log.sections) }
  } by {
    run_spares_rings(shared[k], parts, rings, scan, log.sections, step, i)
  }

  finished
}

fn ring_part(ring: Ring, sections: [Section], tolerance: Tolerance) -> Part {
  require sections.size > 0

  claim is_part_of(result, ring, sections) and result.allowed.holds(result.scanned)
  claim every height: Int {
    if result.allowed.low <= height <= result.allowed.high {
      allows(ring, sections, tolerance, height)
    }
  }

  section = shape.section_at(sections, ring.distance)
  var lowest = Int.max_value(), highest = Int.min_value()
  for at, point in ring.points {
    invariant every k in 0..at { lowest <= height_of(ring.points[k], section) <= highest }

    (x, y) = (point.x - section.center.x, point.y - section.center.y)
    waves = section.radius_at(shape.bearing_of(point, section.center))
    height = (x * x + y * y).isqrt() - max(waves, 0)
    (lowest, highest) = (min(lowest, height), max(highest, height))
  }

  // Multiples of the tolerance take fewer bits to store.
  Part {
    span: Span.at(ring.distance),
    scanned: Band.around(lowest.round_down(tolerance), highest.round_up(tolerance)),
    allowed: Band.around(lowest - 2 * tolerance, highest + 2 * tolerance),
  }
}

fn joined(before: Part, after: Part) -> Part {
  Part {
    span: Span { first: before.span.first, last: after.span.last },
    scanned: before.scanned.union(after.scanned),
    allowed: before.allowed.union(after.allowed),
  }
}

// Covers each part that isn't safe. One cap goes on for as long as a single band suits them all.
fn shared_caps(parts: [Part], is_safe: [Bool]) -> List<Cap> {
  require is_safe.size == parts.size

  claim if is_sound(parts) {
    every i in 0..parts.size {
      is_safe[i] or any cap in result { covers(cap, parts[i]) }
    }
  }

  claim every cap in result { is_run(cap, parts) }

  var caps = List<Cap>()
  spec var opened = 0  // The part that the last cap starts at.
  var scanned = Band { low: 0, high: 0 }, allowed = scanned
  spec var owners = List.filled(parts.size, 0)  // The index of each unsafe part's cap.
  for i, part in parts {
    invariant if is_sound(parts) {
      every k in 0..i {
        is_safe[k]
          or (0 <= owners[k] < caps.size
            and covers(caps[owners[k]], parts[k])
            and (owners[k] < caps.size - 1 or parts[k].allowed.holds(allowed)))
      }
    }

    invariant if caps.size > 0 {
      0 <= opened < i
        and caps[caps.size - 1].span.first == parts[opened].span.first
        and every k in opened..i { scanned.holds(parts[k].scanned) }
    }

    scanned = scanned.union(part.scanned)
    if is_safe[i] { continue }
    allowed = allowed.intersection(part.allowed)
    if caps.last() is some(open) and allowed.holds(scanned) {
      caps[caps.size - 1] = Cap { span: Span { ..open.span, last: part.span.last }, band: scanned }
    } else {
      (scanned, allowed) = (part.scanned, part.allowed)
      caps.push(Cap { span: part.span, band: scanned })
      spec opened = i
    }

    spec owners[i] = caps.size - 1
  }

  caps
}

// The ends of caps are multiples of this, since uneven ones take many more bits. It moves no end
// more than a quarter of the way to the next ring.
fn distance_step(rings: [Ring]) -> Int {
  claim 1 <= result <= units.limit and is_fine(result, rings)

  var common = 0
  for at, ring in rings {
    invariant 0 <= common <= units.limit and every k in 0..at { divides(common, rings[k].distance) }

    common = common.gcd(ring.distance)
  }

  gaps = List.filled_by(rings.size - 1, i => rings[i + 1].distance - rings[i].distance)
  max(max(common, (gaps.min() else 0) / 4), 1)
}

fn rounded_out(span: Span, step: Int) -> Span {
  require step >= 1

  claim result.first <= span.first and span.last <= result.last
  claim span.first - step < result.first and result.last < span.last + step
  claim (span.first % step != 0 or result.first == span.first)
    and (span.last % step != 0 or result.last == span.last)

  Span { first: span.first.round_down(step), last: min(span.last.round_up(step), units.limit) }
}
