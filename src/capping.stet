// Caps the patches wherever they could make up a knot or a hollow.
//
// Patches are only fitted to the scanned points, so between those they can add up to anything.
import parallel
import ./cap { Band, Cap }
import ./overlap
import ./patch { Patch }
import ./scan { Ring }
import ./shape { Section }
import ./units { Span, Tolerance }

// A ring, or the way from one ring to the next. A cap there has to leave `scanned` alone, and may
// leave as much as `allowed`.
data Part { span: Span, scanned: Band, allowed: Band }

pub fn caps_for(
  rings: [Ring],
  sections: [Section],
  patches: [Patch],
  tolerance: Tolerance,
) -> List<Cap> {
  at_rings = parallel.map(
    rings,
    ring => ring_part(ring, shape.section_at(sections, ring.distance), tolerance),
  )
  parts =
    List.filled_by(max(2 * rings.size - 1, 0), i => joined(at_rings[i / 2], at_rings[(i + 1) / 2]))
  touching = patch.by_span(patches, parts.map(part => part.span))
  is_safe = parallel.filled_by(
    parts.size,
    i => overlap.stays_within(touching[i], parts[i].span, parts[i].allowed),
  )
  step = distance_step(rings)
  shared_caps(parts, is_safe).map(cap => Cap { ..cap, span: rounded_out(cap.span, step) })
}

fn ring_part(ring: Ring, section: Section, tolerance: Tolerance) -> Part {
  var lowest = Int.max_value(), highest = Int.min_value()
  for point in ring.points {
    (x, y) = (point.x - section.center.x, point.y - section.center.y)
    waves = section.radius_at(shape.bearing_of(point, section.center))
    height = (x * x + y * y).isqrt() - max(waves, 0)
    (lowest, highest) = (min(lowest, height), max(highest, height))
  }

  // Multiples of the tolerance take fewer bits to store.
  Part {
    span: Span.at(ring.distance),
    scanned: Band.around(lowest.round_down(tolerance), highest.round_up(tolerance)),
    allowed: Band.around(lowest - 2 * tolerance, highest + 2 * tolerance),
  }
}

fn joined(before: Part, after: Part) -> Part {
  Part {
    span: Span { first: before.span.first, last: after.span.last },
    scanned: before.scanned.union(after.scanned),
    allowed: before.allowed.union(after.allowed),
  }
}

// Covers each part that isn't safe. One cap goes on for as long as a single band suits them all.
fn shared_caps(parts: [Part], is_safe: [Bool]) -> List<Cap> {
  var caps = List<Cap>()
  var scanned = Band { low: 0, high: 0 }, allowed = scanned
  for i, part in parts {
    scanned = scanned.union(part.scanned)
    if is_safe[i] { continue }
    allowed = allowed.intersection(part.allowed)
    if caps.last() is some(open) and allowed.holds(scanned) {
      caps[caps.size - 1] = Cap { span: Span { ..open.span, last: part.span.last }, band: scanned }
    } else {
      (scanned, allowed) = (part.scanned, part.allowed)
      caps.push(Cap { span: part.span, band: scanned })
    }
  }

  caps
}

// The ends of caps are multiples of this, since uneven ones take many more bits. It moves no end
// more than a quarter of the way to the next ring.
fn distance_step(rings: [Ring]) -> Int {
  var common = 0
  for ring in rings { common = common.gcd(ring.distance) }
  gaps = List.filled_by(rings.size - 1, i => rings[i + 1].distance - rings[i].distance)
  max(max(common, (gaps.min() else 0) / 4), 1)
}

fn rounded_out(span: Span, step: Int) -> Span {
  Span { first: span.first.round_down(step), last: min(span.last.round_up(step), units.limit) }
}
