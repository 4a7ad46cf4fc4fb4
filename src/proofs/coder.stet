part of coder

// The waves miss the point by `bare`, the smooth patches leave `left` of that, and the pins mend
// it.
proof fn point_is_near(
  log: Log,
  scan: Scan,
  bare: Misses,
  left: Misses,
  smooth: [Patch],
  pinned: [Patch],
  i: Int,
  point: Point,
) {
  require 0 <= i < scan.rings.size and scan.rings[i].points.has(point)
  require bare.surveys(scan.rings, log.sections, log.tolerance) and left.is_left_by(bare, smooth)
  require left.is_sound() and pins.mends(pinned, left, i, left.rows[i].bearings.size)
  require log.patches == smooth + pinned
  require every cap in log.caps { capping.spares(cap, scan.rings[i], log.sections) }

  claim audit.is_near(log, scan.rings[i].distance, point)

  distance = scan.rings[i].distance
  section = shape.section_at(log.sections, distance)
  bearing = shape.bearing_of(point, section.center)
  radius = shape.radius_of(point, section.center)
  miss = radius - section.radius_at(bearing) - patch.total_lift(log.patches, distance, bearing)
  prove bare.rows[i].surveys(scan.rings[i], section)
  prove left.rows[i].is_left_by(bare.rows[i], smooth, distance)
  prove -log.tolerance < miss < log.tolerance

  // A cap can only move the surface toward the point.
  band = cap.band_at(log.caps, distance)
  prove band.low <= capping.height_of(point, section) <= band.high
  rounding_fits(point, section.center, radius, log.radius(distance, bearing), log.tolerance)
}

// The micrometer of the tolerance that the misses don't use covers their rounding.
proof fn rounding_fits(point: Point, center: Point, rounded: Int, radius: Int, tolerance: Int) {
  require rounded == shape.radius_of(point, center) and -tolerance < rounded - radius < tolerance

  claim audit.is_about(point, center, radius, tolerance)
}

// No two rings are at one distance.
proof fn distance_names_ring(scan: Scan, ring: Ring) {
  require scan.rings.has(ring)

  claim scan.rings.first_where(other => other.distance == ring.distance) == ring
}
