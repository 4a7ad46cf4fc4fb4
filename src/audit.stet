// Compares a packed log with its scan. It uses nothing that the fitting worked out.
import parallel
import ./measure
import ./packed { Slice, Log }
import ./patch
import ./scan { Ring, Scan }
import ./shape
import ./units { Distance, Point, Tolerance }

pub data Stray { distance: Distance, point: Point }

pub type Breach = missing | record | point(Stray) | diameter(Distance)

// Rule 1, for one point: it's within the tolerance of the surface, along its measuring direction.
pub spec fn is_near(log: Log, distance: Distance, point: Point) -> Bool {
  center = shape.section_at(log.sections, distance).center
  is_about(point, center, log.radius(distance, shape.bearing_of(point, center)), log.tolerance)
}

pub spec fn is_about(point: Point, center: Point, radius: Int, tolerance: Int) -> Bool {
  square = (point.x - center.x) * (point.x - center.x) + (point.y - center.y) * (point.y - center.y)
  square <= (radius + tolerance) * (radius + tolerance)
    and (radius <= tolerance or square >= (radius - tolerance) * (radius - tolerance))
}

pub spec fn keeps_every_point(log: Log, scan: Scan) -> Bool {
  every ring in scan.rings {
    every point in ring.points { is_near(log, ring.distance, point) }
  }
}

// Returns a promise that the packed log doesn't keep for this scan, if there is one.
pub fn first_breach(log: Log, scan: Scan) -> Breach? {
  claim (result is none)
    == (log.record == scan.record and keeps_every_point(log, scan) and every ring in scan.rings {
      log.diameter(ring.distance) <= measure.measure(ring).diameter
    })

  if log.record != scan.record { return :record }
  if stray_point(log, scan) is some(stray) { return :point(stray) }
  overstated = try parallel.find_where(scan.rings, ring => {
    log.diameter(ring.distance) > measure.measure(ring).diameter
  })

  :diameter(scan.rings[overstated].distance)
}

// Returns a scanned point that's farther than the tolerance from the surface, if there is one.
pub fn stray_point(log: Log, scan: Scan) -> Stray? {
  claim (result is none) == keeps_every_point(log, scan)

  slices = log.slices(scan.rings.map(ring => ring.distance))
  strays =
    parallel.filled_by(slices.size, i => stray_in_ring(slices[i], scan.rings[i], log.tolerance))
  prove every i in 0..slices.size {
    every point in scan.rings[i].points {
      is_near_slice(slices[i], point, log.tolerance) == is_near(log, scan.rings[i].distance, point)
    }
  } by {
    packed.slice_shows_surface(
      log,
      scan.rings[i].distance,
      slices[i],
      shape.bearing_of(point, slices[i].section.center),
    )
  }

  prove every i in 0..slices.size {
    (strays[i] is none)
      == every point in scan.rings[i].points { is_near(log, scan.rings[i].distance, point) }
  }

  strays.filter_map(stray => stray).first()
}

spec fn is_near_slice(slice: Slice, point: Point, tolerance: Tolerance) -> Bool {
  bearing = shape.bearing_of(point, slice.section.center)
  lift = patch.total_lift(slice.patches, slice.section.distance, bearing)
  is_about(
    point,
    slice.section.center,
    packed.capped_radius(slice.section.radius_at(bearing), lift, slice.band),
    tolerance,
  )
}

fn stray_in_ring(slice: Slice, ring: Ring, tolerance: Tolerance) -> Stray? {
  claim (result is none) == every point in ring.points { is_near_slice(slice, point, tolerance) }

  center = slice.section.center
  var rays = ring.points.map(point => (shape.bearing_of(point, center), point))
  rays.sort_by_int(ray => ray.0)
  for i, radius in slice.radii(rays.map(ray => ray.0)) {
    point = rays[i].1
    if not is_within(point, center, radius, tolerance) {
      return Stray { distance: ring.distance, point }
    }
  }

  none
}

// Compares squares, so that no rounding can let a point through.
fn is_within(point: Point, center: Point, radius: Int, tolerance: Tolerance) -> Bool {
  claim result == is_about(point, center, radius, tolerance)

  (x, y) = (point.x - center.x, point.y - center.y)
  (inner, outer) = (max(i128(radius) - tolerance, 0), i128(radius) + tolerance)
  inner * inner <= x * x + y * y <= outer * outer
}
