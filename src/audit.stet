// Compares a packed log with its scan. It uses nothing that the fitting worked out.
import parallel
import ./measure
import ./packed { Cut, Log }
import ./scan { Ring, Scan }
import ./shape
import ./units { Distance, Point, Tolerance }

pub data Stray { distance: Distance, point: Point }

pub type Breach = missing | record | point(Stray) | diameter(Distance)

// Returns a promise that the packed log doesn't keep for this scan, if there is one.
pub fn first_breach(log: Log, scan: Scan) -> Breach? {
  if log.record != scan.record { return :record }
  if stray_point(log, scan) is some(stray) { return :point(stray) }
  overstated = try parallel.find_where(scan.rings, ring => {
    log.diameter(ring.distance) > measure.measure(ring).diameter
  })

  :diameter(scan.rings[overstated].distance)
}

// Returns a scanned point that's farther than the tolerance from the surface, if there is one.
pub fn stray_point(log: Log, scan: Scan) -> Stray? {
  cuts = log.cuts(scan.rings.map(ring => ring.distance))
  strays = parallel.filled_by(cuts.size, i => stray_in_ring(cuts[i], scan.rings[i], log.tolerance))
  strays.filter_map(stray => stray).first()
}

fn stray_in_ring(cut: Cut, ring: Ring, tolerance: Tolerance) -> Stray? {
  center = cut.section.center
  var rays = ring.points.map(point => (shape.bearing_of(point, center), point))
  rays.sort_by_int(ray => ray.0)
  for i, radius in cut.radii(rays.map(ray => ray.0)) {
    point = rays[i].1
    if not is_within(point, center, radius, tolerance) {
      return Stray { distance: ring.distance, point }
    }
  }

  none
}

// Compares squares, so that no rounding can let a point through.
fn is_within(point: Point, center: Point, radius: Int, tolerance: Tolerance) -> Bool {
  (x, y) = (point.x - center.x, point.y - center.y)
  (inner, outer) = (max(i128(radius) - tolerance, 0), i128(radius) + tolerance)
  inner * inner <= x * x + y * y <= outer * outer
}
