part of drawing

proof fn corners_keep_limit(corners: [Spot], log: Log, scan: Scan, distance: Distance) {
  require every i in 0..2 * scan.rings.size - 1 {
    capping.is_capped(log, scan.rings[i / 2], scan.rings[(i + 1) / 2])
  }

  require scan.rings[0].distance <= distance <= scan.rings[scan.rings.size - 1].distance
  require is_on_surface(corners, log, distance)

  claim is_within_limit(corners, log, scan, distance)

  prove every bearing: Bearing { capping.keeps_limit(log, scan, distance, bearing) } by {
    capping.surface_keeps_limit(log, scan, distance, bearing)
  }
}
