// Packs one scanned log.
import parallel
import ./audit
import ./capping
import ./fit_waves
import ./gauge { Reading }
import ./knots
import ./measure
import ./overhangs { Overhang }
import ./packed { Log }
import ./pins
import ./scan { Ring, Scan }
import ./shape { Bearing, Section }
import ./thinning
import ./units { Distance, Point, Tolerance }

// The share of the tolerance that interpolation may use. The rest is left for the bark's roughness.
const interpolation_share = 0.35

// Fails if a ring has an overhang that can't be got around, even when the ring is packed alone.
pub fn pack(scan: Scan, tolerance: Tolerance) -> Log fails Overhang {
  claim if succeeds {
    result.record == scan.record and result.tolerance == tolerance
  }

  claim if succeeds { audit.stray_point(result, scan) is none }

  // At a ring, the reported diameter is at most the measured one, and close to it.
  claim if succeeds {
    every ring in scan.rings {
      0 <= measure.measure(ring).diameter - result.diameter(ring.distance) <= 2 * tolerance
    }
  }

  // Between two rings, it's at most the thinner one's.
  claim if succeeds {
    every i in 1..scan.rings.size {
      every distance: Distance {
        if scan.rings[i - 1].distance < distance < scan.rings[i].distance {
          result.diameter(distance) <= measure.measure(scan.rings[i - 1]).diameter
            and result.diameter(distance) <= measure.measure(scan.rings[i]).diameter
        }
      }
    }
  }

  measured = parallel.map(scan.rings, ring => measure.measure(ring))
  readings = List.filled_by(measured.size, i => {
    Reading { distance: scan.rings[i].distance, diameter: measured[i].diameter }
  })

  fitted = parallel.filled_by(measured.size, i => {
    fit_waves.fit(scan.rings[i], measured[i].middle, tolerance)
  })

  clear = thinning.clear_of_knots(fitted, tolerance)
  line = thinning.thin(clear, interpolation_share * F64(tolerance))
  var course = overhangs.steer(scan.rings, line, tolerance)
  smooth = knots.cover(edit course.left)
  patches = smooth + pins.pin_the_rest(course.left)
  stretches = gauge.summarize(readings, 2 * tolerance)
  log = Log {
    record: scan.record,
    tolerance,
    sections: course.sections,
    patches,
    caps: capping.caps_for(scan.rings, course.sections, patches, tolerance),
    stretches,
  }

  if audit.stray_point(log, scan) is not none { panic("the patches left a point out of tolerance") }
  log
}

// A log is only refused for a ring that doesn't pack alone, and the refusal names that ring.
pub proof fn only_a_hopeless_ring_refuses(scan: Scan, tolerance: Tolerance) {
  claim if pack(scan, tolerance) fails Overhang { distance } {
    scan.rings.first_where(ring => ring.distance == distance) is some(named)
      and not (pack(Scan { ..scan, rings: [named] }, tolerance) returns _)
  }
}

// No knot or hollow goes more than twice the tolerance beyond the points of the rings beside it.
pub proof fn no_knot_is_made_up(
  scan: Scan,
  tolerance: Tolerance,
  distance: Distance,
  bearings: [Bearing],
) {
  require scan.rings[0].distance <= distance <= scan.rings[scan.rings.size - 1].distance
  require bearings.is_sorted()

  claim if pack(scan, tolerance) returns log
      and log.cut(distance) returns cut
      and cut.radii(bearings) returns radii {
    every i in 0..bearings.size {
      height = radii[i] - max(cut.section.radius_at(bearings[i]), 0)
      (height <= 0 or any_beside(scan, log, distance, seen => height <= seen + 2 * tolerance))
        and (height >= 0 or any_beside(scan, log, distance, seen => height >= seen - 2 * tolerance))
    }
  }
}

// Whether the height of any point passes the test, in the ring at this distance or else in the two
// on either side.
spec fn any_beside(scan: Scan, log: Log, distance: Distance, passes: fn(Int) -> Bool) -> Bool {
  any i in 0..scan.rings.size {
    (i == 0 or scan.rings[i - 1].distance < distance)
      and (i == scan.rings.size - 1 or distance < scan.rings[i + 1].distance)
      and any point in scan.rings[i].points {
        passes(height_of(point, shape.section_at(log.sections, scan.rings[i].distance)))
      }
  }
}

// How far a point is above the waves, along its measuring direction.
spec fn height_of(point: Point, section: Section) -> Int {
  (x, y) = (point.x - section.center.x, point.y - section.center.y)
  (x * x + y * y).isqrt() - max(section.radius_at(shape.bearing_of(point, section.center)), 0)
}
