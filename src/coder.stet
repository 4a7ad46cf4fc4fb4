// Packs one scanned log.
//
// Three words name a place inside a ring:
// - Its *middle* is the centroid of its convex hull (measure.stet). That's exact, and owes nothing
//   to any fitting. Diameters are measured through it, and each fit starts from it.
// - Its *center* is the place that a section's waves, and all bearings, are taken about. A ring's
//   own center comes from its waves (fit_waves.stet). The stored ones make the center line
//   (center_line.stet), which only passes near the rings' own.
// - Its *heart* is where a flat or a split ring's center ought to be, found without the waves
//   (hearts.stet). For flat wood that's the middle, and for split wood the center of its circle.
//
// And three name a gap in the wood:
// - A *cut* is a kerf or a crack: a sudden dent that's at most about 30 mm across (cuts.stet). The
//   waves are fitted without it, and its patches are kept off the bark.
// - A *split* is the one gap, up to 60 mm wide, in a ring that's otherwise a circle (splits.stet).
//   It's only looked for so as to place the center. A narrow split is a cut too.
// - A *hollow* is any dent that isn't a cut. It's covered as a knot is (knots.stet).
//
// A *slice* is no gap, but the packed surface at one distance (packed.stet). It's made of a
// *section*, which is a center and its waves (shape.stet), and the patches that cross it.
part proofs/coder

import parallel
import ./audit
import ./cap
import ./capping
import ./center_line { Line }
import ./cuts { Cuts }
import ./gauge { Reading }
import ./knots
import ./measure
import ./misses { Misses, Row }
import ./overhangs { Overhang }
import ./packed { Log }
import ./patch { Patch }
import ./pins
import ./scan { Ring, Scan }
import ./shape { Bearing, Section }
import ./units { Distance, Point, Tolerance }

// Fails if a ring has an overhang that can't be got around, even when the ring is packed alone.
pub fn pack(scan: Scan, tolerance: Tolerance) -> Log fails Overhang {
  claim if succeeds {
    result.record == scan.record and result.tolerance == tolerance
  }

  // Every scanned point is within the tolerance of the surface, along its measuring direction.
  claim if succeeds { audit.keeps_every_point(result, scan) }

  // `no_knot_is_made_up` says what this means for the surface.
  claim if succeeds {
    every i in 0..2 * scan.rings.size - 1 {
      capping.is_capped(result, scan.rings[i / 2], scan.rings[(i + 1) / 2])
    }
  }

  // What counts as scanned runs from the first ring to the last.
  claim if succeeds {
    result.stretches[0].first == scan.rings[0].distance
      and result.stretches[result.stretches.size - 1].last
        == scan.rings[scan.rings.size - 1].distance
  }

  claim if succeeds { gauge.is_ordered(result.stretches) }

  // At a ring, the reported diameter is at most the measured one, and close to it.
  claim if succeeds {
    every ring in scan.rings {
      0 <= measure.measure(ring).diameter - result.diameter(ring.distance) <= 2 * tolerance
    }
  }

  // Between two rings, it's at most the thinner one's.
  claim if succeeds {
    every i in 1..scan.rings.size {
      every distance: Distance {
        if scan.rings[i - 1].distance < distance < scan.rings[i].distance {
          result.diameter(distance) <= measure.measure(scan.rings[i - 1]).diameter
            and result.diameter(distance) <= measure.measure(scan.rings[i]).diameter
        }
      }
    }
  }

  measured = parallel.map(scan.rings, ring => measure.measure(ring))
  readings = List.filled_by(measured.size, i => {
    Reading { distance: scan.rings[i].distance, diameter: measured[i].diameter }
  })

  line = center_line.lay(scan.rings, measured, tolerance)
  ring_cuts =
    parallel.filled_by(scan.rings.size, i => cuts_in(scan.rings[i], line.course.left.rows[i], line))
  var course = take line.course
  course.left.cuts = ring_cuts
  spec bare = course.left
  prove bare.is_sound()
  smooth = knots.cover(edit course.left)
  spec left = course.left
  pinned = pins.pin_the_rest(course.left)
  spec both = (smooth, pinned)
  stretches = gauge.summarize(readings, 2 * tolerance)
  uncapped = Log {
    record: scan.record,
    tolerance,
    sections: course.sections,
    patches: smooth + pinned,
    caps: [],
    stretches,
  }

  log = capping.capped(uncapped, scan)
  prove every i in 0..scan.rings.size {
    every point in scan.rings[i].points { audit.is_near(log, scan.rings[i].distance, point) }
  } by {
    point_is_near(log, scan, bare, left, both.0, both.1, i, point)
  }

  log
}

// Finds the cuts whose patches have to be kept off this ring's bark. `row` is what the stored
// sections miss the ring by.
fn cuts_in(ring: Ring, row: Row, line: Line) -> Cuts {
  stored = shape.section_at(line.course.sections, ring.distance)

  // Cuts are told by their depth below the bark, which the guides follow best.
  if line.has_cut {
    found = cuts.find(ring, shape.section_at(line.guides, ring.distance), stored.center)
    if not found.mouths.is_empty() { return found }
  }

  // But a guide's waves can dip into a nick, and so hide it. If the stored section doesn't, the
  // nick will get a patch, so it's looked for from there. That's slow, so it's skipped in a log
  // with no cut if the points are too close together for the fitting to have missed one.
  may_hide_nick = line.has_cut or not is_finely_scanned(ring, stored)
  if may_hide_nick and row.misses.any(miss => miss <= -line.course.left.tolerance) {
    return cuts.find(ring, stored, stored.center)
  }

  Cuts {}
}

// Whether the ring's points are less than about 5 mm apart. Each 5 mm of the way round a circle
// takes 0.8 mm of radius.
fn is_finely_scanned(ring: Ring, section: Section) -> Bool {
  section.radius < 800 * ring.points.size
}

// What the diameter at a ring says about that ring's own points. They're at least that far across
// everywhere, and somewhere less than twice the tolerance and 0.1 mm more.
pub proof fn diameter_fits_the_points(scan: Scan, tolerance: Tolerance, ring: Ring) {
  require scan.rings.has(ring)

  claim if pack(scan, tolerance) returns log and measure.measure(ring) returns measured {
    told = log.diameter(ring.distance)
    measure.is_as_thick(ring, measured.middle, told)
      and measure.is_thinner(ring, measured.middle, told + 2 * tolerance + 100)
  }

  if pack(scan, tolerance) returns log and measure.measure(ring) returns measured {
    told = log.diameter(ring.distance)
    measure.is_as_thick_as_less(ring, measured.middle, measured.diameter, told)
    measure.is_thinner_than_more(
      ring,
      measured.middle,
      measured.diameter + 100,
      told + 2 * tolerance + 100,
    )
  }
}

// A log is only refused for a ring that doesn't pack alone, and the refusal names that ring.
pub proof fn only_a_hopeless_ring_refuses(scan: Scan, tolerance: Tolerance) {
  claim if pack(scan, tolerance) fails Overhang { distance } {
    scan.rings.first_where(ring => ring.distance == distance) is some(named)
      and not (pack(Scan { ..scan, rings: [named] }, tolerance) returns _)
  }

  prove every ring in scan.rings {
    scan.rings.first_where(other => other.distance == ring.distance) == ring
  } by {
    distance_names_ring(scan, ring)
  }
}

// No knot or hollow goes more than twice the tolerance beyond the points of the rings beside it.
// `before` and `after` are the indexes of those rings, which at a ring are both that ring's.
pub proof fn no_knot_is_made_up(
  scan: Scan,
  tolerance: Tolerance,
  before: Int,
  after: Int,
  distance: Distance,
  bearings: [Bearing],
) {
  require 0 <= before <= after < scan.rings.size and after <= before + 1
  require scan.rings[before].distance <= distance <= scan.rings[after].distance
  require bearings.is_sorted()

  claim if pack(scan, tolerance) returns log
      and log.slice(distance) returns slice
      and slice.radii(bearings) returns radii {
    every i in 0..bearings.size {
      height = radii[i] - max(slice.section.radius_at(bearings[i]), 0)
      capping.allows(scan.rings[before], log.sections, tolerance, height)
        or capping.allows(scan.rings[after], log.sections, tolerance, height)
    }
  }

  if pack(scan, tolerance) returns log {
    prove (before + after) / 2 == before and (before + after + 1) / 2 == after
    capping.slice_is_allowed(log, scan.rings[before], scan.rings[after], distance, bearings)
  }
}
