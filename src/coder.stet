// Packs one scanned log.
import parallel
import ./audit
import ./fit_waves
import ./gauge { Reading }
import ./knots
import ./measure
import ./misses { Misses }
import ./packed { Log }
import ./patch { Patch }
import ./pins
import ./scan { Scan }
import ./shape { Section }
import ./thinning
import ./units { Distance, Point, Tolerance }

// The share of the tolerance that interpolation may use. The rest is left for the bark's roughness.
const interpolation_share = 0.35

const most_nudges = 8

// Fails if a ring has an overhang that no center line gets around.
pub fn pack(scan: Scan, tolerance: Tolerance) -> Log fails pins.Overhang {
  claim if succeeds {
    result.record == scan.record and result.tolerance == tolerance
  }

  claim if succeeds { audit.stray_point(result, scan) is none }

  // At a ring, the reported diameter is at most the measured one, and close to it.
  claim if succeeds {
    every ring in scan.rings {
      0 <= measure.measure(ring).diameter - result.diameter(ring.distance) <= 2 * tolerance
    }
  }

  // Between two rings, it's at most the thinner one's.
  claim if succeeds {
    every i in 1..scan.rings.size {
      every distance: Distance {
        if scan.rings[i - 1].distance < distance < scan.rings[i].distance {
          result.diameter(distance) <= measure.measure(scan.rings[i - 1]).diameter
            and result.diameter(distance) <= measure.measure(scan.rings[i]).diameter
        }
      }
    }
  }

  measured = parallel.map(scan.rings, ring => measure.measure(ring))
  readings = List.filled_by(measured.size, i => {
    Reading { distance: scan.rings[i].distance, diameter: measured[i].diameter }
  })

  fitted = parallel.filled_by(measured.size, i => {
    fit_waves.fit(scan.rings[i], measured[i].middle, tolerance)
  })

  clear = thinning.clear_of_knots(fitted, tolerance)
  var sections = thinning.thin(clear, interpolation_share * F64(tolerance))
    .map(section => fit_waves.rounded(section, section_step(tolerance)))
  patches = patch_around_overhangs(scan, edit sections, tolerance)
  stretches = gauge.summarize(readings, 2 * tolerance)
  log = Log { record: scan.record, tolerance, sections, patches, stretches }
  if audit.stray_point(log, scan) is not none { panic("the patches left a point out of tolerance") }
  log
}

// A log is only refused for a ring that doesn't pack alone, and the refusal names that ring.
pub proof fn only_a_hopeless_ring_refuses(scan: Scan, tolerance: Tolerance) {
  claim if pack(scan, tolerance) fails pins.Overhang { distance } {
    scan.rings.first_where(ring => ring.distance == distance) is some(named)
      and not (pack(Scan { ..scan, rings: [named] }, tolerance) returns _)
  }
}

// Rounding a section to these steps uses up about a tenth of the tolerance.
fn section_step(tolerance: Tolerance) -> Tolerance { max(tolerance / 8, 1) }

// Two points of an overhang only clash if they line up exactly with the center, so moving the
// center line a little usually parts them.
fn patch_around_overhangs(
  scan: Scan,
  edit sections: List<Section>,
  tolerance: Tolerance,
) -> List<Patch> {
  var nudges = 0
  loop {
    return find_patches(scan, sections, tolerance) catch overhang {
      if nudges == most_nudges { fail overhang }
      for edit section in sections { section.center = nudged(section.center, nudges, tolerance) }
      nudges += 1
      continue
    }
  }
}

// Takes a step in x or in y by turns, inward so that it stays in range. The steps grow, so that a
// center near zero doesn't just go back and forth.
fn nudged(center: Point, nudges: Int, tolerance: Tolerance) -> Point {
  step = min(section_step(tolerance) * (nudges / 2 + 1), units.limit)
  if nudges % 2 == 0 {
    Point { ..center, x: if center.x > 0 { center.x - step } else { center.x + step } }
  } else {
    Point { ..center, y: if center.y > 0 { center.y - step } else { center.y + step } }
  }
}

fn find_patches(scan: Scan, sections: [Section], tolerance: Tolerance) -> List<Patch> {
  var left = Misses.new(scan.rings, sections, tolerance)
  smooth = knots.cover(edit left)
  smooth + pins.pin_the_rest(left)
}
