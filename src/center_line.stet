// Lays a log's center line, which is to choose the sections that are stored.
//
// Each ring is fitted, and those that a knot has bent are left out. The rest are the guides, and
// the line is laid through them. If the log is flat or split and that line drifts from its hearts,
// it's laid again through guides that are centered on those.
import parallel
import ./cuts
import ./hearts
import ./measure { Measurement }
import ./overhangs { Course, Overhang }
import ./scan { Ring }
import ./shape { Section }
import ./thinning { Candidate }
import ./units { Tolerance, millimeter }

// A line may drift by this many tolerances, which leaves the rest of two for noise and rounding.
const most_drift = 1.25

// At a finer tolerance than this, the scanner's noise would pass for drift.
const finest_tolerance = 2 * millimeter

// Blocked rings can pull a new line about as far as the old, which is then kept.
const worthwhile_share = 0.8

// The course has the few sections that are stored. The guides that it was laid through are many
// more, and so are nearer to the bark. `has_cut` is whether any ring's fit left out a cut.
pub data Line { guides: List<Section>, course: Course, has_cut: Bool }

pub fn lay(rings: [Ring], measured: [Measurement], tolerance: Tolerance) -> Line fails Overhang {
  claim if succeeds { result.course.suits(rings, tolerance) }

  // Together, these two make rule 7.
  claim if fails Overhang { distance } {
    any ring in rings {
      ring.distance == distance and overhangs.detour_alone(ring, tolerance) fails
    }
  }

  claim if rings.size == 1
      and measure.measure(rings[0]) returns only
      and measured == [only]
      and overhangs.detour_alone(rings[0], tolerance) fails {
    fails
  }

  fitted = parallel.filled_by(rings.size, i => cuts.fit(rings[i], measured[i].middle, tolerance))
  candidates = fitted.map(ring => Candidate { section: ring.section, doubt: ring.roughness })
  guides = thinning.clear_of_knots(candidates, tolerance)
  course = course_through(guides, rings, tolerance)
  line = Line { guides, course, has_cut: fitted.any(ring => ring.has_cut) }
  along_hearts(line, rings, measured, tolerance) else line
}

fn course_through(guides: [Section], rings: [Ring], tolerance: Tolerance) -> Course fails Overhang {
  claim if succeeds { result.suits(rings, tolerance) }

  planned = thinning.thin(guides, thinning.interpolation_share * F64(tolerance))
  overhangs.steer(rings, planned, tolerance)
}

// Returns none if the first line will do, or the hearts give no better one. So a log that's right
// is packed no differently, and none is refused here.
fn along_hearts(
  first: Line,
  rings: [Ring],
  measured: [Measurement],
  tolerance: Tolerance,
) -> Line? {
  claim if result is some(line) { line.course.suits(rings, tolerance) }

  found = try hearts.find(rings, measured)
  drift = found.drift_of(first.course.sections)
  if drift <= most_drift * F64(max(tolerance, finest_tolerance)) { return none }
  guides = try found.guides(rings, first.guides, tolerance)
  course = course_through(guides, rings, tolerance) catch Overhang { .. } { return none }
  if found.drift_of(course.sections) > worthwhile_share * drift { return none }
  Line { guides, course, has_cut: first.has_cut }
}
