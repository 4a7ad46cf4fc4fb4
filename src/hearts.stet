// Checks the center line of a flat log against the hearts of its rings, and lays it again if it
// drifts.
//
// A ring's own center comes from its waves. Those don't suit flat wood, so rings of one shape can
// get centers that are far apart.
import math { tau }
import parallel
import ./arrow { Arrow }
import ./flats
import ./measure { Measurement }
import ./overhangs { Course, Overhang }
import ./scan { Ring }
import ./shape { Section }
import ./thinning
import ./units { Tolerance, millimeter }

// What kind of wood a log is goes by most of this many rings, spread along it.
const sampled_rings = 5

// A line may drift by this many tolerances, which leaves the rest of two for noise and rounding.
const most_drift = 1.25

// At a finer tolerance than this, the scanner's noise would pass for drift.
const finest_tolerance = 2 * millimeter

// Blocked rings can pull a new line about as far as the old, which is then kept.
const worthwhile_share = 0.8

// The course was thinned from the `clear` sections.
pub data Steadied { clear: List<Section>, course: Course }

// `stored` is the line that was made of the rings' own sections. Returns none if that will do. So a
// log that's right is packed no differently, and none is refused here.
pub fn steadied(
  rings: [Ring],
  measured: [Measurement],
  stored: [Section],
  tolerance: Tolerance,
) -> Steadied? {
  claim if result is some(found) {
    found.course.left.surveys(rings, found.course.sections, tolerance)
      and found.course.left.is_clear()
  }

  if not is_mostly_flat(rings, measured) { return none }
  fitted = parallel.filled_by(rings.size, i => flats.fit(rings[i], measured[i].middle))
  hearts = thinning.clear_of_knots(fitted, tolerance)
  before = drift(stored, hearts)
  if before <= most_drift * F64(max(tolerance, finest_tolerance)) { return none }
  line = thinning.thin(hearts, thinning.interpolation_share * F64(tolerance))
  course = overhangs.steer(rings, line, tolerance) catch Overhang { .. } { return none }
  if drift(course.sections, hearts) > worthwhile_share * before { return none }
  Steadied { clear: hearts, course }
}

fn is_mostly_flat(rings: [Ring], measured: [Measurement]) -> Bool {
  var places = List.filled_by(sampled_rings, i => (2 * i + 1) * rings.size / (2 * sampled_rings))
  places.dedup()
  2 * places.count(i => flats.is_flat(rings[i], measured[i].middle)) > places.size
}

// How much a line's offset from the hearts changes along the log, in the worst direction. An offset
// that stays the same makes no difference to a rise or a wander.
fn drift(line: [Section], hearts: [Section]) -> F64 {
  offsets = offsets_of(line, hearts)
  var most = 0.0
  for step in 0..16 {
    angle = tau * F64(step) / 32.0
    along = offsets.map(offset => F64(offset.x) * angle.cos() + F64(offset.y) * angle.sin())
    most = max(most, (along.max() else 0.0) - (along.min() else 0.0))
  }

  most
}

fn offsets_of(line: [Section], hearts: [Section]) -> List<Arrow> {
  hearts.map(heart => Arrow(heart.center, shape.section_at(line, heart.distance).center))
}
