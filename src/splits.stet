// Finds the heart of a round ring that has a split. That may be far wider than a cut, so it's told
// by the circle that the rest of the ring lies on, and not by the waves, which could follow it in.
import ./arrow { Arrow }
import ./fit_waves
import ./hull { Hull }
import ./scan { Ring }
import ./shape { Section }
import ./units { Point, millimeter }

// Both have room for the scanner's noise.
const widest_split = 63.0 * F64(millimeter)
const off_circle = 1500

// A fit goes on until it moves the center by less than this.
const precision = 200

// The section of a ring's bark. The ring is round unless something other than a split, such as a
// knot, leaves that section's circle.
pub data Bark { section: Section, is_round: Bool }

// Whether the ring is round, but for one split.
pub fn is_split(ring: Ring, middle: Point) -> Bool {
  bark = fit(ring, middle)
  bark.is_round and not ring.points.all(point => is_on_circle(point, bark.section))
}

pub fn fit(ring: Ring, middle: Point) -> Bark {
  // The hull makes a start, since no split pulls it in.
  corners = Hull.around(ring.points).corners
  tape = Ring { ..ring, points: if corners.size < 3 { ring.points } else { corners } }
  var section = fit_waves.fit(tape, middle, precision).section
  for _ in 0..2 {
    bark = ring.points.filter(point => is_on_circle(point, section))
    if bark.size < 3 { break }
    section = fit_waves.fit(Ring { ..ring, points: bark }, section.center, precision).section
  }

  off = ring.points.filter(point => not is_on_circle(point, section))
  Bark { section, is_round: fit_in_a_split(off.map(point => Arrow(section.center, point))) }
}

fn is_on_circle(point: Point, section: Section) -> Bool {
  (shape.radius_of(point, section.center) - section.radius).abs() < off_circle
}

// Takes the ways from the heart to some points, and measures square to the middle of them.
fn fit_in_a_split(ways: [Arrow]) -> Bool {
  angle = ways.sum(way => F64(way.y)).atan2(ways.sum(way => F64(way.x)))
  (cosine, sine) = (angle.cos(), angle.sin())
  asides = ways.map(way => F64(way.y) * cosine - F64(way.x) * sine)
  (asides.max() else 0.0) - (asides.min() else 0.0) <= widest_split
    and ways.all(way => F64(way.x) * cosine + F64(way.y) * sine > -F64(off_circle))
}
