// Finds the hearts of a flat or a split log's rings, for its center line to be checked against.
//
// A ring's own center comes from its waves. Those don't suit flat wood, and a split that's too wide
// for a cut pulls them in, so rings of one shape can get centers that are far apart.
import math { tau }
import parallel
import ./arrow { Arrow }
import ./fit_waves
import ./flats
import ./measure { Measurement }
import ./scan { Ring }
import ./shape { Section }
import ./splits { Bark }
import ./thinning { Candidate }
import ./units { Coordinate, Point, Tolerance }

type Wood = flat | split

// What kind of wood a log is goes by most of this many rings, spread along it.
const sampled_rings = 5

// `fitted` has a section about each ring's heart. A knot moves a heart, even at an end of the log,
// so a line is only judged by the `sure` ones.
pub type Hearts { wood: Wood, fitted: List<Candidate>, sure: List<Section> }

// Returns none unless most of the log is flat, or most of it is split.
pub fn find(rings: [Ring], measured: [Measurement]) -> Hearts? {
  wood = try Wood.all.first_where(wood => wood.is_most_of(rings, measured))
  fitted = parallel.filled_by(rings.size, i => wood.fit(rings[i], measured[i].middle))
  usual = fitted.map(ring => ring.doubt).sorted_by(doubt => doubt)[fitted.size / 2]
  sure = fitted.filter(ring => ring.doubt <= usual).map(ring => ring.section)
  Hearts { wood, fitted, sure }
}

// Sections with the hearts' bend, to lay a line through. `own` is those about the rings' own
// centers. Returns none if a center would be out of range.
pub fn Hearts.guides(self, rings: [Ring], own: [Section], tolerance: Tolerance) -> List<Section>? {
  clear = thinning.clear_of_knots(@fitted, tolerance)
  match @wood {
    :flat => clear
    :split => pulled_alike(clear, rings, own, tolerance)
  }
}

fn Wood.is_most_of(self, rings: [Ring], measured: [Measurement]) -> Bool {
  var places = List.filled_by(sampled_rings, i => (2 * i + 1) * rings.size / (2 * sampled_rings))
  places.dedup()
  2 * places.count(i => @is_in(rings[i], measured[i].middle)) > places.size
}

fn Wood.is_in(self, ring: Ring, middle: Point) -> Bool {
  match self {
    :flat => flats.is_flat(ring, middle)
    :split => splits.is_split(ring, middle)
  }
}

// The section's center is the ring's heart.
fn Wood.fit(self, ring: Ring, middle: Point) -> Candidate {
  match self {
    :flat => Candidate { section: fit_waves.about(ring, middle), doubt: flats.dent(ring, middle) }
    :split => {
      // If the ring isn't round, its heart could be anywhere in it.
      Bark { section, is_round } = splits.fit(ring, middle)
      Candidate { section, doubt: if is_round { 0.0 } else { F64(section.radius) } }
    }
  }
}

// How much a line's offset from the hearts changes along the log, in the worst direction. An offset
// that stays the same makes no difference to a rise or a wander.
pub fn Hearts.drift_of(self, line: [Section]) -> F64 {
  offsets = offsets_of(line, @sure)
  var most = 0.0
  for step in 0..16 {
    angle = tau * F64(step) / 32.0
    along = offsets.map(offset => F64(offset.x) * angle.cos() + F64(offset.y) * angle.sin())
    most = max(most, (along.max() else 0.0) - (along.min() else 0.0))
  }

  most
}

fn offsets_of(line: [Section], hearts: [Section]) -> List<Arrow> {
  hearts.map(heart => Arrow(heart.center, shape.section_at(line, heart.distance).center))
}

// From the heart, a split's walls are seen end on, which takes more bytes and may block the ring.
// So if it has pulled most rings off their hearts, this pulls them all by the same amount. Returns
// none if that would put a center out of range.
fn pulled_alike(
  hearts: [Section],
  rings: [Ring],
  own: [Section],
  tolerance: Tolerance,
) -> List<Section>? {
  offsets = offsets_of(own, hearts)
  pull = Arrow {
    x: offsets.map(offset => offset.x).sorted()[offsets.size / 2],
    y: offsets.map(offset => offset.y).sorted()[offsets.size / 2],
  }

  if pull.length_squared() <= tolerance * tolerance { return copy hearts }
  var pulled = List<Section>()
  for heart in hearts {
    x = try Coordinate.of(heart.center.x + pull.x)
    y = try Coordinate.of(heart.center.y + pull.y)
    ring = rings[rings.partition_point(ring => ring.distance < heart.distance)]
    pulled.push(fit_waves.about(ring, Point { x, y }))
  }

  pulled
}
