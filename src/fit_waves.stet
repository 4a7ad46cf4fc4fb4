// Finds the center and the waves of one ring.
//
// No proof says that a fit follows the wood. Wherever it's wrong, a patch makes up the difference,
// so every point is still within the tolerance. But a wrong center gives a false rise and wander,
// and wrong waves get sound wood drawn as knots. hearts.stet and cuts.stet mend the cases that are
// known.
import math { tau }
import ./scan { Ring }
import ./shape { Bearing, Section, Wave, first_wave, turn, wave_count }
import ./units { Coordinate, Distance, Point, Tolerance }

pub const sample_count = 64
const bin_width = turn / sample_count

// A radius at each of the evenly spaced bearings.
pub type Profile = [F64; sample_count]

const most_crests = first_wave + wave_count - 1

// The weights of the cosines and sines of 0 crests and up.
type Series { cosines: [F64; most_crests + 1], sines: [F64; most_crests + 1] }

const cosines: List<Profile> = List.filled_by(most_crests + 1, crests => basis(crests, 0.0))
const sines: List<Profile> = List.filled_by(most_crests + 1, crests => basis(crests, tau / 4.0))

const most_recenterings = 4

// `roughness` is how far the ring is from its section, as a root mean square. `has_cut` is whether
// `cuts.fit` left a cut's points out of both.
pub data Fitted { section: Section, roughness: F64, has_cut: Bool = false }

// A point as it's seen from a center.
pub data Polar { bearing: Bearing, radius: F64 }

// `middle` is a first guess at the center.
pub fn fit(ring: Ring, middle: Point, tolerance: Tolerance) -> Fitted {
  var center = middle, samples = sample(polar(ring.points, middle))
  var series = Series.of(samples)
  for _ in 0..most_recenterings {
    if series.cosines[1].hypot(series.sines[1]) <= F64(tolerance) { break }
    center = series.true_center(center)
    samples = sample(polar(ring.points, center))
    series = Series.of(samples)
  }

  fitted(ring.distance, center, samples, series)
}

// Fits just the waves, about a center that's known.
pub fn about(ring: Ring, center: Point) -> Section {
  samples = sample(polar(ring.points, center))
  Section { ..fitted(ring.distance, center, samples, Series.of(samples)).section, center }
}

// Fits some of a ring's points again, given a section that's near them. A straight line across a
// gap would flatten an oval, so gaps are bridged along that section's oval.
pub fn refit(points: [Point], near: Section) -> Fitted {
  var samples = sample(made_round(points, near))
  for i, bulge in oval_of(near) { samples[i] += bulge }
  fitted(near.distance, near.center, samples, Series.of(samples))
}

// The points about a section's center, with its wave of two crests taken off them.
pub fn made_round(points: [Point], section: Section) -> List<Polar> {
  oval = oval_of(section)
  var places = polar(points, section.center)
  for edit place in places {
    (bin, share) = (place.bearing / bin_width, F64(place.bearing % bin_width) / F64(bin_width))
    place.radius -= oval[bin] + (oval[(bin + 1) % sample_count] - oval[bin]) * share
  }

  places
}

fn oval_of(section: Section) -> Profile {
  var series = Series.zero()
  series.cosines[first_wave] = F64(section.waves[0].cosine)
  series.sines[first_wave] = F64(section.waves[0].sine)
  series.profile()
}

fn fitted(distance: Distance, center: Point, samples: Profile, series: Series) -> Fitted {
  var waves = [Wave { cosine: 0, sine: 0 }; wave_count]
  for i in 0..wave_count {
    waves[i] = Wave {
      cosine: nearest(series.cosines[first_wave + i]),
      sine: nearest(series.sines[first_wave + i]),
    }
  }

  section = Section {
    distance,
    center: series.true_center(center),
    radius: nearest(series.cosines[0]),
    waves,
  }

  var squares = 0.0
  for i, radius in series.profile() { squares += (samples[i] - radius).powi(2) }
  Fitted { section, roughness: (squares / F64(sample_count)).sqrt() }
}

// Rounds a section's numbers to multiples of `step`, which take fewer bits to store.
pub fn rounded(section: Section, step: Tolerance) -> Section {
  var waves = section.waves
  for edit wave in waves {
    wave = Wave { cosine: nearest(F64(wave.cosine), step), sine: nearest(F64(wave.sine), step) }
  }

  Section {
    distance: section.distance,
    center: Point {
      x: nearest(F64(section.center.x), step),
      y: nearest(F64(section.center.y), step),
    },
    radius: nearest(F64(section.radius), step),
    waves,
  }
}

// How far a section reaches from the scanner's axis at each bearing. Two sections that are nearly
// alike are as far apart as their reaches.
pub fn reach(section: Section) -> Profile {
  var series = Series.zero()
  series.cosines[0] = F64(section.radius)
  (series.cosines[1], series.sines[1]) = (F64(section.center.x), F64(section.center.y))
  for i, wave in section.waves {
    series.cosines[first_wave + i] = F64(wave.cosine)
    series.sines[first_wave + i] = F64(wave.sine)
  }

  series.profile()
}

fn polar(points: [Point], center: Point) -> List<Polar> {
  points.map(point => {
    (x, y) = (F64(point.x - center.x), F64(point.y - center.y))
    Polar { bearing: shape.bearing_of(point, center), radius: (x * x + y * y).sqrt() }
  })
}

// Averages the points near each bearing, and bridges any gaps with straight lines.
fn sample(points: [Polar]) -> Profile {
  var counts = [0.0; sample_count], places = [0.0; sample_count], radii = [0.0; sample_count]
  for point in points {
    bin = point.bearing / bin_width
    counts[bin] += 1.0
    places[bin] += F64(point.bearing)
    radii[bin] += point.radius
  }

  var nodes = List<(F64, F64)>()
  for bin, count in counts {
    if count > 0.0 { nodes.push((places[bin] / count, radii[bin] / count)) }
  }

  (first, last) = (nodes[0], nodes[nodes.size - 1])
  nodes.push((first.0 + F64(turn), first.1))
  var profile = [0.0; sample_count], before = (last.0 - F64(turn), last.1), next = 0
  for i in 0..sample_count {
    place = F64(i * bin_width)
    while nodes[next].0 <= place {
      before = nodes[next]
      next += 1
    }

    after = nodes[next]
    profile[i] = before.1 + (after.1 - before.1) * (place - before.0) / (after.0 - before.0)
  }

  profile
}

fn Series.zero() -> Series {
  Series { cosines: [0.0; most_crests + 1], sines: [0.0; most_crests + 1] }
}

fn Series.of(profile: Profile) -> Series {
  var series = Series.zero()
  series.cosines[0] = math.sum(profile) / F64(sample_count)
  for i in 1..=most_crests {
    series.cosines[i] = math.dot(profile, cosines[i]) * (2.0 / F64(sample_count))
    series.sines[i] = math.dot(profile, sines[i]) * (2.0 / F64(sample_count))
  }

  series
}

simd fn Series.profile(self) -> Profile {
  var profile = [0.0; sample_count]
  for crests in 0..=most_crests {
    for i in 0..sample_count {
      profile[i] += @cosines[crests] * cosines[crests][i] + @sines[crests] * sines[crests][i]
    }
  }

  profile
}

// A wave of one crest means that the samples were taken from off center.
fn Series.true_center(self, center: Point) -> Point {
  Point { x: nearest(F64(center.x) + @cosines[1]), y: nearest(F64(center.y) + @sines[1]) }
}

// Returns the nearest multiple of `step` that can be stored.
fn nearest(value: F64, step: Tolerance = 1) -> Coordinate {
  most = units.limit / step
  (value / F64(step)).round().to_int_clamped(-most, most) * step
}

fn basis(crests: Int, lag: F64) -> Profile {
  var profile = [0.0; sample_count]
  for i in 0..sample_count {
    profile[i] = (tau * F64(crests * i) / F64(sample_count) - lag).cos()
  }

  profile
}
