// Finds the center and the waves of one ring.
//
// This only proposes. Wherever it's wrong, a patch makes up the difference, so a poor fit costs
// bytes and not accuracy.
import math { tau }
import ./scan { Ring }
import ./shape { Section, Wave, first_wave, turn, wave_count }
import ./units { Coordinate, Point, Tolerance }

pub const sample_count = 64

// A radius at each of the evenly spaced bearings.
pub type Profile = [F64; sample_count]

const most_crests = first_wave + wave_count - 1

// The weights of the cosines and sines of 0 crests and up.
type Series { cosines: [F64; most_crests + 1], sines: [F64; most_crests + 1] }

const cosines: List<Profile> = List.filled_by(most_crests + 1, crests => basis(crests, 0.0))
const sines: List<Profile> = List.filled_by(most_crests + 1, crests => basis(crests, tau / 4.0))

// A fit starts stiff, so that a knot stands out from it, and then takes on more waves.
const crests_by_round = [2, 3, 4, 5, most_crests, most_crests]

const most_recenterings = 4

// `middle` is a first guess at the center.
pub fn fit(ring: Ring, middle: Point, tolerance: Tolerance) -> Section {
  var center = middle, series = fit_without_knots(sample(ring.points, middle), tolerance)
  for _ in 0..most_recenterings {
    if series.cosines[1].hypot(series.sines[1]) <= F64(tolerance) { break }
    center = series.true_center(center, 1)
    series = fit_without_knots(sample(ring.points, center), tolerance)
  }

  // Coarser numbers take fewer bits. These steps use up about a tenth of the tolerance.
  step = max(tolerance / 8, 1)
  var waves = [Wave { cosine: 0, sine: 0 }; wave_count]
  for i in 0..wave_count {
    waves[i] = Wave {
      cosine: nearest(series.cosines[first_wave + i], step),
      sine: nearest(series.sines[first_wave + i], step),
    }
  }

  Section {
    distance: ring.distance,
    center: series.true_center(center, step),
    radius: nearest(series.cosines[0], step),
    waves,
  }
}

// How far a section reaches from the scanner's axis at each bearing. Two sections that are nearly
// alike are as far apart as their reaches.
pub fn reach(section: Section) -> Profile {
  var series = Series.zero()
  series.cosines[0] = F64(section.radius)
  (series.cosines[1], series.sines[1]) = (F64(section.center.x), F64(section.center.y))
  for i, wave in section.waves {
    series.cosines[first_wave + i] = F64(wave.cosine)
    series.sines[first_wave + i] = F64(wave.sine)
  }

  series.profile()
}

// Averages the points near each bearing, and bridges any gaps with straight lines.
fn sample(points: [Point], center: Point) -> Profile {
  var counts = [0.0; sample_count], places = [0.0; sample_count], radii = [0.0; sample_count]
  for point in points {
    bearing = shape.bearing_of(point, center)
    bin = bearing / (turn / sample_count)
    (x, y) = (F64(point.x - center.x), F64(point.y - center.y))
    counts[bin] += 1.0
    places[bin] += F64(bearing)
    radii[bin] += (x * x + y * y).sqrt()
  }

  var nodes = List<(F64, F64)>()
  for bin, count in counts {
    if count > 0.0 { nodes.push((places[bin] / count, radii[bin] / count)) }
  }

  (first, last) = (nodes[0], nodes[nodes.size - 1])
  nodes.push((first.0 + F64(turn), first.1))
  var profile = [0.0; sample_count], before = (last.0 - F64(turn), last.1), next = 0
  for i in 0..sample_count {
    place = F64(i * (turn / sample_count))
    while nodes[next].0 <= place {
      before = nodes[next]
      next += 1
    }

    after = nodes[next]
    profile[i] = before.1 + (after.1 - before.1) * (place - before.0) / (after.0 - before.0)
  }

  profile
}

// In each round, samples that are far from the last fit are replaced by that fit. Otherwise a knot
// would ripple all the way round its ring.
fn fit_without_knots(samples: Profile, tolerance: Tolerance) -> Series {
  var series = Series.of(samples, first_wave)
  for crests in crests_by_round {
    var cleaned = series.profile(), total_miss = 0.0
    for i in 0..sample_count { total_miss += (samples[i] - cleaned[i]).abs() }
    far = max(2.0 * total_miss / F64(sample_count), F64(tolerance) / 4.0)
    for i in 0..sample_count {
      if (samples[i] - cleaned[i]).abs() <= far { cleaned[i] = samples[i] }
    }

    series = Series.of(cleaned, crests)
  }

  series
}

fn Series.zero() -> Series {
  Series { cosines: [0.0; most_crests + 1], sines: [0.0; most_crests + 1] }
}

fn Series.of(profile: Profile, crests: Int) -> Series {
  var series = Series.zero()
  series.cosines[0] = math.sum(profile) / F64(sample_count)
  for i in 1..=crests {
    series.cosines[i] = math.dot(profile, cosines[i]) * (2.0 / F64(sample_count))
    series.sines[i] = math.dot(profile, sines[i]) * (2.0 / F64(sample_count))
  }

  series
}

simd fn Series.profile(self) -> Profile {
  var profile = [0.0; sample_count]
  for crests in 0..=most_crests {
    for i in 0..sample_count {
      profile[i] += @cosines[crests] * cosines[crests][i] + @sines[crests] * sines[crests][i]
    }
  }

  profile
}

// A wave of one crest means that the samples were taken from off center.
fn Series.true_center(self, center: Point, step: Tolerance) -> Point {
  Point {
    x: nearest(F64(center.x) + @cosines[1], step),
    y: nearest(F64(center.y) + @sines[1], step),
  }
}

// Returns the nearest multiple of `step` that can be stored.
fn nearest(value: F64, step: Tolerance) -> Coordinate {
  most = units.limit / step
  (value / F64(step)).round().to_int_clamped(-most, most) * step
}

fn basis(crests: Int, lag: F64) -> Profile {
  var profile = [0.0; sample_count]
  for i in 0..sample_count {
    profile[i] = (tau * F64(crests * i) / F64(sample_count) - lag).cos()
  }

  profile
}
