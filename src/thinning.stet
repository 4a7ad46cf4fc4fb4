// Chooses the sections to store: only those that are needed to interpolate the rest.
import ./arrow { Arrow }
import ./fit_waves { Profile, sample_count }
import ./shape { Section }
import ./units { Tolerance }

// The share of the tolerance that interpolation may use. The rest is left for the bark's roughness.
pub const interpolation_share = 0.35

// Even a large knot has clear wood within this distance of its middle.
const knot_reach = 150 * units.millimeter

// A section is doubted much more than another if it's by this many times, after leaving out this
// share of the tolerance.
const much_more = 1.5
const negligible_share = 0.05

// A ring's section, and how much it's doubted: the length of whatever suggests that a knot has bent
// it. Each way of fitting has its own such sign, so only rings that were fitted alike are compared.
pub data Candidate { section: Section, doubt: F64 }

// Leaves out the sections that are doubted much more than one nearby, apart from the first and the
// last. A knot belongs in a patch, and not in the waves.
pub fn clear_of_knots(rings: [Candidate], tolerance: Tolerance) -> List<Section> {
  claim if rings.size == 1 { result == [rings[0].section] }

  var clear = List<Section>(), start = 0, end = 0
  for i, ring in rings {
    distance = ring.section.distance
    while rings[start].section.distance < distance - knot_reach { start += 1 }
    while end < rings.size and rings[end].section.distance <= distance + knot_reach { end += 1 }
    much_less = (ring.doubt - negligible_share * F64(tolerance)) / much_more
    is_end = i == 0 or i == rings.size - 1
    if is_end or not rings[start..end].any(other => other.doubt < much_less) {
      clear.push(ring.section)
    }
  }

  if clear.size == rings.size { return clear }
  bends = rings.filter(ring => is_on_bend(ring, clear, tolerance)).map(ring => ring.section)
  (clear + bends).sorted_by(section => section.distance)
}

// Whether leaving this ring out would cut the corner of a bend. A knot moves the center too, but
// hardly more than it moves the waves. The center of a very doubtful ring could be anywhere.
fn is_on_bend(ring: Candidate, clear: [Section], tolerance: Tolerance) -> Bool {
  if ring.doubt > F64(tolerance) / 2.0 { return false }
  section = ring.section
  guess = shape.section_at(clear, section.distance)
  var most = 0
  for i, wave in section.waves {
    most = max(
      most,
      (wave.cosine - guess.waves[i].cosine).abs() + (wave.sine - guess.waves[i].sine).abs(),
    )
  }

  Arrow(guess.center, section.center).length() > most + tolerance / 3
}

// Keeps the first and last sections, and enough others that each one that's dropped is within
// `allowance` of its neighbors' interpolation.
pub fn thin(sections: [Section], allowance: F64) -> List<Section> {
  require sections.size > 0

  claim if sections.size == 1 { result == sections }

  reaches = sections.map(section => fit_waves.reach(section))
  var kept: List<Section> = [sections[0]], from = 0
  while from < sections.size - 1 {
    from += longest_run(sections.size - 1 - from, run => {
      is_interpolated(sections[from..=from + run], reaches[from..=from + run], allowance)
    })

    kept.push(sections[from])
  }

  kept
}

// Bisects from the long end, since a wobble can spoil a short run that a longer one would bridge.
fn longest_run(most: Int, works: fn(Int) -> Bool) -> Int {
  if works(most) { return most }
  var good = 1, bad = most
  while good + 1 < bad {
    run = (good + bad) / 2
    if works(run) { good = run } else { bad = run }
  }

  good
}

// Whether the first and last of these sections can stand for the others.
simd fn is_interpolated(sections: [Section], reaches: [Profile], allowance: F64) -> Bool {
  (first, last) = (reaches[0], reaches[reaches.size - 1])
  start = sections[0].distance
  gap = F64(sections[sections.size - 1].distance - start)
  for i in 1..sections.size - 1 {
    share = F64(sections[i].distance - start) / gap
    var misses = 0
    for k in 0..sample_count {
      misses += Int((first[k] + (last[k] - first[k]) * share - reaches[i][k]).abs() > allowance)
    }

    if misses > 0 { return false }
  }

  true
}
