// Covers a cut's points with streaks: patches that are long, thin and flat.
//
// This only saves bytes. A wall's points crowd into nearly one direction, where no smooth patch
// suits more than a few. But along a straight cut, each may come again in ring after ring.
import ./misses { Effect, Misses }
import ./patch { Patch, WidthCode, distance_step, doubling }
import ./shape { Bearing }

// A long streak that's no good would be much the same from the next ring, so its bearing is only
// tried about this many times along it.
const retries = 16

// A streak is kept if it brings at least `fewest` points within the tolerance.
pub fn cover(edit left: Misses, fewest: Int) -> List<Patch> {
  claim if (old left).is_sound() { left.is_left_by(old left, result) }

  var streaks = List<Patch>(), retry_at = Map<Bearing, Int>()
  for ring in 0..left.rows.size {
    invariant if (old left).is_sound() { left.is_left_by(old left, streaks) }

    for i in 0..left.rows[ring].bearings.size {
      invariant if (old left).is_sound() { left.is_left_by(old left, streaks) }

      streak = best_from(left, ring, i, fewest, edit retry_at) else continue
      left.apply(streak)
      streaks.push(streak)
    }
  }

  streaks
}

// `retry_at` has the ring that each bearing is left alone until.
fn best_from(
  left: Misses,
  ring: Int,
  index: Int,
  fewest: Int,
  edit retry_at: Map<Bearing, Int>,
) -> Patch? {
  bearing = left.rows[ring].bearings[index]
  if left.is_allowed(left.rows[ring].misses[index]) or left.cuts[ring].is_bark(bearing) {
    return none
  }

  if retry_at.get(bearing) is some(later) and ring < later { return none }
  var best: Patch? = none, needed = fewest, longest = 0
  for width in 0..=patch.code_within(room_at(left, ring, bearing), patch.widest) by doubling {
    streak = streak_from(left, ring, bearing, width) else continue
    (start, end) = streak.distance_range(left.distances)
    longest = max(longest, end - start)
    Effect { saved, is_risky, .. } = left.effect_of(streak, is_in_cut: true)
    if saved >= needed and not is_risky { (best, needed) = (streak, saved + 1) }
  }

  if best is none and longest / retries > 1 { retry_at[bearing] = ring + longest / retries }
  best
}

// In front of the bark, there's only room for a hairline.
fn room_at(left: Misses, ring: Int, bearing: Bearing) -> Int {
  max(left.cuts[ring].room_at(bearing), 1)
}

// Goes on from a ring for as long as one height suits all of the points under the streak.
fn streak_from(left: Misses, first: Int, bearing: Bearing, width: WidthCode) -> Patch? {
  across = Patch { distance: 0, bearing, length: 0, width, fullness: patch.fullest, height: 0 }
  var low = Int.max_value(), high = Int.min_value(), end = first
  while end < left.rows.size and patch.reach(width) <= room_at(left, end, bearing) {
    row = left.rows[end]
    var lower = low, higher = high, has_point = false
    across.each_bearing(row.bearings, i => {
      (lower, higher, has_point) = (min(lower, row.misses[i]), max(higher, row.misses[i]), true)
    })

    if not has_point or higher - lower >= 2 * left.tolerance - left.height_step() { break }
    (low, high, end) = (lower, higher, end + 1)
  }

  if end - first < 3 { return none }
  (from, to) = (left.distances[first], left.distances[end - 1])
  middle = ((from + to) / 2).round_down(distance_step)

  // It's only flat for most of its reach, so it goes past its ends, but never to another ring.
  var room = (to - middle) * 5 / 4
  if first > 0 { room = min(room, middle - left.distances[first - 1]) }
  if end < left.rows.size { room = min(room, left.distances[end] - middle) }
  if room < 1 { return none }
  Patch {
    ..across,
    distance: middle,
    length: patch.code_within(room, patch.longest),
    height: try patch.Height.of(
      ((low + high + left.height_step()) / 2).round_down(left.height_step())
    ),
  }
}
