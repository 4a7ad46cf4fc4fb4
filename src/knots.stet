// Covers knots and hollows with smooth patches, the worst first.
//
// This only saves bytes. A patch is kept if it brings enough points within the tolerance, and the
// points that are left get a pin each.
import math
import ./budget { Budget, Work }
import ./misses { Effect, Misses, Row }
import ./patch { Fullness, Height, Patch, distance_step, doubling }
import ./shape { Bearing, turn }
import ./streaks
import ./units { Distance }

// A later round mends what the patches of the round before left at their edges.
const rounds = 3

// These bound the work for one patch. A longer ridge or a wider flat takes several patches.
const most_rings_each_way = 48
const most_bearings_each_way = turn / 8
const most_samples_each_way = 20
const most_passes = 12

// How many points a streak has to save. One that goes before the smooth patches may spoil the way
// for them, so it has to be a long one. After them it only competes with pins, so the shortest will
// do, which has a point in each of three rings.
const saved_by_early_streak = 8
const saved_by_late_streak = 3

// A fuller patch has to be this many codes smaller to be as wide at half its height.
const size_by_fullness = [3, 0, -4, -5, -6]

type Move = along | around | longer | wider | fuller

// A patch on the bark may go anywhere. One in a cut's mouth has to stay there, since between the
// scanned points nothing else would keep it off the bark.
type Part = bark | mouths

// What came of a guess.
type Trial = kept(Patch) | failed(Work)

data Seed { ring: Int, index: Int }

// Some misses, with their offsets from the middle of `origin`.
data Samples { origin: Patch, blocks: List<Block> }

const lanes = 8

// A lane that isn't used is out of any patch's reach.
data Block {
  along: [F32; lanes] = [F32(4 * units.limit); lanes],
  around: [F32; lanes] = [F32(0); lanes],
  misses: [F32; lanes] = [F32(0); lanes],
}

// The bark goes first and by itself, so that a cut doesn't bend the patch of a knot beside it.
pub fn cover(edit left: Misses) -> List<Patch> {
  claim if (old left).is_sound() { left.is_left_by(old left, result) }

  if left.cuts.all(found => found.mouths.is_empty()) { return cover_part(edit left, :bark) }
  var bark = left.of_bark()
  knots = cover_part(edit bark, :bark)
  for at, oval in knots {
    invariant if (old left).is_sound() { left.is_left_by(old left, knots[..at]) }

    left.apply(oval)
  }

  // Streaks can spoil the way for smooth patches that would have done better, so both are tried.
  var streaked = copy left
  smooth_first = cover_mouths(edit left)
  long = streaks.cover(edit streaked, saved_by_early_streak)
  if long.is_empty() { return knots + smooth_first }
  streaks_first = long + cover_mouths(edit streaked)
  if cost(smooth_first, left) <= cost(streaks_first, streaked) { return knots + smooth_first }
  left = streaked
  knots + streaks_first
}

fn cover_mouths(edit left: Misses) -> List<Patch> {
  claim if (old left).is_sound() { left.is_left_by(old left, result) }

  cover_part(edit left, :mouths) + streaks.cover(edit left, saved_by_late_streak)
}

// A patch costs a little more than the pin that each stray point will get.
fn cost(patches: [Patch], left: Misses) -> Int {
  3 * patches.size + 2 * left.rows.sum(row => row.misses.count(miss => not left.is_allowed(miss)))
}

fn cover_part(edit left: Misses, part: Part) -> List<Patch> {
  claim if (old left).is_sound() { left.is_left_by(old left, result) }

  var patches = List<Patch>()
  var given_up = left.rows.map(row => List.filled(row.misses.size, false))
  var allowance = Budget()
  for _ in 0..rounds {
    invariant if (old left).is_sound() { left.is_left_by(old left, patches) }

    for seed in worst_first(left) {
      if given_up[seed.ring][seed.index] or left.is_allowed(seed.miss(left)) { continue }
      if not allowance.admit_seed() { continue }
      guess = part.guess_at(seed, left) else continue
      match try_out(guess, left, part) {
        :kept(refined) => {
          left.apply(refined)
          patches.push(refined)
        }
        :failed(work) => {
          allowance.charge_failure(work, is_on_bark: part is :bark)
          give_up(edit given_up, left, guess)
        }
      }
    }
  }

  patches.sorted_by(found => found.distance)
}

fn try_out(guess: Patch, left: Misses, part: Part) -> Trial {
  samples = samples_near(guess, left)
  fitting = Work { samples: lanes * samples.blocks.size }
  refined = refine(guess, samples, left, part) else return :failed(fitting)
  effect = left.effect_of(refined, is_in_cut: part is :mouths)
  if pays(effect) { :kept(refined) } else { :failed(Work { ..fitting, points: effect.touched }) }
}

fn Seed.miss(self, left: Misses) -> Int { left.rows[@ring].misses[@index] }

fn Seed.bearing(self, left: Misses) -> Bearing { left.rows[@ring].bearings[@index] }

// A cut's point that's in front of the bark is in neither part, and is left for a pin.
fn Part.guess_at(self, seed: Seed, left: Misses) -> Patch? {
  (cuts, bearing) = (left.cuts[seed.ring], seed.bearing(left))
  match self {
    :bark if cuts.is_bark(bearing) => first_guess(left, seed)
    :mouths if cuts.room_at(bearing) > 0 =>
      shrunk_into_mouths(try first_guess(left, seed), left, seed)
    else => none
  }
}

fn worst_first(left: Misses) -> List<Seed> {
  var seeds = List<Seed>()
  for ring, row in left.rows {
    for index, miss in row.misses {
      if not left.is_allowed(miss) { seeds.push(Seed { ring, index }) }
    }
  }

  seeds.sort_by_int(seed => -seed.miss(left).abs())
  seeds
}

// Sizes a patch by how far the misses stay above half of the seed's, around the ring and along the
// log. Returns none if the seed is a lone speck of roughness, which a pin suits better.
fn first_guess(left: Misses, seed: Seed) -> Patch? {
  row = left.rows[seed.ring]
  (distance, bearing) = (left.distances[seed.ring], row.bearings[seed.index])
  (clockwise, counterclockwise) =
    (slope_around(row, seed.index, -1), slope_around(row, seed.index, 1))
  (back, ahead) = (slope_along(left, seed, -1), slope_along(left, seed, 1))
  if clockwise.points + counterclockwise.points + back.points + ahead.points < 3 { return none }

  // A patch of fullness 1 falls to half at about half of its reach.
  Patch {
    distance: distance + (ahead.extent - back.extent) / 2 / distance_step * distance_step,
    bearing: (bearing + (counterclockwise.extent - clockwise.extent) / 2).floor_mod(turn),
    length: patch.code_within(max(back.extent + ahead.extent, 1), patch.longest),
    width: patch.code_within(max(clockwise.extent + counterclockwise.extent, 1), patch.widest),
    fullness: 1,
    height: 0,
  }
}

// Whether the patch stays in the cuts' mouths, at each ring that it touches and on to the next.
fn is_in_mouths(oval: Patch, left: Misses) -> Bool {
  (start, end) = oval.distance_range(left.distances)
  for ring in start..end {
    back = left.distances[max(ring - 1, 0)]
    ahead = left.distances[min(ring + 1, left.distances.size - 1)]
    along = F64(oval.distance.clamp(back, ahead) - oval.distance) / F64(patch.reach(oval.length))
    widest = F64(patch.reach(oval.width)) * (1.0 - along * along).sqrt()
    if widest > F64(left.cuts[ring].room_at(oval.bearing)) { return false }
  }

  true
}

// Shrinks a guess toward its seed, until it's in the mouths with some room to move.
fn shrunk_into_mouths(guess: Patch, left: Misses, seed: Seed) -> Patch? {
  cuts = left.cuts[seed.ring]
  var oval = guess
  if 2 * cuts.room_at(oval.bearing) < cuts.room_at(seed.bearing(left)) {
    oval.bearing = seed.bearing(left)
  }

  room = cuts.room_at(oval.bearing)
  oval.width = min(oval.width, patch.code_within(room - room / 4, patch.widest))
  while not is_in_mouths(oval, left) {
    if oval.length == 0 { return none }
    oval = resized(oval, -2, 0)
    oval.distance += (left.distances[seed.ring] - oval.distance) / 4 / distance_step * distance_step
  }

  oval
}

// One side of a peak: its points above half height, and how far it is to the halfway mark.
data Slope { points: Int, extent: Int }

fn slope_around(row: Row, peak: Int, direction: Int) -> Slope {
  var points = 0, extent = 0
  while points + 1 < row.misses.size {
    index = (peak + direction * (points + 1)).floor_mod(row.misses.size)
    offset = (direction * (row.bearings[index] - row.bearings[peak])).floor_mod(turn)
    if offset > most_bearings_each_way { break }
    if not is_above_half(row.misses[index], row.misses[peak]) {
      return Slope { points, extent: (extent + offset) / 2 }
    }

    (points, extent) = (points + 1, offset)
  }

  Slope { points, extent }
}

fn slope_along(left: Misses, seed: Seed, direction: Int) -> Slope {
  bearing = left.rows[seed.ring].bearings[seed.index]
  var points = 0, extent = 0
  while points < most_rings_each_way {
    ring = seed.ring + direction * (points + 1)
    row = left.rows.get(ring) else break
    offset = (left.distances[ring] - left.distances[seed.ring]).abs()
    index = count_below(row.bearings, bearing, seed.index) % row.bearings.size
    if not is_above_half(row.misses[index], seed.miss(left)) {
      return Slope { points, extent: (extent + offset) / 2 }
    }

    (points, extent) = (points + 1, offset)
  }

  Slope { points, extent }
}

// Rings side by side have much the same bearings, so this looks outward from a likely answer. A
// search of the whole row would mostly wait for memory.
fn count_below(bearings: [Bearing], bearing: Bearing, likely: Int) -> Int {
  var reach = 4
  loop {
    (start, end) = ((likely - reach).clamp(0, bearings.size), min(likely + reach, bearings.size))
    if (start == 0 or bearings[start - 1] < bearing)
        and (end == bearings.size or bearings[end] >= bearing) {
      return start + bearings[start..end].partition_point(other => other < bearing)
    }

    reach *= 8
  }
}

fn is_above_half(miss: Int, peak: Int) -> Bool { 2 * miss * peak.sign() > peak.abs() }

// Moves and reshapes the guess a step at a time, for as long as that fits the misses better.
fn refine(guess: Patch, samples: Samples, left: Misses, part: Part) -> Patch? {
  var best = guess, best_fit = least_squares(guess, samples), fineness = 8
  for _ in 0..most_passes {
    before = best
    for move in Move.all {
      for sign in [-1, 1] {
        candidate = moved(best, move, sign, fineness) else continue
        fit = least_squares(candidate, samples)
        if fit.gain > best_fit.gain and (part is :bark or is_in_mouths(candidate, left)) {
          (best, best_fit) = (candidate, fit)
          break
        }
      }
    }

    if best == before {
      if fineness >= 32 { break }
      fineness *= 2
    }
  }

  steps =
    try (best_fit.height / F64(left.height_step())).round().to_int(-patch.highest, patch.highest)
  Patch { ..best, height: try Height.of(steps * left.height_step()) }
}

// Takes one step up or down. A step to another place is the reach divided by `fineness`.
fn moved(start: Patch, move: Move, sign: Int, fineness: Int) -> Patch? {
  match move {
    :along => {
      step = (patch.reach(start.length) / fineness).round_up(distance_step)
      Patch { ..start, distance: try Distance.of(start.distance + sign * step) }
    }
    :around => {
      step = patch.reach(start.width) / fineness
      Patch { ..start, bearing: (start.bearing + sign * step).floor_mod(turn) }
    }
    :longer => resized(start, sign, 0)
    :wider => resized(start, 0, sign)
    :fuller => {
      fullness = try Fullness.of(start.fullness + sign)
      change = size_by_fullness[fullness] - size_by_fullness[start.fullness]
      Patch { ..resized(start, change, change), fullness }
    }
  }
}

// Changes the codes of a patch's size, as far as they go.
fn resized(start: Patch, longer: Int, wider: Int) -> Patch {
  Patch {
    ..start,
    length: (start.length + longer).clamp(0, patch.longest),
    width: (start.width + wider).clamp(0, patch.widest),
  }
}

// A grid of the misses out to twice the patch's reach, so that it has room to grow.
fn samples_near(guess: Patch, left: Misses) -> Samples {
  window = resized(guess, doubling, doubling)
  (start, end) = window.distance_range(left.distances)
  var blocks = List<Block>(), count = 0, indexes = List<Int>()
  for ring in start..end by stride(end - start) {
    row = left.rows[ring]
    indexes.clear()
    window.each_bearing(row.bearings, index => indexes.push(index))
    for i in 0..indexes.size by stride(indexes.size) {
      if count % lanes == 0 { blocks.push(Block {}) }
      edit block = blocks[count / lanes]
      block.along[count % lanes] = F32(left.distances[ring] - guess.distance)
      block.around[count % lanes] =
        F32(patch.bearing_offset(guess.bearing, row.bearings[indexes[i]]))
      block.misses[count % lanes] = F32(row.misses[indexes[i]])
      count += 1
    }
  }

  Samples { origin: guess, blocks }
}

fn stride(count: Int) -> Int { max(count.ceil_div(2 * most_samples_each_way), 1) }

// The best height for a patch, and how much it takes off the sum of the squared misses.
data Fit { height: F64, gain: F64 }

// This is where the time goes, so it follows `patch.falloff` in floating point, a block at a time.
simd fn least_squares(candidate: Patch, samples: Samples) -> Fit {
  middle_along = F32(candidate.distance - samples.origin.distance)
  middle_around = F32(patch.bearing_offset(samples.origin.bearing, candidate.bearing))
  per_length = 1.0 / F32(patch.reach(candidate.length))
  per_width = 1.0 / F32(patch.reach(candidate.width))
  is_bell = candidate.fullness == 0
  steepness = F32(1 << max(candidate.fullness - 1, 0))
  var overlaps = [F32(0); lanes], weights = [F32(0); lanes]
  for block in samples.blocks {
    for k in 0..lanes {
      along = (block.along[k] - middle_along) * per_length
      around = (block.around[k] - middle_around) * per_width
      nearness = (1.0 - along * along - around * around) * steepness
      level = if nearness < 0.0 { F32(0) } else if nearness > 1.0 { F32(1) } else { nearness }
      squared = level * level
      share = if is_bell { squared * squared } else { squared }
      overlaps[k] += share * block.misses[k]
      weights[k] += share * share
    }
  }

  (overlap, weight) = (F64(math.sum(overlaps)), F64(math.sum(weights)))
  if weight == 0.0 { return Fit { height: 0.0, gain: 0.0 } }
  Fit { height: overlap / weight, gain: overlap * overlap / weight }
}

// A patch costs about as much as a pin, so it has to save two. A large one has to save more, or a
// rough log could be gone over again and again for a few points each time.
fn pays(effect: Effect) -> Bool {
  effect.saved >= 2 + effect.touched / 200 and not effect.is_risky
}

// The points near a failed guess would lead to much the same one, so they aren't tried.
fn give_up(edit given_up: List<List<Bool>>, left: Misses, guess: Patch) {
  core = resized(guess, -doubling, -doubling)
  (start, end) = core.distance_range(left.distances)
  for ring in start..end {
    core.each_bearing(left.rows[ring].bearings, i => { given_up[ring][i] = true })
  }
}
