// A patch raises or lowers an oval of the surface, for a knot or a hollow. Patches that overlap add
// up.
part proofs/patch

import ./shape { Bearing, one, turn }
import ./units { Distance, Span }

// A patch's reach along the log or around it, on a scale that doubles every eight steps.
pub const doubling = 8
pub const longest = 212
pub const widest = 152
pub type LengthCode = Int where 0 <= it <= longest
pub type WidthCode = Int where 0 <= it <= widest

// 0 is a bell with a wide skirt. Each step up fills it out, toward the flat top of a sawn stub.
pub const fullest = 4
pub type Fullness = Int where 0 <= it <= fullest

// This has room to undo any radius that the waves can give.
pub const highest = 1 << 32
pub type Height = Int where -highest <= it <= highest

// Patches move along the log by multiples of this, which keeps their distances cheap to store.
pub const distance_step = 500

pub data Patch {
  distance: Distance,
  bearing: Bearing,
  length: LengthCode,
  width: WidthCode,
  fullness: Fullness,
  height: Height,
}

pub type Fraction = Int where 0 <= it <= one

// The reach in micrometers or bearings. A patch has no effect this far from its middle.
pub fn reach(code: LengthCode) -> Int {
  claim 1 <= result <= 1 << 27

  ((doubling + code % doubling) << (code / doubling)) / doubling
}

// Returns the largest code, up to `most`, whose reach is no more than `room`.
pub fn code_within(room: Int, most: LengthCode) -> LengthCode {
  require room >= 1

  claim result <= most and reach(result) <= room

  most.partition_point(code => reach(code + 1) <= room)
}

// The way round from one bearing to another, which is negative if it's clockwise.
pub inline fn bearing_offset(from: Bearing, to: Bearing) -> Int {
  (to - from + turn + turn / 2) % turn - turn / 2
}

// The square of an offset, as a fraction of the square of the reach.
pub inline fn remoteness(offset: Int, code: LengthCode) -> Fraction {
  if offset.abs() >= reach(code) { return one }
  share = offset.abs() * one / reach(code)
  share * share / one
}

// The fraction of a patch's height that's left at a place, given its two remotenesses.
pub inline fn falloff(along: Fraction, around: Fraction, fullness: Fullness) -> Fraction {
  nearness = max(one - along - around, 0)
  if fullness == 0 {
    return nearness * nearness / one * nearness / one * nearness / one
  }

  level = min(nearness << (fullness - 1), one)
  level * level / one
}

// How far the patch moves the surface at a place.
pub inline fn Patch.lift(self, distance: Distance, bearing: Bearing) -> Int {
  along = remoteness(distance - @distance, @length)
  around = remoteness(bearing_offset(@bearing, bearing), @width)
  @lift_at(along, around)
}

// The same, for a place with these two remotenesses.
pub inline fn Patch.lift_at(self, along: Fraction, around: Fraction) -> Int {
  @height * falloff(along, around, @fullness) / one
}

// Returns the start and end of the sorted distances that the patch may touch.
pub fn Patch.distance_range(self, distances: [Distance]) -> (Int, Int) {
  claim 0 <= result.0 <= distances.size and 0 <= result.1 <= distances.size
  claim if distances.is_sorted() {
    every i in 0..distances.size {
      (result.0 <= i < result.1) == @touches(Span.at(distances[i]))
    }
  }

  (
    distances.partition_point(distance => distance <= @distance - reach(@length)),
    distances.partition_point(distance => distance < @distance + reach(@length)),
  )
}

// Visits the index of each of the sorted bearings that the patch may touch.
pub inline fn Patch.each_bearing(self, bearings: [Bearing], visit: fn(Int)) {
  (first, second) = @bearing_ranges(bearings)
  for i in first.0..first.1 { visit(i) }
  for i in second.0..second.1 { visit(i) }
}

// Those indexes, as two starts and ends. The second range is empty unless the patch crosses 0.
inline fn Patch.bearing_ranges(self, bearings: [Bearing]) -> ((Int, Int), (Int, Int)) {
  claim if bearings.is_sorted() {
    (first, second) = result
    every i in 0..bearings.size {
      (in_first, in_second) = (first.0 <= i < first.1, second.0 <= i < second.1)
      not (in_first and in_second)
        and (in_first or in_second or bearing_offset(@bearing, bearings[i]).abs() >= reach(@width))
    }
  }

  low = (@bearing - reach(@width) + 1).floor_mod(turn)
  high = (@bearing + reach(@width) - 1) % turn
  start = bearings.partition_point(bearing => bearing < low)
  end = bearings.partition_point(bearing => bearing <= high)
  if low <= high { ((start, end), (0, 0)) } else { ((start, bearings.size), (0, end)) }
}

// Returns the patches that may touch each span. The spans have to be sorted by both of their ends.
pub fn by_span(patches: [Patch], spans: [Span]) -> List<List<Patch>> {
  claim result.size == spans.size
  claim if is_in_order(spans) {
    every i in 0..spans.size {
      result[i] == patches.filter(patch => patch.touches(spans[i]))
    }
  }

  var touching = List.filled(spans.size, List<Patch>())
  for at, patch in patches {
    invariant if is_in_order(spans) {
      every i in 0..spans.size {
        touching[i] == patches[..at].filter(other => other.touches(spans[i]))
      }
    }

    start = spans.partition_point(span => span.last <= patch.distance - reach(patch.length))
    end = spans.partition_point(span => span.first < patch.distance + reach(patch.length))
    spec before = touching
    for i in start..end {
      invariant every k in 0..spans.size {
        touching[k] == if start <= k < i { before[k] + [patch] } else { before[k] }
      }

      touching[i].push(patch)
    }
  }

  touching
}

// Returns the total lift at each of the sorted bearings, at one distance.
pub fn lifts(patches: [Patch], distance: Distance, bearings: [Bearing]) -> List<Int> {
  claim result.size == bearings.size
  claim if bearings.is_sorted() {
    every i in 0..bearings.size { result[i] == total_lift(patches, distance, bearings[i]) }
  }

  var totals = List.filled(bearings.size, 0)
  for patch in patches { patch.add_lifts(distance, bearings, edit totals) }

  totals
}

// Adds the lift at each of the sorted bearings to its total.
pub fn Patch.add_lifts(self, distance: Distance, bearings: [Bearing], edit totals: [Int]) {
  require totals.size == bearings.size

  claim if bearings.is_sorted() {
    every i in 0..bearings.size { totals[i] == (old totals)[i] + @lift(distance, bearings[i]) }
  }

  (first, second) = @bearing_ranges(bearings)
  for i in first.0..first.1 {
    invariant every k in 0..totals.size {
      totals[k] == (old totals)[k] + if first.0 <= k < i { @lift(distance, bearings[k]) } else { 0 }
    }

    totals[i] += @lift(distance, bearings[i])
  }

  spec halfway = totals
  for i in second.0..second.1 {
    invariant every k in 0..totals.size {
      totals[k] == halfway[k] + if second.0 <= k < i { @lift(distance, bearings[k]) } else { 0 }
    }

    totals[i] += @lift(distance, bearings[i])
  }
}

pub spec fn total_lift(patches: [Patch], distance: Distance, bearing: Bearing) -> Int {
  patches.sum(patch => patch.lift(distance, bearing))
}

pub spec fn is_in_order(spans: [Span]) -> Bool {
  every i in 0..spans.size {
    every k in 0..i {
      spans[k].first <= spans[i].first and spans[k].last <= spans[i].last
    }
  }
}

pub spec fn Patch.touches(self, span: Span) -> Bool {
  @distance - reach(@length) < span.last and span.first < @distance + reach(@length)
}
