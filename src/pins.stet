// A pin is a patch so small that it moves the surface at just one bearing of one ring. Since pins
// can't disturb each other, they can mend whatever is still out of tolerance in a single pass.
part proofs/pins

import ./cuts { Cuts }
import ./misses { Misses, Row }
import ./patch { LengthCode, Patch }
import ./shape { Bearing, turn }
import ./units { Distance }

// Whether the pins bring each of a ring's first `count` misses within the tolerance.
pub spec fn mends(pins: [Patch], left: Misses, ring: Int, count: Int) -> Bool {
  require 0 <= ring < left.rows.size and left.is_sound() and count <= left.rows[ring].bearings.size

  row = left.rows[ring]
  every k in 0..count {
    -left.tolerance
      < row.misses[k] - patch.total_lift(pins, left.distances[ring], row.bearings[k])
      < left.tolerance
  }
}

pub fn pin_the_rest(left: Misses) -> List<Patch> {
  proved require left.is_sound() and left.is_clear()

  claim every i, row in left.rows { mends(result, left, i, row.bearings.size) }

  var pins = List<Patch>()
  for ring in 0..left.rows.size {
    invariant every i in ring..left.rows.size { passes_by(pins, left.distances[i]) }

    more = pin_ring(left, ring)
    prove every i in 0..ring + 1 { mends(pins + more, left, i, left.rows[i].bearings.size) } by {
      if i < ring { both_mend(pins, more, left, i) } else { both_mend(more, pins, left, i) }
    }

    pins.append(more)
  }

  pins
}

fn pin_ring(left: Misses, ring: Int) -> List<Patch> {
  require 0 <= ring < left.rows.size
  proved require left.is_sound() and left.is_clear()

  claim mends(result, left, ring, left.rows[ring].bearings.size)
  claim every i in 0..left.rows.size { i == ring or passes_by(result, left.distances[i]) }

  (row, distance) = (left.rows[ring], left.distances[ring])
  length = patch.code_within(room_along(left.distances, ring), patch.longest)
  var pins = List<Patch>(), end = 0
  while end < row.bearings.size {
    // The bearings that are done are mended, and the others are untouched.
    invariant 0 <= end <= row.bearings.size and mends(pins, left, ring, end)
    invariant every k in end..row.bearings.size {
      patch.total_lift(pins, distance, row.bearings[k]) == 0
    }

    start = end
    bearing = row.bearings[start]
    end = end_of_run(row.bearings, start)
    (low, high) = extremes(row, start, end)
    if left.is_allowed(low) and left.is_allowed(high) { continue }
    (most_along, most_around) = largest_pin(left.cuts[ring], bearing)
    room = min(room_around(row.bearings, start, end), most_around)
    pin = Patch {
      distance,
      bearing,
      length: min(length, most_along),
      width: patch.code_within(room, patch.widest),
      fullness: 1,
      height: height_between(left, low, high),
    }

    prove every k in 0..row.bearings.size {
      patch.total_lift(pins + [pin], distance, row.bearings[k])
        == patch.total_lift(pins, distance, row.bearings[k])
          + if start <= k < end { pin.height } else { 0 }
    } by {
      lifts_one_bearing(pin, row.bearings[k])
    }

    pins.push(pin)
  }

  pins
}

// A length code and a number of bearings. A cut's pin stays in its mouth, and one for a point
// that's in front of the bark is a hairline at just its own ring.
fn largest_pin(cuts: Cuts, bearing: Bearing) -> (LengthCode, Int) {
  claim result.1 >= 1

  if cuts.is_bark(bearing) { return (patch.longest, turn) }
  room = cuts.room_at(bearing)
  if room > 0 { (patch.longest, room) } else { (0, 1) }
}

// Returns the index after the last bearing that's the same as the one at `start`.
fn end_of_run(bearings: [Bearing], start: Int) -> Int {
  require 0 <= start < bearings.size

  claim start < result <= bearings.size and bearings.get(result) != bearings[start]
  claim every k in start..result { bearings[k] == bearings[start] }

  var end = start + 1
  while end < bearings.size and bearings[end] == bearings[start] { end += 1 }
  end
}

// The lowest and the highest of some of a row's misses.
fn extremes(row: Row, start: Int, end: Int) -> (Int, Int) {
  require 0 <= start < end <= row.misses.size

  claim every k in start..end { result.0 <= row.misses[k] <= result.1 }
  claim any k in start..end { row.misses[k] == result.0 }
  claim any k in start..end { row.misses[k] == result.1 }

  var low = row.misses[start], high = low
  for k in start + 1..end {
    (low, high) = (min(low, row.misses[k]), max(high, row.misses[k]))
  }

  (low, high)
}

// The distance to the nearest other ring.
fn room_along(distances: [Distance], ring: Int) -> Int {
  var room = units.limit
  if ring > 0 { room = distances[ring] - distances[ring - 1] }
  if ring + 1 < distances.size { room = min(room, distances[ring + 1] - distances[ring]) }
  room
}

// The way round from a run of equal bearings to the nearest other one.
fn room_around(bearings: [Bearing], start: Int, end: Int) -> Int {
  require 0 <= start < end <= bearings.size

  claim if bearings.is_sorted() and bearings[start] == bearings[end - 1] {
    every k in 0..bearings.size {
      start <= k < end or patch.bearing_offset(bearings[start], bearings[k]).abs() >= result
    }
  }

  before = if start > 0 { bearings[start - 1] } else { bearings[bearings.size - 1] - turn }
  after = bearings.get(end) else (bearings[0] + turn)
  min(bearings[start] - before, after - bearings[start])
}

// Returns a height that brings both misses within the tolerance.
fn height_between(left: Misses, low: Int, high: Int) -> Int {
  proved require 0 <= high - low <= 2 * left.tolerance - 2

  claim high - left.tolerance < result < low + left.tolerance

  exact = (low + high).floor_div(2)
  rounded = (exact + left.height_step() / 2).round_down(left.height_step())
  if left.is_allowed(low - rounded) and left.is_allowed(high - rounded) { rounded } else { exact }
}
