// A pin is a patch so small that it moves the surface at just one bearing of one ring. Since pins
// can't disturb each other, they can mend whatever is still out of tolerance in a single pass.
import ./misses { Misses }
import ./patch { Patch }
import ./shape { turn }
import ./units { Distance }

// No ring may have an overhang.
pub fn pin_the_rest(left: Misses) -> List<Patch> {
  var pins = List<Patch>()
  for ring, row in left.rows {
    distance = left.distances[ring]
    length = patch.code_within(room_along(left.distances, ring), patch.longest)
    var end = 0
    while end < row.bearings.size {
      start = end
      bearing = row.bearings[start]
      var low = row.misses[start], high = low
      while end < row.bearings.size and row.bearings[end] == bearing {
        (low, high) = (min(low, row.misses[end]), max(high, row.misses[end]))
        end += 1
      }

      if left.is_allowed(low) and left.is_allowed(high) { continue }
      height = height_between(left, low, high) else panic("the center line avoids overhangs")
      before = if start > 0 {
        row.bearings[start - 1]
      } else {
        row.bearings[row.bearings.size - 1] - turn
      }

      after = row.bearings.get(end) else (row.bearings[0] + turn)
      width = patch.code_within(min(bearing - before, after - bearing), patch.widest)
      pins.push(Patch { distance, bearing, length, width, fullness: 1, height })
    }
  }

  pins
}

// The distance to the nearest other ring.
fn room_along(distances: [Distance], ring: Int) -> Int {
  var room = units.limit
  if ring > 0 { room = distances[ring] - distances[ring - 1] }
  if ring + 1 < distances.size { room = min(room, distances[ring + 1] - distances[ring]) }
  room
}

// Returns a height that brings both misses within the tolerance.
fn height_between(left: Misses, low: Int, high: Int) -> Int? {
  exact = (low + high).floor_div(2)
  rounded = (exact + left.height_step() / 2).round_down(left.height_step())
  [rounded, exact].first_where(
    height => left.is_allowed(low - height) and left.is_allowed(high - height)
  )
}
