// A ring's outline, which joins its points in order around its middle. Each point is given as its
// spoke, the way to it from the middle.
part proofs/outline

import ./arrow { Arrow }
import ./units { Diameter }

// Whether the outline goes straight from one point to the other, counterclockwise.
pub spec fn is_side(spokes: [Arrow], from: Arrow, to: Arrow) -> Bool {
  from.cross(to) > 0
    and is_corner(spokes, from)
    and is_corner(spokes, to)
    and every other in spokes { not (from.cross(other) > 0 and other.cross(to) > 0) }
}

// Of the points in one direction, the nearest is on the outline.
spec fn is_corner(spokes: [Arrow], spoke: Arrow) -> Bool {
  spokes.has(spoke) and every other in spokes {
    if spoke.is_in_line_with(other) { spoke.length_squared() <= other.length_squared() }
  }
}

// Whether the line from a point through the middle leaves the outline by this side.
pub spec fn is_far_side(spokes: [Arrow], near: Arrow, from: Arrow, to: Arrow) -> Bool {
  is_side(spokes, from, to)
    and near.cross(from) >= 0
    and near.cross(to) <= 0
    and near.cross(from) != near.cross(to)
}

// Whether it's at least this far along that line, from the point to the side.
pub spec fn is_as_far(near: Arrow, from: Arrow, to: Arrow, length: Int) -> Bool {
  part = near.cross(from) - near.cross(to)
  whole = part + from.cross(to)
  length * length * part * part <= near.length_squared() * whole * whole
}

// Whether it's at least this far from a point, through the middle, to the far side.
pub spec fn has_way_of(spokes: [Arrow], near: Arrow, length: Int) -> Bool {
  any from in spokes {
    any to in spokes {
      is_far_side(spokes, near, from, to) and is_as_far(near, from, to, length)
    }
  }
}

// Whether it's less than this far from one of the points.
pub spec fn has_way_under(spokes: [Arrow], length: Int) -> Bool {
  any near in spokes {
    any from in spokes {
      any to in spokes {
        is_far_side(spokes, near, from, to) and not is_as_far(near, from, to, length)
      }
    }
  }
}

// Whether the middle is one of the points, or has none on one side of it.
pub spec fn misses_middle(spokes: [Arrow]) -> Bool {
  any spoke in spokes {
    every other in spokes { spoke.cross(other) <= 0 }
  }
}

// Returns the shortest way from a point, through the middle, to the outline on the far side, or
// `at_most` if that's less.
pub fn shortest_way_through(spokes: [Arrow], at_most: Diameter) -> Diameter {
  require spokes.size > 0

  claim result <= at_most
  claim result == 0 or every near in spokes { has_way_of(spokes, near, result) }
  claim result == at_most or has_way_under(spokes, result + 1) or misses_middle(spokes)

  if spokes.has(Arrow { x: 0, y: 0 }) { return 0 }
  corners = corners_of(spokes)
  var shortest = at_most, far = 0
  for i, near in corners {
    invariant i == corners.size or far == i or is_behind(corners, i, far)
    invariant every k in 0..i { has_way_of(spokes, corners[k], shortest) }

    if far == i { far = next(far, corners.size) }
    while near.cross(corners[far]) > 0 {
      invariant 0 <= far < corners.size and is_behind(corners, i, far)

      far = next(far, corners.size)
    }

    (from, to) = (corners[previous(far, corners.size)], corners[far])
    proof neighbors_make_a_side(spokes, corners, previous(far, corners.size))

    // The far side is `beyond / toward` times as far from the middle as the point is.
    beyond = from.cross(to)
    toward = near.cross(from) - near.cross(to)
    if beyond <= 0 { return 0 }  // The ring is so thin that its middle isn't inside it.
    spec longer = shortest
    shortest = scaled_length(near, toward + beyond, toward, shortest)
    prove is_far_side(spokes, near, from, to) and is_as_far(near, from, to, shortest)
    prove if shortest < longer { has_way_under(spokes, shortest + 1) } by {
      is_a_way_under(spokes, near, from, to, shortest + 1)
    }

    prove every k in 0..i { has_way_of(spokes, corners[k], shortest) } by {
      has_shorter_way(spokes, corners[k], longer, shortest)
    }

    prove i + 1 == corners.size or is_behind(corners, i + 1, far) by {
      stays_behind(spokes, corners, i, far)
    }
  }

  prove every near in spokes { has_way_of(spokes, near, shortest) } by {
    hidden_points_are_farther(spokes, corners, near, shortest)
  }

  shortest
}

// Returns the length times `whole / part`, rounded down, or `at_most` if that's less.
fn scaled_length(way: Arrow, whole: Int, part: Int, at_most: Diameter) -> Diameter {
  require 0 < part <= whole

  spec scaled = way.length_squared() * whole * whole
  claim result <= at_most and result * result * part * part <= scaled
  claim result == at_most or scaled < (result + 1) * (result + 1) * part * part

  // This spares most calls the divisions. It's no answer, since scaling magnifies its rounding.
  root = way.length_squared().isqrt()
  if i128(root) * whole >= i128(at_most) * part {
    proof rough_length_is_short(way.length_squared(), root, whole, part, at_most)
    return at_most
  }

  // The square is scaled in two steps, since an i128 has no room to do it in one.
  once = i128(way.length_squared()) * whole
  twice = (once / part * whole + once % part * whole / part) / part
  length = Int(twice).isqrt()
  proof two_steps_lose_nothing(once, whole, part, twice)
  min(length, at_most)
}

// Returns the outline's points counterclockwise.
fn corners_of(spokes: [Arrow]) -> List<Arrow> {
  require spokes.size > 0
  proved require every spoke in spokes { spoke.lead() != 0 }

  claim are_corners(spokes, result)

  var sorted = copy spokes
  prove is_strict_weak_order(sorted, (a, b) => sorts_before(a, b))
  sorted.sort_with((a, b) => sorts_before(a, b))
  var corners: List<Arrow> = [sorted[0]]
  for i in 1..sorted.size {
    invariant corners.size > 0 and is_counterclockwise(corners)
    invariant every corner in corners { sorted[..i].has(corner) }
    invariant every k in 0..i {
      any corner in corners { hides(corner, sorted[k]) }
    }

    last = corners[corners.size - 1]
    prove not sorts_before(sorted[i], last)
    prove every corner in corners {
      last.is_in_line_with(sorted[i]) or precedes(corner, sorted[i])
    } by {
      order_is_kept(corner, last, sorted[i])
    }

    if not last.is_in_line_with(sorted[i]) { corners.push(sorted[i]) }
  }

  corners
}

fn sorts_before(a: Arrow, b: Arrow) -> Bool {
  if a.is_in_line_with(b) { a.length_squared() < b.length_squared() } else { precedes(a, b) }
}

// Goes counterclockwise, from just past straight down.
fn precedes(a: Arrow, b: Arrow) -> Bool {
  if (a.lead() < 0) == (b.lead() < 0) { a.cross(b) > 0 } else { b.lead() < 0 }
}

fn next(index: Size, size: Size) -> Int {
  if index + 1 == size { 0 } else { index + 1 }
}

fn previous(index: Size, size: Size) -> Int {
  if index == 0 { size - 1 } else { index - 1 }
}
