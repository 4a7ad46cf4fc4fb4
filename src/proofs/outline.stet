part of outline

spec fn is_counterclockwise(corners: [Arrow]) -> Bool {
  every i in 0..corners.size {
    every k in 0..i { precedes(corners[k], corners[i]) }
  }
}

spec fn hides(near: Arrow, far: Arrow) -> Bool {
  near.is_in_line_with(far) and near.length_squared() <= far.length_squared()
}

spec fn are_corners(spokes: [Arrow], corners: [Arrow]) -> Bool {
  corners.size > 0
    and is_counterclockwise(corners)
    and (every spoke in spokes { spoke.lead() != 0 })
    and (every corner in corners { spokes.has(corner) })
    and every spoke in spokes {
      any corner in corners { hides(corner, spoke) }
    }
}

// The corner before `far` is corner `i`, or less than half a turn on from it.
spec fn is_behind(corners: [Arrow], i: Int, far: Int) -> Bool {
  before = if far == 0 { corners.size - 1 } else { far - 1 }
  0 <= i < corners.size
    and 0 <= far < corners.size
    and (before == i or corners[i].cross(corners[before]) > 0)
}

spec fn is_same_sign(a: Int, b: Int) -> Bool { (a > 0 and b > 0) or (a < 0 and b < 0) }

// The cross product of each two, times the lead of the third, adds up to 0. So if one of those is
// positive, another is negative.
proof fn turns_balance(a: Arrow, b: Arrow, c: Arrow) {
  claim (is_same_sign(a.cross(b), c.lead())
      or is_same_sign(b.cross(c), a.lead())
      or is_same_sign(c.cross(a), b.lead()))
    == (is_same_sign(a.cross(b), -c.lead())
      or is_same_sign(b.cross(c), -a.lead())
      or is_same_sign(c.cross(a), -b.lead()))
}

proof fn order_is_kept(a: Arrow, b: Arrow, c: Arrow) {
  require a.lead() != 0 and b.lead() != 0 and c.lead() != 0

  claim if not precedes(b, a) and not precedes(c, b) {
    not precedes(c, a) and precedes(a, c) == (precedes(a, b) or precedes(b, c))
  }
}

// Of the points that are less than half a turn on from `from`, none is nearer round than `to`.
spec fn comes_first(from: Arrow, to: Arrow, other: Arrow) -> Bool {
  if from.cross(other) > 0 {
    from.cross(to) > 0 and (other.cross(to) < 0 or other.is_in_line_with(to))
  } else {
    true
  }
}

proof fn none_is_between(from: Arrow, to: Arrow, other: Arrow) {
  require from.lead() != 0 and to.lead() != 0 and other.lead() != 0
  require if precedes(from, to) {
    not (precedes(from, other) and precedes(other, to))
  } else {
    not (precedes(from, other) or precedes(other, to))
  }

  claim comes_first(from, to, other)
}

proof fn next_comes_first(spokes: [Arrow], corners: [Arrow], i: Int, other: Arrow) {
  require are_corners(spokes, corners) and 0 <= i < corners.size and spokes.has(other)

  spec (from, to) = (corners[i], corners[if i + 1 == corners.size { 0 } else { i + 1 }])
  claim comes_first(from, to, other)

  if corners.find_where(corner => hides(corner, other)) is some(k) {
    order_is_kept(other, corners[k], from)
    order_is_kept(to, corners[k], other)
    none_is_between(from, to, other)
  }
}

proof fn corner_is_nearest(spokes: [Arrow], corners: [Arrow], i: Int) {
  require are_corners(spokes, corners) and 0 <= i < corners.size

  claim is_corner(spokes, corners[i])
}

proof fn neighbors_make_a_side(spokes: [Arrow], corners: [Arrow], i: Int) {
  require are_corners(spokes, corners) and 0 <= i < corners.size

  spec after = if i + 1 == corners.size { 0 } else { i + 1 }
  claim if corners[i].cross(corners[after]) > 0 {
    is_side(spokes, corners[i], corners[after])
  } else {
    misses_middle(spokes)
  }

  corner_is_nearest(spokes, corners, i)
  prove every other in spokes { comes_first(corners[i], corners[after], other) } by {
    next_comes_first(spokes, corners, i, other)
  }
}

proof fn stays_behind(spokes: [Arrow], corners: [Arrow], i: Int, far: Int) {
  require are_corners(spokes, corners) and 0 <= i < corners.size and 0 <= far < corners.size

  spec before = if far == 0 { corners.size - 1 } else { far - 1 }

  require corners[i].cross(corners[before]) > 0

  claim i + 1 == corners.size or is_behind(corners, i + 1, far)
}

pub proof fn has_shorter_way(spokes: [Arrow], near: Arrow, longer: Int, length: Int) {
  require 0 <= length <= longer and has_way_of(spokes, near, longer)

  claim has_way_of(spokes, near, length)

  prove every from in spokes {
    every to in spokes {
      if is_as_far(near, from, to, longer) { is_as_far(near, from, to, length) }
    }
  } by {
    squares_grow(length, longer, near.cross(from) - near.cross(to))
  }
}

proof fn is_a_way_under(spokes: [Arrow], near: Arrow, from: Arrow, to: Arrow, length: Int) {
  require spokes.has(near)
    and is_far_side(spokes, near, from, to)
    and not is_as_far(near, from, to, length)

  claim has_way_under(spokes, length)
}

pub proof fn is_under_more(spokes: [Arrow], length: Int, longer: Int) {
  require 0 <= length <= longer

  claim if has_way_under(spokes, length) { has_way_under(spokes, longer) }

  prove every near in spokes {
    every from in spokes {
      every to in spokes {
        if is_as_far(near, from, to, longer) { is_as_far(near, from, to, length) }
      }
    }
  } by {
    squares_grow(length, longer, near.cross(from) - near.cross(to))
  }
}

proof fn squares_grow(less: Int, more: Int, times: Int) {
  require 0 <= less <= more

  claim less * less * times * times <= more * more * times * times
}

proof fn hidden_points_are_farther(spokes: [Arrow], corners: [Arrow], spoke: Arrow, length: Int) {
  require are_corners(spokes, corners) and spokes.has(spoke)
  require every corner in corners { has_way_of(spokes, corner, length) }

  claim has_way_of(spokes, spoke, length)

  if corners.first_where(corner => hides(corner, spoke)) is some(near) {
    prove every from in spokes {
      every to in spokes {
        if is_far_side(spokes, near, from, to) and is_as_far(near, from, to, length) {
          is_far_side(spokes, spoke, from, to) and is_as_far(spoke, from, to, length)
        }
      }
    } by {
      hidden_point_is_farther(near, spoke, from, to, length)
    }
  }
}

proof fn hidden_point_is_farther(near: Arrow, far: Arrow, from: Arrow, to: Arrow, length: Int) {
  require hides(near, far) and near.lead() != 0 and far.lead() != 0
  require near.cross(from) >= 0 and near.cross(to) <= 0 and near.cross(from) != near.cross(to)
  require from.cross(to) > 0 and is_as_far(near, from, to, length)

  claim far.cross(from) >= 0 and far.cross(to) <= 0 and far.cross(from) != far.cross(to)
  claim is_as_far(far, from, to, length)

  turns_balance(near, far, from)
  turns_balance(near, far, to)
  (part, more) = (near.cross(from) - near.cross(to), far.cross(from) - far.cross(to))
  in_proportion(near.x, near.y, far.x, far.y, from.x - to.x, from.y - to.y)
  farther_scales_up(near.length_squared(), far.length_squared(), part, more, from.cross(to), length)
}

proof fn in_proportion(x: Int, y: Int, u: Int, v: Int, p: Int, q: Int) {
  require x * v == y * u

  claim (u * u + v * v) * (x * q - y * p) * (x * q - y * p)
    == (x * x + y * y) * (u * q - v * p) * (u * q - v * p)
}

proof fn farther_scales_up(near: Int, far: Int, part: Int, more: Int, beyond: Int, length: Int) {
  require 0 < near <= far and part > 0 and more > 0 and beyond > 0
  require far * part * part == near * more * more
  require length * length * part * part <= near * (part + beyond) * (part + beyond)

  claim length * length * more * more <= far * (more + beyond) * (more + beyond)

  prove part <= more

  mul_monotonic(length * length * part * part, near * (part + beyond) * (part + beyond), far)
  prove near * (length * length * more * more) <= near * (far * (part + beyond) * (part + beyond))
}

proof fn rough_length_is_short(square: Int, root: Int, whole: Int, part: Int, length: Int) {
  require root >= 0 and root * root <= square and part > 0 and length >= 0
  require length * part <= root * whole

  claim length * length * part * part <= square * whole * whole
}

proof fn two_steps_lose_nothing(once: Int, whole: Int, part: Int, twice: Int) {
  require once >= 0 and whole > 0 and part > 0

  spec half = once / part * whole + once % part * whole / part

  require twice == half / part

  claim twice * part * part <= once * whole < (twice + 1) * part * part

  prove half * part <= once * whole < (half + 1) * part
}
