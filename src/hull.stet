// The shape that a tape around a ring's points would make.
part proofs/hull

import ./arrow { Arrow }
import ./units { Diameter, Point }

// `width` is the narrowest opening of calipers, rounded down. A hull with no area has no centroid.
pub data Hull { width: Diameter, centroid: Point?, corners: List<Point> }

// The direction that the jaws of calipers lie along. Its numbers have no limit, so it can come as
// near as you like to any angle.
pub spec data Jaws { x: Int, y: Int }

// How far the jaws have to open to go from one point to the other, times the direction's length.
pub spec fn Jaws.opening(self, from: Point, to: Point) -> Int {
  @x * (to.y - from.y) - @y * (to.x - from.x)
}

// Whether these jaws have to open at least this far to get round the points.
pub spec fn Jaws.open_to(self, points: [Point], width: Int) -> Bool {
  any a in points {
    any b in points {
      @opening(a, b) * @opening(a, b) >= width * width * (@x * @x + @y * @y)
    }
  }
}

// Whether these jaws get round the points before they've opened this far.
pub spec fn Jaws.fit_within(self, points: [Point], width: Int) -> Bool {
  every a in points {
    every b in points {
      @opening(a, b) * @opening(a, b) < width * width * (@x * @x + @y * @y)
    }
  }
}

pub fn Hull.around(points: [Point]) -> Hull {
  require points.size > 0

  // However the calipers are turned, they never close on less than the width.
  claim every jaws: Jaws { jaws.open_to(points, result.width) }

  // And turned the right way, they do close to it.
  claim any jaws: Jaws { jaws.fit_within(points, result.width + 1) }

  var sorted = copy points
  sorted.sort_by_int(point => rank(point))

  // The top of the hull is kept half a turn round, as the underside of the opposite points.
  opposites = List.filled_by(sorted.size, i => opposite(sorted[sorted.size - 1 - i]))
  (lower, upper) = (underside(sorted), underside(opposites))
  proof halves_are_beneath(points, sorted, opposites, lower, upper)
  corners = lower[1..] + upper[1..].map(corner => opposite(corner))
  Hull {
    width: caliper_width(lower, upper, proof_only(points)),
    centroid: centroid(corners),
    corners,
  }
}

// Orders points from left to right, and then upward.
fn rank(point: Point) -> Int { point.x * 4 * units.limit + point.y }

fn opposite(point: Point) -> Point { Point { x: -point.x, y: -point.y } }

// Returns the corners along the bottom of the sorted points, from the first to the last.
fn underside(sorted: [Point]) -> List<Point> {
  require sorted.size > 0

  claim if is_ranked(sorted) { is_chain(result, sorted) and is_under(result, sorted) }

  var chain: List<Point> = [sorted[0]]
  for at in 1..sorted.size {
    invariant if is_ranked(sorted) {
      is_chain(chain, sorted[..at]) and is_under(chain, sorted[..at])
    }

    point = sorted[at]
    if point == sorted[at - 1] { continue }
    while chain.size >= 2 and turn(chain[chain.size - 2], chain[chain.size - 1], point) <= 0 {
      invariant chain.size > 0 and chain[0] == sorted[0]
      invariant if is_ranked(sorted) { is_under(chain, sorted[..at]) }

      prove if is_ranked(sorted) { clears(chain[chain.size - 2], point, sorted[..at]) } by {
        corner_drops(chain[chain.size - 2], chain[chain.size - 1], point, sorted[..at])
      }

      chain.truncate(chain.size - 1)
    }

    prove if is_ranked(sorted) { is_under(chain + [point], sorted[..at] + [point]) } by {
      corner_joins(chain, point, sorted[..at])
    }

    chain.push(point)
  }

  chain
}

// Twice the area of a triangle, which is positive if its corners go counterclockwise.
fn turn(a: Point, b: Point, c: Point) -> Int { Arrow(a, b).cross(Arrow(a, c)) }

fn centroid(corners: [Point]) -> Point? {
  var area: i128 = 0, x: i128 = 0, y: i128 = 0
  for i in 2..corners.size {
    (a, b, c) = (corners[0], corners[i - 1], corners[i])
    triangle = i128(turn(a, b, c))
    area += triangle
    x += triangle * (a.x + b.x + c.x)
    y += triangle * (a.y + b.y + c.y)
  }

  if area == 0 { none } else { Point { x: Int(x / (3 * area)), y: Int(y / (3 * area)) } }
}

// At the narrowest opening, one jaw lies along a side of the hull. The jaws start upright and make
// half a turn, each time as far as the next side that either of them meets.
fn caliper_width(lower: [Point], upper: [Point], points: ProofOnly<List<Point>>) -> Diameter {
  spec opposites = points.map(point => opposite(point))
  proved require is_beneath(lower, points) and is_beneath(upper, opposites)
  proved require lower[0] == opposite(upper[upper.size - 1])
  proved require upper[0] == opposite(lower[lower.size - 1])

  claim any jaws: Jaws { jaws.fit_within(points, result + 1) }
  claim every jaws: Jaws { jaws.open_to(points, result) }

  var i = 0, k = 0
  var width: Diameter = -upper[0].x - lower[0].x
  spec (first, last) = (lower[0], opposite(upper[0]))
  prove every jaws: Jaws {
    if jaws.along(first, last) == 0 { jaws.open_to(points, width) }
  } by {
    square_on(jaws, points, first, last, width)
  }

  spec var best = Jaws { x: 0, y: 1 }  // The jaws that gave `width`.
  while i + 1 < lower.size or k + 1 < upper.size {
    invariant best.fit_within(points, width + 1)
    invariant has_passed(lower, i, upper, k) and has_passed(upper, k, lower, i)

    // The way across the hull ends up reversed, so it passes square to any jaws at some step. From
    // then on, those jaws are known to open as far as `width`.
    invariant every jaws: Jaws {
      jaws.open_to(points, width)
        or is_same_sign(jaws.along(first, last), jaws.along(lower[i], opposite(upper[k])))
    }

    spec (a, b, wider) = (lower[i], opposite(upper[k]), width)
    is_lower =
      k + 1 == upper.size or (i + 1 < lower.size and side(lower, i).cross(side(upper, k)) >= 0)
    jaw = if is_lower { side(lower, i) } else { side(upper, k) }
    width = narrower(width, jaw, Arrow(lower[i], opposite(upper[k])))
    prove supports(jaw, lower[i], points) and supports(jaw, upper[k], opposites) by {
      if is_lower {
        jaw_rests(lower, i, points, upper, k, opposites)
      } else {
        jaw_rests(upper, k, opposites, lower, i, points)
      }
    }

    prove if is_lower {
      has_passed(lower, i + 1, upper, k) and has_passed(upper, k, lower, i + 1)
    } else {
      has_passed(lower, i, upper, k + 1) and has_passed(upper, k + 1, lower, i)
    } by {
      // The two halves are alike.
      if is_lower {
        jaw_turns(lower, i, points, upper, k)
      } else {
        jaw_turns(upper, k, opposites, lower, i)
      }
    }

    spec best = if width < wider { Jaws { x: jaw.x, y: jaw.y } } else { best }
    prove if width < wider { best.fit_within(points, width + 1) } by {
      resting_jaws_fit(jaw, points, lower[i], upper[k], width + 1)
    }

    if is_lower { i += 1 } else { k += 1 }
    prove every jaws: Jaws {
      jaws.open_to(points, width)
        or is_same_sign(jaws.along(first, last), jaws.along(lower[i], opposite(upper[k])))
    } by {
      one_step(jaws, points, (a, b), (lower[i], opposite(upper[k])), jaw, width)
      opens_to_less(jaws, points, wider, width)
    }
  }

  width
}

fn side(chain: [Point], index: Int) -> Arrow { Arrow(chain[index], chain[index + 1]) }

// Returns the opening of jaws that lie along `jaw` and touch the ends of `across`, rounded down, or
// `width` if that's less.
fn narrower(width: Diameter, jaw: Arrow, across: Arrow) -> Diameter {
  proved require jaw.length_squared() > 0

  claim result <= width
  claim result * result * jaw.length_squared() <= jaw.cross(across) * jaw.cross(across)
  claim result == width
    or jaw.cross(across) * jaw.cross(across) < (result + 1) * (result + 1) * jaw.length_squared()

  area = i128(jaw.cross(across))
  if area * area >= i128(width * width) * jaw.length_squared() { return width }
  Int(area * area / jaw.length_squared()).isqrt()
}
