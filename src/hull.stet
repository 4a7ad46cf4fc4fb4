// The shape that a tape around a ring's points would make.
import ./arrow { Arrow }
import ./units { Diameter, Point }

// `width` is the narrowest opening of calipers, rounded down. A hull with no area has no centroid.
pub data Hull { width: Diameter, centroid: Point? }

pub fn Hull.around(points: [Point]) -> Hull {
  require points.size > 0

  var sorted = copy points
  sorted.sort_by_int(point => rank(point))

  // The top of the hull is kept half a turn round, as the underside of the opposite points.
  opposites = List.filled_by(sorted.size, i => opposite(sorted[sorted.size - 1 - i]))
  (lower, upper) = (underside(sorted), underside(opposites))
  corners = lower[1..] + upper[1..].map(corner => opposite(corner))
  Hull { width: caliper_width(lower, upper), centroid: centroid(corners) }
}

// Orders points from left to right, and then upward.
fn rank(point: Point) -> Int { point.x * 4 * units.limit + point.y }

fn opposite(point: Point) -> Point { Point { x: -point.x, y: -point.y } }

// Returns the corners along the bottom of the sorted points, from the first to the last.
fn underside(sorted: [Point]) -> List<Point> {
  require sorted.size > 0

  var chain: List<Point> = [sorted[0]]
  for at in 1..sorted.size {
    point = sorted[at]
    if point == sorted[at - 1] { continue }
    while chain.size >= 2 and turn(chain[chain.size - 2], chain[chain.size - 1], point) <= 0 {
      chain.truncate(chain.size - 1)
    }

    chain.push(point)
  }

  chain
}

// Twice the area of a triangle, which is positive if its corners go counterclockwise.
fn turn(a: Point, b: Point, c: Point) -> Int { Arrow(a, b).cross(Arrow(a, c)) }

fn centroid(corners: [Point]) -> Point? {
  var area: i128 = 0, x: i128 = 0, y: i128 = 0
  for i in 2..corners.size {
    (a, b, c) = (corners[0], corners[i - 1], corners[i])
    triangle = i128(turn(a, b, c))
    area += triangle
    x += triangle * (a.x + b.x + c.x)
    y += triangle * (a.y + b.y + c.y)
  }

  if area == 0 { none } else { Point { x: Int(x / (3 * area)), y: Int(y / (3 * area)) } }
}

// At the narrowest opening, one jaw lies along a side of the hull. The jaws start upright and make
// half a turn, each time as far as the next side that either of them meets.
fn caliper_width(lower: [Point], upper: [Point]) -> Diameter {
  var i = 0, k = 0
  var width: Diameter = -upper[0].x - lower[0].x
  while i + 1 < lower.size or k + 1 < upper.size {
    is_lower =
      k + 1 == upper.size or (i + 1 < lower.size and side(lower, i).cross(side(upper, k)) >= 0)
    jaw = if is_lower { side(lower, i) } else { side(upper, k) }
    width = narrower(width, jaw, Arrow(lower[i], opposite(upper[k])))
    if is_lower { i += 1 } else { k += 1 }
  }

  width
}

fn side(chain: [Point], index: Int) -> Arrow { Arrow(chain[index], chain[index + 1]) }

// Returns the opening of jaws that lie along `jaw` and touch the ends of `across`, rounded down, or
// `width` if that's less.
inline fn narrower(width: Diameter, jaw: Arrow, across: Arrow) -> Diameter {
  area = i128(jaw.cross(across))
  if area * area >= i128(width * width) * jaw.length_squared() { return width }
  Int(area * area / jaw.length_squared()).isqrt()
}
