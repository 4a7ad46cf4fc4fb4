// Measures one scanned ring, in exact arithmetic and with no reference to the packed log.
import ./scan { Ring }
import ./units { Diameter, Point }

// Diameters are rounded down to this many micrometers.
pub const resolution = 100

pub data Measurement { middle: Point, diameter: Diameter }

// The way from one point to another.
data Arrow { x: Span, y: Span }
type Span = Int where -2 * units.limit <= it <= 2 * units.limit

// The minimum diameter is the smaller of what calipers give, which bridge a hollow, and the
// shortest way through the middle, which doesn't.
pub fn measure(ring: Ring) -> Measurement {
  hull = convex_hull(ring.points)
  if hull.size < 3 { return Measurement { middle: ring.points[0], diameter: 0 } }

  middle = centroid(hull)
  diameter = shortest_way_through(ring.points, middle, caliper_width(hull))
  Measurement { middle, diameter: diameter.round_down(resolution) }
}

fn arrow(from: Point, to: Point) -> Arrow { Arrow { x: to.x - from.x, y: to.y - from.y } }

// This is positive if `other` points to the left of self.
fn Arrow.cross(self, other: Arrow) -> Int { @x * other.y - @y * other.x }

fn Arrow.length_squared(self) -> Int { @x * @x + @y * @y }

// Returns the corners of the shape that a tape around the points would make, counterclockwise.
fn convex_hull(points: [Point]) -> List<Point> {
  var sorted = copy points
  sorted.sort_by_int(point => point.x * 4 * units.limit + point.y)
  var hull = List<Point>()
  for point in sorted { extend_chain(edit hull, 0, point) }
  rightmost = hull.size - 1
  for point in reverse sorted[..sorted.size - 1] { extend_chain(edit hull, rightmost, point) }
  hull.truncate(hull.size - 1)  // The chain has come back to its first point.
  hull
}

// Adds a point to the chain that starts at `first`, dropping corners that no longer turn left.
inline fn extend_chain(edit hull: List<Point>, first: Int, point: Point) {
  while hull.size >= first + 2 {
    before = hull[hull.size - 2]
    if arrow(before, hull[hull.size - 1]).cross(arrow(before, point)) > 0 { break }
    hull.truncate(hull.size - 1)
  }

  hull.push(point)
}

fn centroid(hull: [Point]) -> Point {
  var area: i128 = 0, x: i128 = 0, y: i128 = 0
  for i in 2..hull.size {
    (a, b, c) = (hull[0], hull[i - 1], hull[i])
    triangle = i128(arrow(a, b).cross(arrow(a, c)))
    area += triangle
    x += triangle * (a.x + b.x + c.x)
    y += triangle * (a.y + b.y + c.y)
  }

  Point { x: Int(x / (3 * area)), y: Int(y / (3 * area)) }
}

// At the narrowest opening, one jaw lies along a side of the hull. As that jaw goes round, so does
// the corner that the other one touches.
fn caliper_width(hull: [Point]) -> Diameter {
  var width: Diameter = 2 * units.limit, far = 1
  for i, corner in hull {
    side = arrow(corner, hull[next(i, hull.size)])
    while side.cross(arrow(hull[far], hull[next(far, hull.size)])) > 0 {
      far = next(far, hull.size)
    }

    area = i128(side.cross(arrow(corner, hull[far])))
    if area * area < i128(width * width) * side.length_squared() {
      width = Int(area * area / side.length_squared()).isqrt()
    }
  }

  width
}

// Returns the shortest way from a point, through the middle, to the outline on the far side, or
// `at_most` if that's less.
fn shortest_way_through(points: [Point], middle: Point, at_most: Diameter) -> Diameter {
  if points.has(middle) { return 0 }
  outline = outline_around(points, middle)
  var shortest = at_most, far = 0
  for i, near in outline {
    if far == i { far = next(far, outline.size) }
    while near.cross(outline[far]) > 0 { far = next(far, outline.size) }
    (before, after) = (outline[if far == 0 { outline.size - 1 } else { far - 1 }], outline[far])

    // The far side is `beyond / toward` times as far from the middle as the point is.
    beyond = before.cross(after)
    toward = near.cross(before) - near.cross(after)
    if beyond <= 0 { return 0 }  // The ring is so thin that its middle isn't inside it.
    shortest = near.scaled_length(toward + beyond, toward, shortest)
  }

  shortest
}

// Returns the length times `whole / part`, rounded down, or `at_most` if that's less.
inline fn Arrow.scaled_length(self, whole: Int, part: Int, at_most: Diameter) -> Diameter {
  // This spares most calls the divisions. It's no answer, since scaling magnifies its rounding.
  if i128(@length_squared().isqrt()) * whole >= i128(at_most) * part { return at_most }

  // The square is scaled in two steps, since an i128 has no room to do it in one.
  once = i128(@length_squared()) * whole
  twice = (once / part * whole + once % part * whole / part) / part
  min(Int(twice).isqrt(), at_most)
}

// Returns the points counterclockwise. Of those in one direction, only the nearest is kept.
fn outline_around(points: [Point], middle: Point) -> List<Arrow> {
  var outline = points.map(point => arrow(middle, point))
  outline.sort_with((a, b) => {
    if a.is_downward() != b.is_downward() { return b.is_downward() }
    turn = a.cross(b)
    turn > 0 or (turn == 0 and a.length_squared() < b.length_squared())
  })

  var kept = 1
  for i in 1..outline.size {
    (last, candidate) = (outline[kept - 1], outline[i])
    if last.cross(candidate) == 0 and last.is_downward() == candidate.is_downward() { continue }
    outline[kept] = candidate
    kept += 1
  }

  outline.truncate(kept)
  outline
}

fn Arrow.is_downward(self) -> Bool { @y < 0 or (@y == 0 and @x < 0) }

fn next(index: Int, size: Int) -> Int {
  if index + 1 == size { 0 } else { index + 1 }
}
