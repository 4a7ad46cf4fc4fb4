// Tells a ring that's hewn flat, or a flat oval. Its heart is its middle.
import ./arrow { Arrow }
import ./hull { Hull }
import ./scan { Ring }
import ./shape { turn }
import ./units { Point }

// How many times as deep as it's wide a flat ring is. Anything thinner is a sliver, which would
// only take more bytes from its middle.
const least_flatness = 1.5
const most_flatness = 30.0

// The scanner's noise can leave a point this far inside the hull.
const smooth_dent = 1500.0

// Dents are looked for at the outermost point of each of this many sectors, so as to pass over a
// kerf.
const sectors = 32

pub fn is_flat(ring: Ring, middle: Point) -> Bool {
  reach = ring.points.map(point => shape.radius_of(point, middle)).max() else return false
  width = F64(Hull.around(ring.points).width)
  if not (least_flatness * width <= F64(2 * reach) <= most_flatness * width) { return false }

  // Round wood that's scanned from one side has a flat hull too, with one long gap in its points.
  points = ring.points.sorted_by(point => shape.bearing_of(point, middle))
  steps = List.filled_by(points.size, i => Arrow(points[i], points[(i + 1) % points.size]).length())
  steps.count(step => step >= reach) != 1
}

// How far the ring is dented, beyond the scanner's noise. The waves miss flat wood by too much to
// show a knot, but one holds the hull off the wood beside it.
pub fn dent(ring: Ring, middle: Point) -> F64 { max(deepest_dent(ring, middle) - smooth_dent, 0.0) }

fn deepest_dent(ring: Ring, middle: Point) -> F64 {
  corners = Hull.around(ring.points).corners
  if corners.size < 3 { return 0.0 }
  var deepest = 0.0
  for _, points in ring.points.group_by(point => shape.bearing_of(point, middle) * sectors / turn) {
    outermost = points.max_by(point => shape.radius_of(point, middle)) else continue
    var depth = F64.infinity()
    for i, corner in corners {
      side = Arrow(corner, corners[(i + 1) % corners.size])
      inside = F64(side.cross(Arrow(corner, outermost))) / F64(side.length_squared()).sqrt()
      depth = min(depth, inside)
    }

    deepest = max(deepest, depth)
  }

  deepest
}
