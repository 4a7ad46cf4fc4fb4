// Measures one scanned ring, in exact arithmetic and with no reference to the packed log.
import ./arrow { Arrow }
import ./hull { Hull }
import ./scan { Ring }
import ./units { Diameter, Point }

// Diameters are rounded down to this many micrometers.
pub const resolution = 100

pub data Measurement { middle: Point, diameter: Diameter }

// The minimum diameter is the smaller of what calipers give, which bridge a hollow, and the
// shortest way through the middle, which doesn't.
pub fn measure(ring: Ring) -> Measurement {
  Hull { width, centroid } = Hull.around(ring.points)
  middle = centroid else ring.points[0]
  diameter = shortest_way_through(ring.points, middle, width)
  Measurement { middle, diameter: diameter.round_down(resolution) }
}

// Returns the shortest way from a point, through the middle, to the outline on the far side, or
// `at_most` if that's less.
fn shortest_way_through(points: [Point], middle: Point, at_most: Diameter) -> Diameter {
  if points.has(middle) { return 0 }
  outline = outline_around(points, middle)
  var shortest = at_most, far = 0
  for i, near in outline {
    if far == i { far = next(far, outline.size) }
    while near.cross(outline[far]) > 0 { far = next(far, outline.size) }
    (before, after) = (outline[if far == 0 { outline.size - 1 } else { far - 1 }], outline[far])

    // The far side is `beyond / toward` times as far from the middle as the point is.
    beyond = before.cross(after)
    toward = near.cross(before) - near.cross(after)
    if beyond <= 0 { return 0 }  // The ring is so thin that its middle isn't inside it.
    shortest = scaled_length(near, toward + beyond, toward, shortest)
  }

  shortest
}

// Returns the length times `whole / part`, rounded down, or `at_most` if that's less.
inline fn scaled_length(way: Arrow, whole: Int, part: Int, at_most: Diameter) -> Diameter {
  // This spares most calls the divisions. It's no answer, since scaling magnifies its rounding.
  if i128(way.length_squared().isqrt()) * whole >= i128(at_most) * part { return at_most }

  // The square is scaled in two steps, since an i128 has no room to do it in one.
  once = i128(way.length_squared()) * whole
  twice = (once / part * whole + once % part * whole / part) / part
  min(Int(twice).isqrt(), at_most)
}

// Returns the points counterclockwise. Of those in one direction, only the nearest is kept.
fn outline_around(points: [Point], middle: Point) -> List<Arrow> {
  var outline = points.map(point => Arrow(middle, point))
  outline.sort_with((a, b) => {
    if is_downward(a) != is_downward(b) { return is_downward(b) }
    turn = a.cross(b)
    turn > 0 or (turn == 0 and a.length_squared() < b.length_squared())
  })

  var kept = 1
  for i in 1..outline.size {
    (last, candidate) = (outline[kept - 1], outline[i])
    if last.cross(candidate) == 0 and is_downward(last) == is_downward(candidate) { continue }
    outline[kept] = candidate
    kept += 1
  }

  outline.truncate(kept)
  outline
}

fn is_downward(way: Arrow) -> Bool { way.y < 0 or (way.y == 0 and way.x < 0) }

fn next(index: Int, size: Int) -> Int {
  if index + 1 == size { 0 } else { index + 1 }
}
