// A ring's minimum diameter as NOTES.md defines it, by trying everything. It uses none of
// measure.stet.
import ./units { Point }

// It isn't rounded.
pub fn diameter(scanned: [Point]) -> F64 {
  points = Set.of(scanned).keys()
  min(calipers(points), way_through(points, middle(points) else return 0.0))
}

// Twice the area of a triangle, which is negative if its corners go clockwise.
fn area(a: Point, b: Point, c: Point) -> Int {
  a.x * (b.y - c.y) + b.x * (c.y - a.y) + c.x * (a.y - b.y)
}

// This is positive if the ways from `a` to the other two are less than a right angle apart.
fn dot(a: Point, b: Point, c: Point) -> Int {
  (b.x - a.x) * (c.x - a.x) + (b.y - a.y) * (c.y - a.y)
}

fn apart(a: Point, b: Point) -> F64 { F64(b.x - a.x).hypot(F64(b.y - a.y)) }

// The centroid of the hull, by the shoelace formula. A side of the hull joins two points, and has
// each of the others on it or to its left. Returns none if the hull has no area.
pub fn middle(scanned: [Point]) -> Point? {
  points = Set.of(scanned).keys()
  var total: i128 = 0, x: i128 = 0, y: i128 = 0
  for a in points {
    for b in points {
      if points.all(p => area(a, b, p) > 0 or (area(a, b, p) == 0 and dot(p, a, b) <= 0)) {
        lace = i128(a.x * b.y - b.x * a.y)
        (total, x, y) = (total + lace, x + lace * (a.x + b.x), y + lace * (a.y + b.y))
      }
    }
  }

  if total == 0 { none } else { Point { x: Int(x / (3 * total)), y: Int(y / (3 * total)) } }
}

// Tries the jaws along the line through every pair of points.
fn calipers(points: [Point]) -> F64 {
  var narrowest = F64.infinity()
  for i, a in points {
    for b in points[..i] {
      var low = 0, high = 0
      for p in points {
        (low, high) = (min(low, area(a, b, p)), max(high, area(a, b, p)))
      }

      narrowest = min(narrowest, F64(high - low) / apart(a, b))
    }
  }

  narrowest
}

// Tries the line from every point through the middle against every side of the outline.
fn way_through(points: [Point], middle: Point) -> F64 {
  if points.has(middle) { return 0.0 }
  outline = points.filter(p => not points.any(q => hides(q, p, middle)))
  var shortest = F64.infinity()
  for a in outline {
    // Its side goes to the next point counterclockwise. Without one, the middle isn't inside.
    ahead = outline.filter(b => area(middle, a, b) > 0)
    b = ahead.first_where(first => ahead.all(p => area(middle, first, p) >= 0)) else return 0.0
    for p in points {
      (left, right) = (area(middle, p, a), area(middle, p, b))
      if not (left >= 0 and right <= 0 and left != right) { continue }
      share = F64(left) / F64(left - right)
      x = F64(a.x - p.x) + share * F64(b.x - a.x)
      y = F64(a.y - p.y) + share * F64(b.y - a.y)
      shortest = min(shortest, x.hypot(y))
    }
  }

  shortest
}

// Whether `near` is on the way from the middle to `far`.
fn hides(near: Point, far: Point, middle: Point) -> Bool {
  area(middle, near, far) == 0 and dot(near, middle, far) < 0
}
