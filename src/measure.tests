import math { tau }
import random

fn ring_of(millimeters: [(Int, Int)]) -> Ring {
  Ring { distance: 0, points: millimeters.map(((x, y)) => Point { x: x * 1000, y: y * 1000 }) }
}

test "a hewn beam measures its narrow side" {
  found = measure(ring_of([(0, 0), (300, 200), (300, 0), (0, 200)]))
  expect found.diameter == 200_000 and found.middle == Point { x: 150_000, y: 100_000 }
}

test "a hollow that calipers would bridge makes the diameter smaller" {
  expect measure(ring_of([(0, 0), (300, 200), (300, 0), (0, 200), (150, 170)])).diameter == 170_000
}

test "a ring with no area has no diameter" {
  expect measure(ring_of([(1, 1), (3, 3), (2, 2)])).diameter == 0
  expect measure(ring_of([(1, 1), (1, 1), (1, 1)])).diameter == 0
}

test "the largest ring doesn't overflow" {
  far = 100_000
  corners = ring_of([(far, far), (-far, far), (far, -far), (-far, -far)])
  expect measure(corners).diameter == 2 * units.limit
}

// Tries the jaws along the line through every pair of points.
fn plain_calipers(points: [Point]) -> F64 {
  var narrowest = F64.infinity()
  for a in points {
    for b in points {
      if a == b { continue }
      (dx, dy) = (F64(b.x - a.x), F64(b.y - a.y))
      heights = points.map(p => (F64(p.y - a.y) * dx - F64(p.x - a.x) * dy) / dx.hypot(dy))
      var low = 0.0, high = 0.0
      for height in heights { (low, high) = (min(low, height), max(high, height)) }
      narrowest = min(narrowest, high - low)
    }
  }

  if narrowest.is_finite() { narrowest } else { 0.0 }
}

// Tries the line from every point through the middle against every side of the outline.
fn plain_way_through(points: [Point], middle: Point) -> F64 {
  outline =
    points.map(p => (F64(p.x - middle.x), F64(p.y - middle.y))).sorted_by(((x, y)) => y.atan2(x))
  var shortest = F64.infinity()
  for (x, y) in outline {
    for i, (ax, ay) in outline {
      (bx, by) = outline[(i + 1) % outline.size]
      (side_a, side_b) = (x * ay - y * ax, x * by - y * bx)
      if not (side_a > 0.0 and side_b <= 0.0) { continue }
      share = side_a / (side_a - side_b)
      shortest = min(shortest, (ax + share * (bx - ax) - x).hypot(ay + share * (by - ay) - y))
    }
  }

  shortest
}

test "a rough ring measures as the plain version says, in any order" (seed: u32) {
  var rng = random.new(seed)
  count = 5 + rng.below(30)
  roughness = rng.float() * 80_000.0
  var points = List.filled_by(count, i => {
    angle = tau * (F64(i) + 0.8 * rng.float()) / F64(count)
    radius = 100_000.0 + roughness * rng.float()
    Point {
      x: (radius * angle.cos() + 400_000.0).to_int() else panic("it's small"),
      y: (radius * angle.sin()).to_int() else panic("it's small"),
    }
  })

  rng.shuffle(edit points)
  found = measure(Ring { distance: 0, points })
  plain = min(plain_calipers(points), plain_way_through(points, found.middle))
  expect plain - F64(resolution + 5) < F64(found.diameter) <= plain + 1e-6
}

// The plain calipers take cubic time.
type FewPoints = List<Point> where 3 <= it.size <= 80

test "no ring measures more than calipers would" (points: FewPoints) {
  expect F64(measure(Ring { distance: 0, points }).diameter) <= plain_calipers(points) + 1e-6
}

// On so small a grid, points often repeat, line up or fall on the middle.
test "nor does one with points on a coarse grid" (cells: List<u8>) {
  ring = ring_of((cells + [0, 1, 5]).map(cell => (Int(cell) % 5, Int(cell) / 5 % 5)))
  expect F64(measure(ring).diameter) <= plain_calipers(Set.of(ring.points).keys()) + 1e-6
}
