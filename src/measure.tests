import math { tau }
import random
import ./plain_measure

fn ring_of(millimeters: [(Int, Int)]) -> Ring {
  Ring { distance: 0, points: millimeters.map(((x, y)) => Point { x: x * 1000, y: y * 1000 }) }
}

test "a hewn beam measures its narrow side" {
  found = measure(ring_of([(0, 0), (300, 200), (300, 0), (0, 200)]))
  expect found.diameter == 200_000 and found.middle == Point { x: 150_000, y: 100_000 }
}

test "a hollow that calipers would bridge makes the diameter smaller" {
  expect measure(ring_of([(0, 0), (300, 200), (300, 0), (0, 200), (150, 170)])).diameter == 170_000
}

test "a ring with no area has no diameter" {
  expect measure(ring_of([(1, 1), (3, 3), (2, 2)])).diameter == 0
  expect measure(ring_of([(1, 1), (1, 1), (1, 1)])).diameter == 0
}

test "the largest ring doesn't overflow" {
  far = 100_000
  corners = ring_of([(far, far), (-far, far), (far, -far), (-far, -far)])
  expect measure(corners).diameter == 2 * units.limit
}

// The way from each of these points to the square's far side is 195.27 or 212.13 mm.
test "a point next to the middle measures the whole way to the far side" {
  (point, way) = each((Point { x: 10, y: 12 }, 195_200), (Point { x: 1, y: 1 }, 212_100))
  square = ring_of([(150, 150), (-150, 150), (150, -150), (-150, -150)]).points
  expect measure(Ring { distance: 0, points: square + [point] }).diameter == way
}

test "a ring with a point at its very middle has no diameter" {
  expect measure(ring_of([(0, 0), (300, 200), (300, 0), (0, 200), (150, 100)])).diameter == 0
}

fn expect_plain_measurement(points: List<Point>) {
  found = measure(Ring { distance: 0, points })
  if plain_measure.middle(points) is some(middle) { expect found.middle == middle }
  plain = plain_measure.diameter(points)
  expect plain - 100.0 - 1e-6 < F64(found.diameter) <= plain + 1e-6
  expect found.diameter % 100 == 0
}

fn rough_ring(edit rng: random.Rng) -> List<Point> {
  count = 5 + rng.below(30)
  roughness = rng.float() * 80_000.0
  List.filled_by(count, i => {
    angle = tau * (F64(i) + 0.8 * rng.float()) / F64(count)
    radius = 100_000.0 + roughness * rng.float()
    Point {
      x: (radius * angle.cos() + 400_000.0).to_int() else panic("it's small"),
      y: (radius * angle.sin()).to_int() else panic("it's small"),
    }
  })
}

test "a rough ring measures as the plain version says, in any order" (seed: u32) {
  var rng = random.new(seed)
  var points = rough_ring(edit rng)
  rng.shuffle(edit points)
  expect_plain_measurement(points)
}

test "a ring with a gap in its scan measures as the plain version says" (seed: u32) {
  var rng = random.new(seed)
  points = rough_ring(edit rng)
  expect_plain_measurement(points[..3 + rng.below(points.size - 2)])
}

test "a ring with a crack that ends near its middle measures as the plain version says" (
  seed: u32,
  x: i8,
  y: i8,
) {
  var rng = random.new(seed)
  var points = rough_ring(edit rng)
  middle = plain_measure.middle(points) else panic("it has an area")
  for step in [1, 30, 300] {
    points.push(Point { x: middle.x + step * Int(x), y: middle.y + step * Int(y) })
  }

  expect_plain_measurement(points)
}

// The plain version takes cubic time.
type FewPoints = List<Point> where 3 <= it.size <= 80

test "any points at all measure as the plain version says" (points: FewPoints) {
  expect_plain_measurement(points)
}

// On so small a grid, points often repeat, line up or fall on the middle.
test "points on a coarse grid measure as the plain version says" (cells: List<u8>) {
  ring = ring_of((cells + [0, 1, 5]).map(cell => (Int(cell) % 5, Int(cell) / 5 % 5)))
  expect_plain_measurement(ring.points)
}
