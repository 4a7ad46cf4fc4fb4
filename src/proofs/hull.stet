part of hull

spec fn is_ranked(points: [Point]) -> Bool {
  every i in 0..points.size {
    every k in 0..i { rank(points[k]) <= rank(points[i]) }
  }
}

spec fn is_rising(points: [Point]) -> Bool {
  every i in 0..points.size {
    every k in 0..i { rank(points[k]) < rank(points[i]) }
  }
}

// It goes from the first of the sorted points to the last, by way of some of the others.
spec fn is_chain(chain: [Point], sorted: [Point]) -> Bool {
  chain.size > 0
    and sorted.size > 0
    and chain[0] == sorted[0]
    and chain[chain.size - 1] == sorted[sorted.size - 1]
    and is_rising(chain)
    and every corner in chain { sorted.has(corner) }
}

// How far one point is along the jaws from the other, times the direction's length.
spec fn Jaws.along(self, from: Point, to: Point) -> Int {
  @x * (to.x - from.x) + @y * (to.y - from.y)
}

spec fn is_same_sign(a: Int, b: Int) -> Bool { (a > 0 and b > 0) or (a < 0 and b < 0) }

proof fn opens_to_less(jaws: Jaws, points: [Point], wider: Int, width: Int) {
  require 0 <= width <= wider

  claim if jaws.open_to(points, wider) { jaws.open_to(points, width) }

  product_grows(width, width, wider, wider)
  mul_monotonic(width * width, wider * wider, jaws.x * jaws.x + jaws.y * jaws.y)
}

proof fn square_on(jaws: Jaws, points: [Point], a: Point, b: Point, width: Int) {
  require points.has(a) and points.has(b) and width == b.x - a.x
  require jaws.along(a, b) == 0

  claim jaws.open_to(points, width)

  (opening, along) = (jaws.opening(a, b), jaws.along(a, b))
  (size, rise) = (jaws.x * jaws.x + jaws.y * jaws.y, b.y - a.y)
  prove opening * opening + along * along == width * width * size + rise * rise * size
  mul_nonnegative(rise * rise, size)
}

// The way across the hull moves by `side` as the calipers turn. If that takes it past square to
// some other jaws, those have to open at least as far as jaws along `side`.
proof fn one_step(
  jaws: Jaws,
  points: [Point],
  from: (Point, Point),
  to: (Point, Point),
  side: Arrow,
  width: Int,
) {
  require points.has(from.0) and points.has(from.1) and points.has(to.0) and points.has(to.1)
  require to.1.x - to.0.x == from.1.x - from.0.x - side.x
  require to.1.y - to.0.y == from.1.y - from.0.y - side.y

  spec area = side.cross(Arrow(from.0, from.1))

  require width * width * side.length_squared() <= area * area

  claim jaws.along(from.0, from.1) == 0
    or is_same_sign(jaws.along(from.0, from.1), jaws.along(to.0, to.1))
    or jaws.open_to(points, width)

  (p, q) = (jaws.along(from.0, from.1), jaws.along(to.0, to.1))
  (m, n) = (jaws.opening(from.0, from.1), jaws.opening(to.0, to.1))
  size = jaws.x * jaws.x + jaws.y * jaws.y
  if p != 0 and not is_same_sign(p, q) {
    scaled_up(width * width, side.length_squared(), area, size, p - q, m - n)
    crossing(p, q, m, n, area * size, width * width * size)
  }
}

proof fn crossing(p: Int, q: Int, m: Int, n: Int, area: Int, least: Int) {
  require p != 0 and not is_same_sign(p, q) and area == p * n - q * m
  require least * (p - q) * (p - q) <= area * area

  claim least <= m * m or least <= n * n

  if p > 0 { mean_is_between(p, -q, n, m, least) } else { mean_is_between(-p, q, n, m, least) }
}

// The square of a weighted mean of `m` and `n` is no more than one of theirs.
proof fn mean_is_between(a: Int, b: Int, m: Int, n: Int, least: Int) {
  require a > 0 and b >= 0
  require least * (a + b) * (a + b) <= (a * m + b * n) * (a * m + b * n)

  claim least <= m * m or least <= n * n

  if m * m < least and n * n < least {
    mul_nonnegative(a, b)
    mul_nonnegative(a * b, (m - n) * (m - n))
    mul_nonnegative(a * (a + b), least - m * m - 1)
    mul_nonnegative(b * (a + b), least - n * n)
    prove a * (a + b) > 0
  }
}

proof fn scaled_up(least: Int, side: Int, area: Int, size: Int, along: Int, across: Int) {
  require least >= 0 and size >= 0 and least * side <= area * area
  require side * size == along * along + across * across

  claim least * size * along * along <= (area * size) * (area * size)

  mul_monotonic(least * side, area * area, size * size)
  mul_nonnegative(least, size)
  mul_monotonic(along * along, side * size, least * size)
}
