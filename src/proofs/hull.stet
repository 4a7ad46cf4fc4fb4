part of hull

spec fn is_ranked(points: [Point]) -> Bool {
  every i in 0..points.size {
    every k in 0..i { rank(points[k]) <= rank(points[i]) }
  }
}

spec fn is_rising(points: [Point]) -> Bool {
  every i in 0..points.size {
    every k in 0..i { rank(points[k]) < rank(points[i]) }
  }
}

// It goes from the first of the sorted points to the last, by way of some of the others.
spec fn is_chain(chain: [Point], sorted: [Point]) -> Bool {
  chain.size > 0
    and sorted.size > 0
    and chain[0] == sorted[0]
    and chain[chain.size - 1] == sorted[sorted.size - 1]
    and is_rising(chain)
    and every corner in chain { sorted.has(corner) }
}

// How far one point is along the jaws from the other, times the direction's length.
spec fn Jaws.along(self, from: Point, to: Point) -> Int {
  @x * (to.x - from.x) + @y * (to.y - from.y)
}

spec fn is_same_sign(a: Int, b: Int) -> Bool { (a > 0 and b > 0) or (a < 0 and b < 0) }

pub proof fn fits_within_more(jaws: Jaws, points: [Point], width: Int, wider: Int) {
  require 0 <= width <= wider

  claim if jaws.fit_within(points, width) { jaws.fit_within(points, wider) }

  product_grows(width, width, wider, wider)
}

pub proof fn opens_to_less(jaws: Jaws, points: [Point], wider: Int, width: Int) {
  require 0 <= width <= wider

  claim if jaws.open_to(points, wider) { jaws.open_to(points, width) }

  product_grows(width, width, wider, wider)
}

proof fn square_on(jaws: Jaws, points: [Point], a: Point, b: Point, width: Int) {
  require points.has(a) and points.has(b) and width == b.x - a.x
  require jaws.along(a, b) == 0

  claim jaws.open_to(points, width)

  (opening, along) = (jaws.opening(a, b), jaws.along(a, b))
  (size, rise) = (jaws.x * jaws.x + jaws.y * jaws.y, b.y - a.y)
  prove opening * opening + along * along == width * width * size + rise * rise * size
}

// The way across the hull moves by `side` as the calipers turn. If that takes it past square to
// some other jaws, those have to open at least as far as jaws along `side`.
proof fn one_step(
  jaws: Jaws,
  points: [Point],
  from: (Point, Point),
  to: (Point, Point),
  side: Arrow,
  width: Int,
) {
  require points.has(from.0) and points.has(from.1) and points.has(to.0) and points.has(to.1)
  require to.1.x - to.0.x == from.1.x - from.0.x - side.x
  require to.1.y - to.0.y == from.1.y - from.0.y - side.y

  spec area = side.cross(Arrow(from.0, from.1))

  require width * width * side.length_squared() <= area * area

  claim jaws.along(from.0, from.1) == 0
    or is_same_sign(jaws.along(from.0, from.1), jaws.along(to.0, to.1))
    or jaws.open_to(points, width)

  (p, q) = (jaws.along(from.0, from.1), jaws.along(to.0, to.1))
  (m, n) = (jaws.opening(from.0, from.1), jaws.opening(to.0, to.1))
  size = jaws.x * jaws.x + jaws.y * jaws.y
  if p != 0 and not is_same_sign(p, q) {
    scaled_up(width * width, side.length_squared(), area, size, p - q, m - n)
    crossing(p, q, m, n, area * size, width * width * size)
  }
}

proof fn crossing(p: Int, q: Int, m: Int, n: Int, area: Int, least: Int) {
  require p != 0 and not is_same_sign(p, q) and area == p * n - q * m
  require least * (p - q) * (p - q) <= area * area

  claim least <= m * m or least <= n * n

  if p > 0 { mean_is_between(p, -q, n, m, least) } else { mean_is_between(-p, q, n, m, least) }
}

// The square of a weighted mean of `m` and `n` is no more than one of theirs.
proof fn mean_is_between(a: Int, b: Int, m: Int, n: Int, least: Int) {
  require a > 0 and b >= 0
  require least * (a + b) * (a + b) <= (a * m + b * n) * (a * m + b * n)

  claim least <= m * m or least <= n * n
}

proof fn scaled_up(least: Int, side: Int, area: Int, size: Int, along: Int, across: Int) {
  require least >= 0 and size >= 0 and least * side <= area * area
  require side * size == along * along + across * across

  claim least * size * along * along <= (area * size) * (area * size)
}

// No point is on the right of any side of the chain.
spec fn is_under(chain: [Point], points: [Point]) -> Bool {
  every i in 1..chain.size {
    every point in points { turn(chain[i - 1], chain[i], point) >= 0 }
  }
}

// No point from `corner` on is on the right of the line from there to `next`.
spec fn clears(corner: Point, next: Point, points: [Point]) -> Bool {
  every point in points {
    if rank(point) >= rank(corner) { turn(corner, next, point) >= 0 }
  }
}

// The chain is the underside of the points, whatever their order.
spec fn is_beneath(chain: [Point], points: [Point]) -> Bool {
  chain.size > 0
    and is_rising(chain)
    and is_under(chain, points)
    and (every corner in chain { points.has(corner) })
    and every point in points { rank(chain[0]) <= rank(point) <= rank(chain[chain.size - 1]) }
}

proof fn halves_are_beneath(
  points: [Point],
  sorted: [Point],
  opposites: [Point],
  lower: [Point],
  upper: [Point],
) {
  require is_permutation(sorted, points) and is_ranked(sorted) and opposites.size == sorted.size
  require every i in 0..sorted.size { opposites[i] == opposite(sorted[sorted.size - 1 - i]) }
  require is_chain(lower, sorted) and is_under(lower, sorted)
  require is_chain(upper, opposites) and is_under(upper, opposites)

  spec turned = points.map(point => opposite(point))
  claim is_beneath(lower, points) and is_beneath(upper, turned)

  prove every i in 0..sorted.size { opposites[sorted.size - 1 - i] == opposite(sorted[i]) }
  prove every point in sorted { opposites.has(opposite(point)) }
  order_is_ignored(upper, opposites, turned)
}

proof fn order_is_ignored(chain: [Point], sorted: [Point], points: [Point]) {
  require is_ranked(sorted) and is_chain(chain, sorted) and is_under(chain, sorted)
  require every point in points { sorted.has(point) }
  require every point in sorted { points.has(point) }

  claim is_beneath(chain, points)
}

proof fn corner_drops(before: Point, corner: Point, next: Point, points: [Point]) {
  require rank(before) < rank(corner)
    and rank(before) < rank(next)
    and turn(before, corner, next) <= 0
  require every point in points { turn(before, corner, point) >= 0 }

  claim clears(before, next, points)

  prove every point in points {
    if rank(point) >= rank(before) { turn(before, next, point) >= 0 }
  }
}

proof fn corner_joins(chain: [Point], next: Point, points: [Point]) {
  require chain.size > 0 and is_rising(chain) and is_under(chain, points)
  require every corner in chain { points.has(corner) }
  require every point in points { rank(chain[0]) <= rank(point) < rank(next) }

  spec last = chain[chain.size - 1]

  require clears(last, next, points)
  require chain.size == 1 or turn(chain[chain.size - 2], last, next) > 0

  claim is_under(chain + [next], points + [next])

  prove every point in points { turn(last, next, point) >= 0 }

  prove every i in 1..chain.size { turn(chain[i - 1], chain[i], next) >= 0 } by {
    old_side_is_under(chain[i - 1], chain[i], last, next)
  }
}

proof fn old_side_is_under(from: Point, to: Point, last: Point, next: Point) {
  require rank(from) < rank(to) <= rank(last) < rank(next)
  require turn(from, to, last) >= 0 and turn(last, next, from) >= 0

  claim turn(from, to, next) >= 0
}

// The jaws have turned past the side behind one corner, and not yet past the side ahead of the
// other.
spec fn has_passed(chain: [Point], i: Int, other: [Point], k: Int) -> Bool {
  if 0 < i < chain.size and 0 <= k < other.size - 1 {
    Arrow(chain[i - 1], chain[i]).cross(Arrow(other[k], other[k + 1])) >= 0
  } else {
    true
  }
}

// A jaw that touches the corner has no point on its right.
spec fn supports(jaw: Arrow, corner: Point, points: [Point]) -> Bool {
  every point in points { jaw.cross(Arrow(corner, point)) >= 0 }
}

proof fn jaw_rests(
  chain: [Point],
  i: Int,
  points: [Point],
  other: [Point],
  k: Int,
  opposites: [Point],
) {
  require is_beneath(chain, points) and is_beneath(other, opposites)
  require 0 <= i < chain.size - 1 and 0 <= k < other.size and has_passed(other, k, chain, i)

  spec jaw = Arrow(chain[i], chain[i + 1])

  require k + 1 == other.size or jaw.cross(Arrow(other[k], other[k + 1])) >= 0

  claim supports(jaw, chain[i], points) and supports(jaw, other[k], opposites)

  prove every point in opposites { jaw.cross(Arrow(other[k], point)) >= 0 } by {
    if rank(point) > rank(other[k]) {
      arrow.turns_add_up(jaw, Arrow(other[k], other[k + 1]), Arrow(other[k], point))
    } else if rank(point) < rank(other[k]) {
      prove turn(other[k - 1], other[k], point) >= 0
    }
  }
}

proof fn jaw_turns(chain: [Point], i: Int, points: [Point], other: [Point], k: Int) {
  require is_beneath(chain, points) and is_rising(other)
  require 0 <= i < chain.size - 1 and 0 <= k < other.size and has_passed(other, k, chain, i)

  spec jaw = Arrow(chain[i], chain[i + 1])

  require k + 1 == other.size or jaw.cross(Arrow(other[k], other[k + 1])) >= 0

  claim has_passed(chain, i + 1, other, k) and has_passed(other, k, chain, i + 1)

  if k > 0 and i + 2 < chain.size {
    arrow.turns_add_up(Arrow(other[k - 1], other[k]), jaw, Arrow(chain[i + 1], chain[i + 2]))
  }
}

proof fn resting_jaws_fit(jaw: Arrow, points: [Point], lower: Point, upper: Point, width: Int) {
  require supports(jaw, lower, points)
    and supports(jaw, upper, points.map(point => opposite(point)))

  spec area = jaw.cross(Arrow(lower, opposite(upper)))

  require area * area < width * width * jaw.length_squared()

  spec jaws = Jaws { x: jaw.x, y: jaw.y }
  claim jaws.fit_within(points, width)

  prove every a in points {
    every b in points { jaws.opening(a, b) * jaws.opening(a, b) <= area * area }
  } by {
    square_grows(jaws.opening(a, b), area)
  }
}

proof fn square_grows(a: Int, most: Int) {
  require -most <= a <= most

  claim a * a <= most * most
}
