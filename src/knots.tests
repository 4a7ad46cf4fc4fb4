import ./made_up/sections { circle }
import ./made_up/trees { Knot, Tree, tree_center, tree_radius }
import ./pins

// What a straight, round tree misses its true surface by.
fn misses_of(tree: Tree) -> Misses {
  Misses.new(tree.scan().rings, [circle(0, tree_radius, tree_center)], 2000)
}

test "one patch covers a knot or a hollow, even across bearing 0" {
  knot = Knot { distance: 93.0, angle: each(0.0, 2.0), size: 30.0, height: each(20.0, -20.0) }
  var left = misses_of(Tree { ring_count: 20, point_count: 120, noise: 0.2, knots: [knot] })
  [found] = cover(edit left) else panic("expected one patch")
  expect (found.distance - 93_000).abs() <= 2000
  expect (F64(found.height) - knot.height * 1000.0).abs() <= F64(left.tolerance)
  expect pins.pin_the_rest(left).is_empty()
}

test "a knot at the very end of a log is covered" {
  knot = Knot { distance: 0.0, angle: 1.0, size: 30.0, height: 20.0 }
  var left = misses_of(Tree { ring_count: 20, point_count: 120, knots: [knot] })
  expect cover(edit left).size <= 3 and pins.pin_the_rest(left).is_empty()
}

test "a lone stray point is left for a pin" {
  var left = misses_of(Tree { ring_count: 5, point_count: 40, noise: 0.2 })
  left.rows[2].misses[7] = 9000
  expect cover(edit left).is_empty() and pins.pin_the_rest(left).size == 1
}

test "the fast fit recovers the height of a real patch of each fullness" {
  truth = Patch {
    distance: 93_000,
    bearing: 5,
    length: 124,
    width: 124,
    fullness: each(0..5),
    height: 9000,
  }

  var left = misses_of(Tree { ring_count: 20, point_count: 120 })
  left.apply(truth)
  expect (least_squares(truth, samples_near(truth, left)).height + 9000.0).abs() <= 5.0
}
