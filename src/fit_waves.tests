import ./made_up/trees { Knot, Tree, in_tree, tree_center, tree_radius }

const off_center = in_tree(30_000, 20_000)

fn is_near(found: Int, expected: Int) -> Bool { (found - expected).abs() <= 500 }

fn is_the_oval(section: Section) -> Bool {
  is_near(section.center.x, tree_center.x)
    and is_near(section.center.y, tree_center.y)
    and is_near(section.radius, tree_radius)
    and is_near(section.waves[0].cosine, 12_000)
    and is_near(section.waves[3].sine, 3000)
    and [1, 2, 4, 5].all(
      i => is_near(section.waves[i].cosine, 0) and is_near(section.waves[i].sine, 0)
    )
}

test "a ring's center and waves are found from a poor first guess" {
  tree = Tree { ring_count: 1, point_count: each(48, 360), oval: 12.0, lobes: 3.0, noise: 0.2 }
  expect is_the_oval(fit(tree.scan().rings[0], off_center, 2000).section)
}

test "a knot or a hollow makes a ring rough" {
  knot = Knot { distance: 0.0, angle: 1.0, size: 15.0, height: each(25.0, -25.0) }
  tree = Tree { ring_count: 1, point_count: 360, oval: 12.0, lobes: 3.0 }
  expect fit(tree.scan().rings[0], off_center, 2000).roughness < 100.0
  expect fit(Tree { ..tree, knots: [knot] }.scan().rings[0], off_center, 2000).roughness > 1000.0
}

test "any ring gets a section" (ring: Ring, middle: Point, tolerance: Tolerance) {
  expect fit(ring, middle, tolerance).section.distance == ring.distance
}
