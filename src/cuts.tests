import ./made_up/seasoned_logs { Seasoned }
import ./made_up/trees { Knot, Tree, tree_center }
import ./measure

fn cuts_in(ring: Ring) -> Cuts {
  section = fit(ring, measure.measure(ring).middle, 2000).section
  find(ring, section, section.center)
}

// The kerf is 90 mm deep, so each wall has 29 or 30 points.
test "a kerf has one mouth, even across bearing 0, and its walls are its points" {
  (facing_degrees, is_wedge) = (each(0, 100), each(true, false))
  found = cuts_in(Seasoned { facing_degrees, is_wedge, width: 20 }.scan().rings[0])
  [mouth] = found.mouths else panic("expected one mouth")
  expect patch.bearing_offset(mouth.middle, facing_degrees * turn / 360).abs() <= turn / 1000
  expect 14_000.0 <= arc(mouth.reach, 150_000.0) <= 16_500.0
  expect found.points.size == 58
}

test "two cracks have a mouth each" {
  crack = Seasoned { width: 0, facing_degrees: 30 }
  var ring = copy crack.scan().rings[0]
  ring.points.append(Seasoned { ..crack, facing_degrees: 200 }.scan().rings[0].points)
  expect cuts_in(ring).mouths.size == 2
}

test "rough bark and a knot are no cuts, and are fitted as they are" {
  knot = Knot { distance: 0.0, angle: 1.0, size: 25.0, height: each(0.0, 25.0) }
  tree = Tree { ring_count: 1, point_count: each(72, 360), noise: each(0.3, 2.0), knots: [knot] }
  ring = tree.scan().rings[0]
  middle = measure.measure(ring).middle
  expect fit(ring, middle, 2000).section == fit_waves.fit(ring, middle, 2000).section
}

test "a hollow is no cut, where the waves are on the bark" {
  hollow = Knot { distance: 0.0, angle: 1.0, size: 25.0, height: each(-8.0, -25.0, -60.0) }
  tree = Tree { ring_count: 1, point_count: each(72, 360), noise: 0.3 }
  sound = fit(tree.scan().rings[0], tree_center, 2000).section
  expect find(Tree { ..tree, knots: [hollow] }.scan().rings[0], sound, sound.center) == Cuts {}
}

test "a hollow that a coarse scan shows at one point is no cut" {
  tree = Tree { ring_count: 1, point_count: 24 }
  sound = fit(tree.scan().rings[0], tree_center, 2000).section
  hollow = Knot { distance: 0.0, angle: 0.07, size: 15.0, height: each(-6.0, -8.0) }
  ring = Tree { ..tree, knots: [hollow] }.scan().rings[0]
  expect find(ring, sound, sound.center) == Cuts {} and not fit(ring, tree_center, 2000).has_cut
}
