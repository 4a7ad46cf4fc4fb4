import ./made_up/sections { circle }
import ./shape
import ./units { Point }

// Round sections that are 100 apart, with these places for their centers.
fn centered_at(xs: [Int]) -> List<Section> {
  List.filled_by(xs.size, i => circle(100 * i, 5000 - i, Point { x: xs[i], y: 0 }))
}

fn kept_distances(xs: [Int]) -> List<Int> {
  thin(centered_at(xs), 10.5).map(section => section.distance)
}

test "a straight tapering log needs only its ends" {
  expect kept_distances(List.filled_by(500, i => 3 * i)) == [0, 49_900]
  expect kept_distances([7]) == [0]
}

test "a bend is kept, and a wobble within the allowance isn't" {
  expect kept_distances([0, 100, 200, 300, 200, 100, 0]) == [0, 300, 600]
  expect kept_distances([0, 10, -10, 0]) == [0, 300]
  expect kept_distances([0, 11, 0]) == [0, 100, 200]
}

test "every section can be interpolated from those that are kept" (wobbles: List<i8>) {
  sections = centered_at((wobbles + [0]).map(wobble => Int(wobble) / 4))
  kept = thin(sections, 10.5)
  for section in sections {
    expect (shape.section_at(kept, section.distance).center.x - section.center.x).abs() <= 11
  }
}

fn clear_indexes(roughnesses: [F64]) -> List<Int> {
  rings = List.filled_by(roughnesses.size, i => {
    section = Section { ..centered_at([0])[0], distance: 100_000 * i }
    Candidate { section, doubt: roughnesses[i] }
  })

  clear_of_knots(rings, 2000).map(section => section.distance / 100_000)
}

test "a rough ring is passed over, unless it's at an end or its neighbors are as rough" {
  expect clear_indexes([100.0, 900.0, 100.0, 120.0, 900.0]) == [0, 2, 3, 4]
  expect clear_indexes([100.0, 900.0, 900.0, 900.0, 900.0]) == [0, 2, 3, 4]
}

test "a rough ring is kept if the log bends there, but not if a knot has moved its center" {
  var sections = centered_at([0, 3000, 0])
  has_knot = each(false, true)
  if has_knot { sections[1].waves[0].cosine = 2800 }
  rings = List.filled_by(3, i => Candidate { section: sections[i], doubt: [0.0, 900.0, 0.0][i] })
  expect clear_of_knots(rings, 2000).size == if has_knot { 2 } else { 3 }
}

test "a very rough ring is passed over, wherever its center is" {
  sections = centered_at([0, 30_000, 0])
  rings = List.filled_by(3, i => Candidate { section: sections[i], doubt: [0.0, 5000.0, 0.0][i] })
  expect clear_of_knots(rings, 2000).size == 2
}
