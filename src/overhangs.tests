import random
import ./made_up/seasoned_logs { Seasoned }
import ./made_up/sections { circle, origin }
import ./pins

fn round_section(distance: Distance) -> Section { circle(distance, 100_000) }

// A ring about the origin, with some more points. They're in micrometers.
fn ring_with(distance: Distance, more: [Point]) -> Ring {
  outline = [(100, 0), (0, 100), (-100, 0), (0, -100), (70, 70), (-70, 70), (70, -70), (-70, -70)]
  Ring { distance, points: outline.map(((x, y)) => Point { x: x * 1000, y: y * 1000 }) + more }
}

test "a crack that points straight at the center is packed" {
  rings = [ring_with(0, [Point { x: 90_000, y: 0 }, Point { x: -90_000, y: 0 }])]
  expect Misses.new(rings, [round_section(0)], 2000).rings_with_overhangs() == [0]
  expect pins.pin_the_rest(steer(rings, [round_section(0)], 2000).left).size > 0
}

test "points at one bearing are an overhang just when a pin can't suit them all" {
  depth = each(3997, 3998, 3999, 4000)
  ring = ring_with(0, [Point { x: 98_000, y: 0 }, Point { x: 100_000 - depth, y: 0 }])
  left = Misses.new([ring], [round_section(0)], 2000)
  expect left.rings_with_overhangs().is_empty() == (depth <= 3998)
  if depth <= 3998 { expect pins.pin_the_rest(left).any(pin => pin.bearing == 0) }
}

// Each crack is level with one of the places that the whole line can be nudged to.
fn cracks_at(heights: [Int]) -> List<Point> {
  heights.flat_map(y => [Point { x: -95_000, y }, Point { x: -85_000, y }])
}

// These block the same places, but stand out of the bark.
fn fins_at(heights: [Int]) -> List<Point> {
  heights.flat_map(y => [Point { x: -115_000, y }, Point { x: -105_000, y }])
}

fn steered(cracks: [(Int, List<Int>)], flaw: fn([Int]) -> List<Point>) -> List<(Int, Point)> {
  var rings = List.filled_by(100, i => ring_with(10_000 * i, []))
  for (i, heights) in cracks { rings[i] = ring_with(10_000 * i, flaw(heights)) }
  steer(rings, [round_section(0), round_section(990_000)], 2000).sections
    .map(section => (section.distance / 10_000, section.center))
}

test "a line that suits every ring once it's nudged gains no sections" {
  expect steered([], cracks_at) == [(0, origin), (99, origin)]
  expect steered([(40, [0])], cracks_at)
    == [(0, Point { x: 250, y: 250 }), (99, Point { x: 250, y: 250 })]
}

test "if no nudge will do, just the blocked ring gets a section, as near the line as it can be" {
  aside = Point { x: 0, y: -250 }
  others: (Int, List<Int>) = (70, [250, -250, 500, -500])
  expect steered([(40, [0]), others], cracks_at) == [(0, origin), (40, aside), (99, origin)]
  expect steered([(0, [0]), others], cracks_at) == [(0, aside), (99, origin)]
}

test "a wider detour is held in by the rings beside it" {
  expect steered([(40, [0, 250, -250])], fins_at)
    == [(0, origin), (39, origin), (40, Point { x: 0, y: -500 }), (41, origin), (99, origin)]
}

test "a ring with a cut takes finer steps, and so stays by the line" {
  expect steered(
    [(40, [0, 250, -250])],
    heights => cracks_at(heights) + [Point { x: -92_000, y: 100 }],
  ) == [(0, origin), (40, Point { x: 0, y: -50 }), (99, origin)]
}

// The crack has a point every 0.25 mm. They line up from anywhere near the heart, but not from
// where the kerf pulls the center.
test "a ring that only packs with its center off the bark still packs" {
  var rng = random.new(1)
  var ring = copy Seasoned {
    ring_count: 1,
    width: 20,
    depth_percent: 90,
    facing_degrees: 90,
  }.scan().rings[0]

  for x in 60_000..150_000 by 250 { ring.points.push(Point { x, y: rng.below(400) - 200 }) }
  own = own_section(ring, 2000)
  expect own.center.y.abs() <= 500 and detour_near(ring, own, 2000) is none
  expect steer([ring], [own], 2000).sections[0].center.y <= -2000
}
