import ./made_up/sections { circle }
import ./units { Coordinate, Distance, Point, limit }

fn section(distance: Distance, x: Coordinate, y: Coordinate) -> Section {
  circle(distance, 100_000, Point { x, y })
}

// The centers are in millimeters, and a meter apart.
fn line(centers: [(Int, Int)]) -> List<Section> {
  List.filled_by(
    centers.size,
    i => section(1_000_000 * i, 1000 * centers[i].0, 1000 * centers[i].1),
  )
}

fn whole(sections: [Section]) -> Bend {
  along(sections, Span { first: 0, last: sections[sections.size - 1].distance })
}

fn in_millimeters(rise: Int, wander: Int) -> Bend {
  Bend { rise: 1000 * rise, wander: 1000 * wander }
}

test "a straight log has no rise, however it lay" {
  (x, y) = (each(0, 7, -3000), each(0, 450))
  askew = line([(0, 0), (x, y), (2 * x, 2 * y), (3 * x, 3 * y)])
  expect along(askew, Span { first: each(0, 333_333), last: each(700_001, 3_000_000) })
    == in_millimeters(0, 0)
}

test "an arch rises in any direction" {
  expect whole(line([(0, 0), each((0, 150), (-150, 0), (90, -120)), (0, 0)]))
    == in_millimeters(150, 0)
}

// The string climbs 3 in 4, so 100 straight up is 80 square to it.
test "a rise is measured square to the string" {
  expect whole(line([(0, 0), (0, 850), (0, 1500)])) == in_millimeters(80, 0)
}

test "the string's ends may be between sections" {
  arch = line([(0, 0), (0, 200), (0, 0), (500, 500)])
  expect along(arch, Span { first: 750_000, last: 1_250_000 }) == in_millimeters(50, 0)
}

test "a log wanders to either side of the board, or behind its edge" {
  expect whole(line([(0, 0), (0, 160), (each(30, -30), 40), (0, 0)])) == in_millimeters(160, 30)
  expect whole(line([(0, 0), (0, 160), (0, -100), (0, 0)])) == in_millimeters(160, 100)
  expect whole(line([(0, 0), (0, 160), (30, -40), (0, 0)])) == in_millimeters(160, 50)
}

test "of two places that are equally far, the first is the crown" {
  expect whole(line([(0, 0), (0, 100), (60, 80), (-28, 90), (0, 0)])) == in_millimeters(100, 60)
  expect whole(line([(0, 0), (60, 80), (0, 100), (-28, 90), (0, 0)])) == in_millimeters(100, 76)
}

test "a half is rounded up, and a micrometer less is rounded down" {
  (less, rise, wander) = each((0, 101, 11), (1, 100, 10))
  crown = section(1000, 0, 100_500 - less)
  aside = section(2000, 10_500 - less, each(0, 50_000))
  expect whole([section(0, 0, 0), crown, aside, section(3000, 0, 0)])
    == in_millimeters(rise, wander)
}

test "the widest bend that a stock file can hold is measured" {
  (start, end) = (section(0, -limit, -limit), section(limit, -limit, -limit))
  expect whole([start, section(1, limit, limit), section(2, limit, -limit), end])
    == in_millimeters(282_843, 141_421)
}

type Centers = List<Point> where 2 <= it.size <= 6

test "no bend overflows, or wanders farther than it rises" (centers: Centers, gap: Distance) {
  step = max(gap / centers.size, 1)
  bend = whole(List.filled_by(centers.size, i => section(step * i, centers[i].x, centers[i].y)))
  expect 0 <= bend.wander <= bend.rise
}
