import ./gauge { Stretch }
import ./made_up/sections { circle }
import ./patch { Patch }
import ./record { Record }

// Rings at 0, 10 mm and so on, each with one point that's this many micrometers above the waves.
fn rings_with(heights: [Int]) -> List<Ring> {
  List.filled_by(heights.size, i => {
    places = [(100_000 + heights[i], 0), (0, 100_000), (0, -100_000)]
    Ring { distance: 10_000 * i, points: places.map(((x, y)) => Point { x, y }) }
  })
}

// It reaches 4 mm each way along the log.
fn bump(distance: Int, height: Int) -> Patch {
  Patch { distance, bearing: 0, length: 96, width: 120, fullness: 1, height }
}

fn caps_for(rings: List<Ring>, patches: [Patch]) -> List<Cap> {
  record = Record { label: "pole", length: 100_000 }
  stretches: List<Stretch> = [Stretch { first: 0, last: 100_000, diameter: 200_000 }]
  log = Log {
    record,
    tolerance: 2000,
    sections: [circle(0, 100_000)],
    patches,
    caps: [],
    stretches,
  }

  capped(log, Scan { record, rings }).caps
}

fn cap_rows(heights: [Int], patches: [Patch]) -> List<(Int, Int, Int, Int)> {
  caps_for(rings_with(heights), patches)
    .map(cap => (cap.span.first, cap.span.last, cap.band.low, cap.band.high))
}

test "a patch that goes just twice the tolerance beyond a ring's points needs no cap" {
  sign = each(1, -1)
  expect cap_rows([0, sign * 9000, 0], [bump(10_000, sign * 13_000)]).is_empty()
  expect cap_rows([0, sign * 9000, 0], [bump(10_000, sign * 13_001)])
    == [(0, 20_000, min(sign * 10_000, 0), max(sign * 10_000, 0))]
}

test "between two rings, the points of both count, and no others" {
  expect cap_rows([0, 30_000, 0, 0], [bump(each(5000, 15_000), 30_000)]).is_empty()
  expect cap_rows([0, 30_000, 0, 0], [bump(25_000, 30_000)]) == [(20_000, 30_000, 0, 0)]
}

test "one cap goes on until it would cut into a scanned point" {
  false_knots = [bump(5000, 50_000), bump(45_000, 50_000)]
  expect cap_rows([0, 0, 3000, 0, 0, 0], false_knots) == [(0, 50_000, 0, 4000)]
  expect cap_rows([0, 0, 4001, 0, 0, 0], false_knots) == [(0, 10_000, 0, 0), (40_000, 50_000, 0, 0)]
}

test "where rings are unevenly spaced, a cap's ends are rounded outward" {
  var rings = rings_with([0, 0, 0, 0])
  (rings[1].distance, rings[2].distance) = (8000, 20_001)
  caps = caps_for(rings, [bump(16_000, 50_000)])
  expect caps.map(cap => cap.span) == [Span { first: 8000, last: 22_000 }]
}
