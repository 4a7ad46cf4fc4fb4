import ./bend
import ./coder
import ./fit_waves
import ./made_up/even_logs { Even, Split }
import ./made_up/trees { Tree }
import ./misses { Misses }
import ./scan { Scan }
import ./units { Point, Span }

fn expect_true_bends(log: Even, scan: Scan, tolerance: Tolerance) {
  sections = coder.pack(scan, tolerance).sections
  for last, ring in scan.rings {
    for first in 0..last {
      told = bend.along(sections, Span { first: scan.rings[first].distance, last: ring.distance })
      expect (F64(told.rise) - 1000.0 * log.rise_between(first, last)).abs() <= F64(2 * tolerance)
      expect told.wander <= 2 * tolerance
    }
  }
}

fn is_blocked_around(ring: Ring, heart: Point, tolerance: Tolerance) -> Bool {
  List.filled_by(25, i => (i % 5 - 2, i / 5 - 2)).all(((right, up)) => {
    center = Point { x: heart.x + 250 * right, y: heart.y + 250 * up }
    left = Misses.new([ring], [fit_waves.about(ring, center)], tolerance)
    not left.rings_with_overhangs().is_empty()
  })
}

// Packing comes first, so a split ring that needs its center moved may bend the line or be refused.
fn expect_true_unless_blocked(log: Even, tolerance: Tolerance) {
  scan = log.scan()
  for i, ring in scan.rings {
    if log.outline is :split(_) and is_blocked_around(ring, log.heart(i), tolerance) { return }
  }

  expect_true_bends(log, scan, tolerance)
}

test "every piece's rise and wander are the wood's own, whatever shape its rings have" (log: Even) {
  expect_true_unless_blocked(log, each(2000, 3000, 8000))
}

test "every piece's rise and wander are the wood's own beside the widest and deepest splits" (
  log: Even,
  is_wedge: Bool,
) {
  split = Split { width: each(35, 50, 60), depth_percent: each(60, 95), is_wedge }
  expect_true_unless_blocked(Even { ..log, outline: :split(split) }, 2000)
}

test "a knot doesn't count as a bend in flat wood" {
  log = Even { outline: each(:hewn(30), :oval(50)), ring_count: 15, ring_gap: 30, point_count: 360 }
  var scan = log.scan()
  for edit point in scan.rings[7].points {
    if point.y > 0 { point.y += max(30_000 - point.x.abs(), 0) }
  }

  expect_true_bends(log, scan, 2000)
}

test "a knot in the first ring doesn't get a sound line laid again" {
  log = Even { outline: :hewn(60), ring_count: 15, ring_gap: 30, point_count: 360 }
  var scan = log.scan()
  for edit point in scan.rings[0].points {
    if point.y > 0 { point.y += max(30_000 - point.x.abs(), 0) }
  }

  measured = scan.rings.map(ring => measure.measure(ring))
  sections = scan.rings.map(ring => fit_waves.about(ring, log.heart(0)))
  course = Course { sections, left: Misses.new(scan.rings, sections, 2000) }
  line = Line { guides: sections, course, has_cut: false }
  expect along_hearts(line, scan.rings, measured, 2000) is none
}

test "round wood that's scanned from one side isn't taken for flat" {
  var scan = Tree { ring_count: 10, ring_gap: 200, point_count: 180 }.scan()
  for i, edit ring in scan.rings { ring.points.truncate(95 + 2 * i * (i % 2)) }
  expect bend.along(coder.pack(scan, 2000).sections, Span { first: 0, last: 1_800_000 }).rise
    <= 4000
}
