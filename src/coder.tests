import math { tau }
import random
import ./made_up/flawed_trees { CrackedRing, CrackedRings, Flaws, cracked_scan, solid_disc }
import ./made_up/seasoned_logs { Seasoned }
import ./made_up/trees { Knot, Tree, in_tree, tree_radius }
import ./record { Record }
import ./shape
import ./stock

// The surface in floating point, from its description and with none of the decoder's code. Returns
// how far outside it a point is.
fn plain_miss(log: Log, distance: Int, point: Point) -> F64 {
  after =
    log.sections.first_where(section => section.distance >= distance) else panic("no last ring")
  before =
    log.sections.last_where(section => section.distance <= distance) else panic("no first ring")
  share = F64(distance - before.distance) / F64(max(after.distance - before.distance, 1))
  x = F64(point.x) - mix(before.center.x, after.center.x, share)
  y = F64(point.y) - mix(before.center.y, after.center.y, share)
  angle = y.atan2(x)
  var radius = mix(before.radius, after.radius, share)
  for i in 0..6 {
    radius += mix(before.waves[i].cosine, after.waves[i].cosine, share) * (F64(i + 2) * angle).cos()
    radius += mix(before.waves[i].sine, after.waves[i].sine, share) * (F64(i + 2) * angle).sin()
  }

  for each_patch in log.patches { radius += plain_lift(each_patch, distance, angle) }
  x.hypot(y) - radius
}

fn mix(from: Int, to: Int, share: F64) -> F64 { F64(from) * (1.0 - share) + F64(to) * share }

fn plain_lift(oval: Patch, distance: Int, angle: F64) -> F64 {
  along = F64(distance - oval.distance) / plain_reach(oval.length)
  if along.abs() >= 1.0 { return 0.0 }
  turns = angle / tau - F64(oval.bearing) / 1048576.0
  around = (turns - turns.round()) * 1048576.0 / plain_reach(oval.width)
  nearness = max(1.0 - along * along - around * around, 0.0)
  F64(oval.height) * match oval.fullness {
    0 => nearness.powi(4)
    else => min(nearness * 2.0.powi(oval.fullness - 1), 1.0).powi(2)
  }
}

fn plain_reach(code: Int) -> F64 { ((1.0 + F64(code % 8) / 8.0) * 2.0.powi(code / 8)).floor() }

fn knotty(seed: Int) -> Tree {
  Tree {
    ring_count: 24,
    point_count: 60,
    bow: 8.0,
    oval: 9.0,
    lobes: 2.0,
    taper: 4.0,
    twist: 0.3,
    noise: 0.3,
    knots: [
      Knot { distance: 70.0, angle: F64(seed), size: 25.0, height: 20.0 },
      Knot { distance: 160.0, angle: 0.0, size: 35.0, height: -15.0 },
    ],
  }
}

test "every point is within tolerance of a plain version of the surface" {
  seed = each(1, 2, 3)
  tolerance = each(300, 2000, 10_000)
  scan = knotty(seed).scan(seed)
  log = pack(scan, tolerance)
  for ring in scan.rings {
    for point in ring.points {
      // The decoder's table of sines and its rounding move these waves by up to 15 micrometers.
      expect plain_miss(log, ring.distance, point).abs() <= F64(tolerance) + 15.0
    }
  }
}

test "a smooth bent log needs few sections and no patches" {
  tree = Tree { ring_count: 300, point_count: 72, bow: 120.0, oval: 9.0, taper: 30.0, twist: 1.0 }
  log = pack(tree.scan(), 2000)
  expect log.sections.size <= 20 and log.patches.is_empty()
  (halfway, crown) = (shape.section_at(log.sections, 1_495_000).center, in_tree(120_000, 0))
  expect (halfway.x - crown.x).abs() <= 1000 and (halfway.y - crown.y).abs() <= 1000
}

test "a knot or a hollow goes in patches, and stays out of the waves" {
  knot = Knot { distance: 200.0, angle: 1.0, size: 30.0, height: each(25.0, -25.0) }
  tree = Tree { ring_count: 40, point_count: 120, oval: 12.0, noise: 0.2, knots: [knot] }
  log = pack(tree.scan(), 2000)
  expect log.sections.size <= 4 and 1 <= log.patches.size <= 3

  // Only the knot's skirt, which is too low to need a patch, shows in the sections.
  section = shape.section_at(log.sections, 200_000)
  expect (section.radius - tree_radius).abs() <= 500
  expect section.waves[1..].all(wave => wave.cosine.abs() <= 500 and wave.sine.abs() <= 500)
}

// Caps are all that a log has gained since version 1 of the format.
fn expect_small_caps(scan: Scan) {
  log = pack(scan, 2000)
  expect audit.stray_point(log, scan) is none
  without = stock.encode([Log { ..log, caps: [] }]).size - 1
  expect stock.encode([log]).size - without <= max(without / 4, 200)
}

// A log of 6 m, where one point of each ring stands out by its own amount. Its pins are about the
// cheapest that patches can be, and overlap from each ring to the next.
fn finned_scan(lowest: Int, highest: Int, unevenness: Int) -> Scan {
  var rng = random.new(1)
  rings = Tree { ring_count: 601, point_count: 90 }.scan().rings
  finned = rings.map(ring => {
    fin = in_tree(tree_radius + 1000 * (lowest + rng.below(highest - lowest)), 0)
    Ring { distance: ring.distance + rng.below(unevenness + 1), points: [fin] + ring.points[1..] }
  })

  Scan { record: Record { label: "a", length: 6_010_000 }, rings: finned }
}

test "caps add at most a quarter to a log with a ragged fin or crack" {
  (lowest, highest) = each((5, 40), (40, 90), (-60, -20))
  expect_small_caps(finned_scan(lowest, highest, each(0, 2000)))
}

test "the finest tolerance can be met" {
  log = pack(knotty(1).scan(), 1)
  expect log.tolerance == 1 and audit.stray_point(log, knotty(1).scan()) is none
}

test "any points at all are packed, or refused as an overhang" (
  first: Ring,
  others: List<Ring>,
  tolerance: Tolerance,
) {
  var rings = (others + [first]).sorted_by(ring => ring.distance)
  rings.dedup_by(ring => ring.distance)
  scan = Scan { record: Record { label: "a", length: units.limit }, rings }
  log = pack(scan, tolerance) catch Overhang { .. } { return }
  expect audit.first_breach(log, scan) is none
}

fn refused_ring(scan: Scan, tolerance: Tolerance) -> Distance? {
  log = pack(scan, tolerance) catch Overhang { distance } { return distance }
  expect audit.stray_point(log, scan) is none
  none
}

test "a log is only refused for a ring that's refused alone" (
  rings: CrackedRings,
  disc_at: u8?,
  seed: u8,
) {
  tolerance = each(500, 2000)
  var scan = cracked_scan(rings, seed)
  if disc_at is some(at) { scan.rings[Int(at) % rings.size].points = solid_disc() }
  hopeless = scan.rings.filter_map(ring => refused_ring(Scan { ..scan, rings: [ring] }, tolerance))
  refused = refused_ring(scan, tolerance)
  expect refused is none or hopeless.any(distance => distance == refused)
  if disc_at is not none { expect refused is not none }
}

test "a refusal names the solid disc, and not a cracked ring before it" {
  rings = [CrackedRing { crack_points: 27, offset: 0 }, CrackedRing { crack_points: 0, offset: 0 }]
  var scan = cracked_scan(rings, 0)
  scan.rings[1].points = solid_disc()
  expect pack(scan, 500) fails Overhang { distance: 10_000 }
}

// The middle ring is square and far to one side, so the line passes it by. Its ledge is seen end on
// from anywhere near the line, and side on from the ring's own center.
test "a ring that's blocked all around the line gets its own center" {
  var scan = Tree { ring_count: 3 }.scan()
  corners = [(0, 0), (290, 0), (290, 300), (0, 300)]
  square = corners.map(((x, y)) => in_tree(1000 * x, 1000 * y))
  ledge = List.filled_by(3000, i => in_tree(140_000 + 100 * (i % 100), -1500 + 100 * (i / 100)))
  scan.rings[1].points = square + ledge
  alone = pack(Scan { ..scan, rings: [scan.rings[1]] }, 2000)
  expect pack(scan, 2000).sections[1] == alone.sections[0]
}

// Rule 8 takes heights from the waves, so it says nothing if the waves themselves are off the wood.
test "the waves alone fit every sound ring, whatever is wrong with the others" (
  flaws: Flaws,
  seed: u8,
) {
  var rng = random.new(seed)
  sound = Tree { ring_count: 30, point_count: 72, oval: 5.0, taper: 3.0 }.scan(seed)
  var scan = copy sound
  for (at, flaw) in flaws {
    scan.rings[Int(at) % 30].points.append(flaw.points(edit rng))
  }

  log = pack(scan, 2000) catch Overhang { .. } { return }
  left = Misses.new(sound.rings, log.sections, 2000)
  for i, row in left.rows {
    if scan.rings[i] == sound.rings[i] { expect row.misses.all(miss => miss.abs() < 2000) }
  }
}

test "the waves follow the bark beside any cut, at the rings and between them" (log: Seasoned) {
  // A nick among points that are far apart looks just like a gentle dip, which the waves may
  // follow.
  if log.point_count < 48 and log.radius * log.depth_percent < 800 { return }
  tolerance = each(2000, 3000, 8000)
  sections = pack(log.scan(), tolerance).sections
  bark = log.distances().map(distance => Ring { distance, points: log.sound_bark(distance) })
  for row in Misses.new(bark, sections, tolerance).rows {
    expect row.misses.all(miss => miss.abs() <= tolerance)
  }
}
