import ./made_up/flawed_trees { RoughTree }
import ./made_up/scan_text { parsed }
import ./made_up/seasoned_logs { Seasoned }
import ./made_up/short_scans { matsu_2, matsu_5, sewari_9, sugi_4, sugi_5 }
import ./made_up/trees { Knot, Tree, in_tree, micrometers, tree_center, tree_radius }
import ./overhangs { Overhang }
import ./record { Record }
import ./scan { Ring }
import ./shape
import ./units { Point }

// It has a knot on top at 100 mm and a hollow at 300 mm, and goes on past its last ring.
fn marked_log() -> Log {
  knots = [
    Knot { distance: 100.0, angle: tau / 4.0, size: 25.0, height: 20.0 },
    Knot { distance: 300.0, angle: 3.0, size: 25.0, height: -20.0 },
  ]

  var log = coder.pack(Tree { ring_count: 42, point_count: 72, knots }.scan(), 2000)
  log.record = Record { label: "<欅> & co", length: 500_000 }
  log
}

fn drawn_at(log: Log, distance: Distance) -> Text {
  sheet(log, [Station { distance, name: "a<b" }])
}

test "knots and hollows are shaded on the sections that cross them" {
  log = marked_log()
  shaded = [100_000, 200_000, 300_000].map(distance => {
    svg = drawn_at(log, distance)
    (svg.count(`<polygon class="knot"`), svg.count(`<polygon class="hollow"`))
  })

  expect shaded == [(1, 0), (0, 0), (0, 1)]
}

test "a knot on top is drawn on top, at its height" {
  spots = detailed_outline(marked_log(), 100_000).surface
  top = spots.max_by(spot => spot.y) else panic("an outline has points")
  expect (top.y - 170_000.0).abs() <= 2000.0 and top.x.abs() <= 5000.0
  expect points([Spot { x: 1000.0, y: 2000.0 }], 0.01) == "10.0,-20.0"
}

// Reads the upper and lower edges of a sheet's side view or top view, in micrometers.
fn drawn_edges(svg: Str, view: Int, length: Int) -> (List<Spot>, List<Spot>) {
  polygon = svg.lines().filter(line => line.starts_with(`<polygon class="wood"`))[view]
  drawn = (polygon.split('"').get(3) else panic("it has points")).words().map(pair => {
    [some(x), some(y)] = pair.split(',').map(number => number.to_float()) else panic("it's a pair")
    Spot { x, y }
  })

  scale = drawn[drawn.size / 2].x / F64(length)
  spots = drawn.map(spot => Spot { x: spot.x / scale, y: -spot.y / scale })
  (spots[..spots.size / 2], spots[spots.size / 2..].reversed())
}

// Both knots stand 30 mm out of one view's edge. There's a slice at each ring.
test "the side views follow the scanned rings, with their bend and their knots" {
  knots = [
    Knot { distance: 100.0, angle: tau / 4.0, size: 40.0, height: 30.0 },
    Knot { distance: 450.0, angle: tau / 2.0, size: 40.0, height: 30.0 },
  ]

  scan = Tree { ring_count: 61, point_count: 120, bow: 40.0, oval: 9.0, taper: 10.0, knots }.scan()
  view = each(0, 1)
  (upper, lower) = drawn_edges(sheet(coder.pack(scan, 2000), []), view, 600_000)
  for ring in scan.rings {
    across = ring.points.map(point => F64(if view == 0 { point.y } else { point.x })).sorted()
    at = upper.find_min_by(spot => (spot.x - F64(ring.distance)).abs()) else panic("it has slices")
    (high, low) = (upper[at], lower[at])

    // Beside the tolerance, a millimeter is for the rounding of pixels and the gaps between points.
    expect (high.x - F64(ring.distance)).abs() <= 1000.0 and high.x == low.x
    expect (high.y - across[across.size - 1]).abs() <= 3000.0
      and (low.y - across[0]).abs() <= 3000.0
  }
}

// A pole of 6 m, with a stub that stands 60 mm out at one point of one of its rings.
fn pole_with_stub(distance: Distance, degrees: Int) -> Scan {
  var rings = Tree { ring_count: 5, point_count: 120 }.scan().rings
  for i, at in [0, distance - 10_000, distance, distance + 10_000, 6_000_000] {
    rings[i].distance = at
  }

  edit tip = rings[2].points[degrees / 3]
  tip = in_tree((tip.x - tree_center.x) * 7 / 5, (tip.y - tree_center.y) * 7 / 5)
  Scan { record: Record { label: "a", length: 6_000_000 }, rings }
}

test "a narrow stub shows in the side view of a long log" {
  (upper, _) = drawn_edges(sheet(coder.pack(pole_with_stub(3_010_000, 90), 2000), []), 0, 6_000_000)
  expect upper.any(spot => (spot.y - F64(tree_center.y + tree_radius + 60_000)).abs() <= 3000.0)
}

type InnerDistance = Int where 20_000 <= it <= 5_980_000

// Beside the tolerance, 2 mm are for the rounding of pixels and the gaps between bearings.
test "the side views reach every scanned point, wherever a stub is" (
  distance: InnerDistance,
  facing: u16,
) {
  scan = pole_with_stub(distance, Int(facing) % 360)
  svg = sheet(coder.pack(scan, 2000), [])
  for view in [0, 1] {
    (upper, lower) = drawn_edges(svg, view, 6_000_000)
    for ring in scan.rings {
      across = ring.points.map(point => F64(if view == 0 { point.y } else { point.x })).sorted()
      nearby = List
        .filled_by(upper.size, i => i)
        .filter(i => (upper[i].x - F64(ring.distance)).abs() <= 20_000.0)
      expect nearby.any(i => upper[i].y >= across[across.size - 1] - 4000.0)
      expect nearby.any(i => lower[i].y <= across[0] + 4000.0)
    }
  }
}

test "names are escaped, and an unscanned end says so" {
  svg = drawn_at(marked_log(), 500_000)
  expect svg.contains("&lt;欅&gt; &amp; co") and svg.contains("500 a&lt;b")
  expect svg.contains("not scanned; this is the ring at 410")
}

fn drawn_with_name(name: Str) -> Text {
  log = Log { ..marked_log(), record: Record { label: name, length: 500_000 } }
  sheet(log, [Station { distance: 0, name }])
}

test "a character that XML doesn't have is drawn as a replacement" {
  expect drawn_with_name("a\u{ffff}b").count("a\u{fffd}b") == 2
}

test "a sheet has only XML's characters, whatever a name has" {
  var name = ""
  for code in 0..=0x10ffff {
    if Char.of(u32(code)) is some(char) and not char.is_unsafe_to_print() { name.push_char(char) }
  }

  for char in drawn_with_name(name).chars {
    expect Int(char) is 0x9 | 0xa | 0xd | 0x20..=0xd7ff | 0xe000..=0xfffd | 0x10000..=0x10ffff
  }
}

fn drawn_lifts(scan: Str, distance: Distance) -> List<Int> {
  detailed_outline(coder.pack(parsed(scan), 2000), distance).lifts
}

// No point of sugi 4 is more than 12 mm high, and none of sugi 5 is more than 13 mm deep.
test "rough bark isn't drawn as a knot or a hollow" {
  expect drawn_lifts(sugi_4, 72_000).all(lift => lift <= 12_000 + 4000)
  expect drawn_lifts(sugi_5, 29_000).all(lift => lift >= -13_000 - 4000)
}

// The log is 150 mm in radius. The waves swell beside the kerf, but not by 100 mm.
test "a kerf isn't drawn as a spike" {
  spots = detailed_outline(coder.pack(parsed(sewari_9), 2000), 50_000).surface
  expect spots.all(spot => spot.x.hypot(spot.y) <= 250_000.0)
}

test "a knot and a hollow that one point each shows are drawn and shaded" {
  log = coder.pack(parsed(matsu_2(190, -120)), 2000)
  svg = drawn_at(log, 50_000)
  expect svg.contains(`<polygon class="knot"`) and svg.contains(`<polygon class="hollow"`)
  lifts = detailed_outline(log, 50_000).lifts
  expect lifts.max() is some(knot) and (knot - 40_000).abs() <= 2000
  expect lifts.min() is some(hollow) and (hollow + 30_000).abs() <= 2000
}

// Only the last ring but one has cracks. Each is level with a place that the center could go to.
test "a crack doesn't put knots and hollows on the round wood far from it" {
  var scan = Tree { ring_count: 40 }.scan()
  for y in [0, 250, 750, 1500] {
    scan.rings[38].points.append([in_tree(140_000, y), in_tree(130_000, y)])
  }

  svg = drawn_at(coder.pack(scan, 2000), 100_000)
  expect not svg.contains(`<polygon class="knot"`) and not svg.contains(`<polygon class="hollow"`)
}

// How far to the side of the cut each shaded corner of the bark is, in millimeters.
fn shaded_bark(seasoned: Seasoned, log: Log, distance: Distance) -> List<F64> {
  (center, heart) = (log.slice(distance).section.center, seasoned.heart(distance))
  shading(detailed_outline(log, distance), log.tolerance, 0.01).flat_map(polygon => {
    corners = (polygon.text().split('"').get(3) else panic("it has points")).words().map(pair => {
      [some(x), some(y)] =
        pair.split(',').map(number => number.to_float()) else panic("it's a pair")
      seasoned.beside_cut(
        (F64(center.y - heart.y) - 100.0 * y).atan2(F64(center.x - heart.x) + 100.0 * x)
      )
    })

    copy corners[corners.size / 2..]
  })
}

test "the hollow of a deep kerf stays off the bark beside it" {
  seasoned = Seasoned {
    width: 20,
    depth_percent: 95,
    is_wedge: each(true, false),
    roughness_tenths: 3,
  }

  log = coder.pack(seasoned.scan(), 2000)
  for distance in [20_000, 25_000] {
    shaded = shaded_bark(seasoned, log, distance)
    expect not shaded.is_empty() and shaded.all(beside => beside <= 10.0)
  }

  expect detailed_outline(log, 20_000).lifts.any(lift => lift <= -135_000)
}

test "the walls that are in front of the bark are dotted, and don't blacken it" {
  seasoned = Seasoned { width: 20, depth_percent: 90, is_wedge: false, roughness_tenths: 3 }
  log = coder.pack(seasoned.scan(), 2000)
  section = detailed_outline(log, 20_000)
  expect section.dots.size >= 40
  expect section.dots.all(dot => (dot.y.abs() - 10_000.0).abs() <= 2000.0)
  expect drawn_at(log, 20_000).count("<circle") == section.dots.size
  lines = List.filled_by(section.lifts.size, i => i).filter(i => {
    section.lifts[i] < -2000 and section.waves[i].y.abs() > 20_000.0
  })

  expect lines.size == 1
}

test "a real knot beside a kerf is drawn at its height, and the bark across the kerf isn't shaded" {
  seasoned = Seasoned {
    ring_count: 11,
    point_count: 360,
    width: 20,
    depth_percent: 90,
    is_wedge: each(true, false),
  }

  var scan = seasoned.scan()
  for edit ring in scan.rings {
    for edit point in ring.points {
      (x, y) = (F64(point.x), F64(point.y))
      far = (x - 144_500.0).hypot(y - 40_000.0).hypot(F64(ring.distance - 50_000))
      if y < 12_000.0 { continue }
      swelling = 1.0 + 20.0 / 150.0 * (-(far / 15_000.0).powi(2)).exp()
      point = Point { x: micrometers(swelling * x / 1000.0), y: micrometers(swelling * y / 1000.0) }
    }
  }

  log = coder.pack(scan, 2000)
  expect drawn_at(log, 50_000).contains(`<polygon class="knot"`)
  section = detailed_outline(log, 50_000)
  knot = section.bearings.partition_point(bearing => bearing < turn * 155 / 3600)
  expect (section.lifts[knot] - 20_000).abs() <= 2000
  expect shaded_bark(seasoned, log, 50_000).all(beside => beside <= 60.0)
  for i, spot in section.waves {
    if spot.y < -20_000.0 and section.lifts[i] > -50_000 { expect section.lifts[i].abs() <= 2000 }
  }
}

test "a real knot doesn't let a false one stand in the kerf" {
  log = coder.pack(parsed(matsu_5(true)), 2000)
  section = detailed_outline(log, each(25_000, 50_000))
  for i, spot in section.waves {
    if spot.x < 40_000.0 { expect section.lifts[i] <= 2000 }
  }
}

// The surface has to go through a wall's point even where that's in front of the bark. So it may be
// off the waves at the very bearing of a point in the rings beside it, but nothing there may be
// shaded.
fn expect_clean_bark(seasoned: Seasoned, tolerance: Tolerance) {
  scan = seasoned.scan()
  log = coder.pack(scan, tolerance)
  for distance in seasoned.distances() {
    expect shaded_bark(seasoned, log, distance).all(aside => aside <= 10.0)
    slice = log.slice(distance)
    beside = scan.rings.filter(ring => (ring.distance - distance).abs() < 1000 * seasoned.ring_gap)
    scanned = beside.flat_map(ring => {
      center = shape.section_at(log.sections, ring.distance).center
      ring.points.map(point => shape.bearing_of(point, center))
    })

    bearings = seasoned.sound_bark(distance)
      .map(point => shape.bearing_of(point, slice.section.center))
      .filter(bearing => not scanned.has(bearing))
      .sorted()
    for i, radius in slice.radii(bearings) {
      expect (radius - slice.section.radius_at(bearings[i])).abs() <= tolerance
    }
  }
}

test "no bark that's over 10 mm to the side of a cut is shaded, or off the waves" (
  seasoned: Seasoned,
) {
  expect_clean_bark(seasoned, each(2000, 3000, 8000))
}

test "the bark isn't shaded beside the kerfs that were once missed" {
  sparse = Seasoned {
    radius: 187,
    oval_percent: 23,
    ring_count: 7,
    ring_gap: 5,
    point_count: 27,
    width: 18,
    is_wedge: false,
    depth_percent: 1,
    facing_degrees: 13,
    whole_before: 3,
    whole_after: 3,
    seed: 3,
  }

  partial = Seasoned {
    radius: 195,
    oval_percent: 12,
    bow: 157,
    ring_count: 9,
    ring_gap: 31,
    point_count: 32,
    roughness_tenths: 3,
    width: 5,
    is_wedge: false,
    has_floor: true,
    depth_percent: 1,
    facing_degrees: 256,
    whole_after: 4,
    seed: 21,
  }

  thin = Seasoned {
    radius: 60,
    oval_percent: 13,
    bow: 280,
    ring_count: 2,
    ring_gap: 5,
    point_count: 108,
    width: 14,
    is_wedge: false,
    has_floor: true,
    depth_percent: 8,
    facing_degrees: 1,
    seed: 116,
  }

  gapped = Seasoned {
    radius: 187,
    oval_percent: 25,
    ring_count: 8,
    ring_gap: 5,
    point_count: 25,
    roughness_tenths: 2,
    width: 4,
    depth_percent: 1,
    facing_degrees: 1,
    seed: 6,
  }

  deep = Seasoned {
    radius: 174,
    oval_percent: 24,
    ring_count: 3,
    ring_gap: 5,
    point_count: 33,
    width: 20,
    is_wedge: false,
    depth_percent: 98,
    seed: 45,
  }

  convex = Seasoned {
    radius: 178,
    oval_percent: 25,
    ring_count: 2,
    ring_gap: 5,
    point_count: 24,
    width: 1,
    is_wedge: false,
    depth_percent: 2,
  }

  expect_clean_bark(each(sparse, partial, thin, gapped, deep, convex), each(2000, 3000))
}

// The tolerance is the surface's, and an outline only samples that, so it gets as much again.
test "any cut is drawn to its scanned depth" (seasoned: Seasoned) {
  scan = seasoned.scan()
  log = coder.pack(scan, 2000)
  for ring in scan.rings {
    deepest = scanned_heights(log, ring).min() else panic("a ring has points")
    expect detailed_outline(log, ring.distance).lifts.any(lift => F64(lift) <= deepest + 4000.0)
  }
}

// How far a place about a section's center is above its waves.
fn height_of(spot: Spot, section: Section) -> F64 {
  bearing = (spot.y.atan2(spot.x) / tau * F64(turn)).round().to_int() else panic("it's an angle")
  spot.x.hypot(spot.y) - F64(max(section.radius_at(bearing.floor_mod(turn)), 0))
}

fn scanned_heights(log: Log, ring: Ring) -> List<F64> {
  section = shape.section_at(log.sections, ring.distance)
  ring.points.map(point => {
    spot = Spot { x: F64(point.x - section.center.x), y: F64(point.y - section.center.y) }
    height_of(spot, section)
  })
}

// Looks at the side views, and at sections at the rings, beside them, between them and through the
// middle of each patch.
fn expect_no_false_knots(scan: Scan, tolerance: Tolerance) {
  log = coder.pack(scan, tolerance) catch Overhang { .. } { return }
  var distances = log.patches.map(oval => oval.distance)
  for i, ring in scan.rings {
    gap = (scan.rings.get(i + 1) else ring).distance - ring.distance
    for offset in [0, min(1, gap), gap / 4, gap / 2, max(gap - 1, 0)] {
      distances.push(ring.distance + offset)
    }
  }

  sections = Set.of(distances).keys().map(distance => {
    slice = log.slice(log.nearest_scanned(distance))
    ViewSlice { section: slice.section, surface: detailed_outline(log, distance).surface }
  })

  scanned = scan.rings.map(ring => scanned_heights(log, ring))
  for slice in sections + view_slices(log) {
    distance = slice.section.distance
    before = scan.rings.find_last_where(ring => ring.distance <= distance) else panic("no ring")
    after = scan.rings.find_where(ring => ring.distance >= distance) else panic("no ring")
    var deepest = 0.0, highest = 0.0
    for height in scanned[before] + scanned[after] {
      deepest = min(deepest, height - 2.0 * F64(tolerance))
      highest = max(highest, height + 2.0 * F64(tolerance))
    }

    // The surface is in whole micrometers. A place at the very center has no direction.
    for spot in slice.surface.filter(spot => spot.x.hypot(spot.y) > 0.0) {
      expect deepest - 1.0 <= height_of(spot, slice.section) <= highest + 1.0
    }
  }
}

test "nothing is drawn more than twice the tolerance beyond the points of the rings beside it" (
  tree: RoughTree,
) {
  expect_no_false_knots(tree.scan(), each(500, 2000))
}

test "no false knot or hollow is drawn for any points at all" (
  first: Ring,
  others: List<Ring>,
  tolerance: Tolerance,
) {
  var rings = (others + [first]).sorted_by(ring => ring.distance)
  rings.dedup_by(ring => ring.distance)
  record = Record { label: "a", length: units.limit }
  expect_no_false_knots(Scan { record, rings }, tolerance)
}
