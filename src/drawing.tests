import ./coder
import ./record { Record }
import ./sample_logs { Knot, Tree }
import ./short_scans { matsu_2, parsed, sewari_9, sugi_4, sugi_5 }

// It has a knot on top at 100 mm and a hollow at 300 mm, and goes on past its last ring.
fn marked_log() -> Log {
  knots = [
    Knot { distance: 100.0, angle: tau / 4.0, size: 25.0, height: 20.0 },
    Knot { distance: 300.0, angle: 3.0, size: 25.0, height: -20.0 },
  ]

  var log = coder.pack(Tree { ring_count: 42, point_count: 72, knots }.scan(), 2000)
  log.record = Record { label: "<欅> & co", length: 500_000 }
  log
}

fn drawn_at(log: Log, distance: Distance) -> Text {
  sheet(log, [Station { distance, name: "a<b" }])
}

test "knots and hollows are shaded on the sections that cross them" {
  log = marked_log()
  shaded = [100_000, 200_000, 300_000].map(distance => {
    svg = drawn_at(log, distance)
    (svg.count(`<polygon class="knot"`), svg.count(`<polygon class="hollow"`))
  })

  expect shaded == [(1, 0), (0, 0), (0, 1)]
}

test "a knot on top is drawn on top, at its height" {
  spots = detailed_outline(marked_log().cut(100_000)).surface
  top = spots.max_by(spot => spot.y) else panic("an outline has points")
  expect (top.y - 170_000.0).abs() <= 2000.0 and top.x.abs() <= 5000.0
  expect points([Spot { x: 1000.0, y: 2000.0 }], 0.01) == "10.0,-20.0"
}

test "names are escaped, and an unscanned end says so" {
  svg = drawn_at(marked_log(), 500_000)
  expect svg.contains("&lt;欅&gt; &amp; co") and svg.contains("500 a&lt;b")
  expect svg.contains("not scanned; this is the ring at 410")
}

fn drawn_lifts(scan: Str, distance: Distance) -> List<Int> {
  detailed_outline(coder.pack(parsed(scan), 2000).cut(distance)).lifts
}

// No point of sugi 4 is more than 12 mm high, and none of sugi 5 is more than 13 mm deep.
test "rough bark isn't drawn as a knot or a hollow" {
  expect drawn_lifts(sugi_4, 72_000).all(lift => lift <= 12_000 + 4000)
  expect drawn_lifts(sugi_5, 29_000).all(lift => lift >= -13_000 - 4000)
}

// The log is 150 mm in radius. The waves swell beside the kerf, but not by 100 mm.
test "a kerf isn't drawn as a spike" {
  spots = detailed_outline(coder.pack(parsed(sewari_9), 2000).cut(50_000)).surface
  expect spots.all(spot => spot.x.hypot(spot.y) <= 250_000.0)
}

test "a knot and a hollow that one point each shows are drawn and shaded" {
  log = coder.pack(parsed(matsu_2(190, -120)), 2000)
  svg = drawn_at(log, 50_000)
  expect svg.contains(`<polygon class="knot"`) and svg.contains(`<polygon class="hollow"`)
  lifts = detailed_outline(log.cut(50_000)).lifts
  expect lifts.max() is some(knot) and (knot - 40_000).abs() <= 2000
  expect lifts.min() is some(hollow) and (hollow + 30_000).abs() <= 2000
}
