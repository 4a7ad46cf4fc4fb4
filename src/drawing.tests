import ./coder
import ./record { Record }
import ./sample_logs { Knot, Tree }

// It has a knot on top at 100 mm and a hollow at 300 mm, and goes on past its last ring.
fn marked_log() -> Log {
  knots = [
    Knot { distance: 100.0, angle: tau / 4.0, size: 25.0, height: 20.0 },
    Knot { distance: 300.0, angle: 3.0, size: 25.0, height: -20.0 },
  ]

  var log = coder.pack(Tree { ring_count: 42, point_count: 72, knots }.scan(), 2000)
  log.record = Record { label: "<欅> & co", length: 500_000 }
  log
}

fn drawn_at(log: Log, distance: Distance) -> Text {
  sheet(log, [Station { distance, name: "a<b" }])
}

test "knots and hollows are shaded on the sections that cross them" {
  log = marked_log()
  shaded = [100_000, 200_000, 300_000].map(distance => {
    svg = drawn_at(log, distance)
    (svg.count(`<polygon class="knot"`), svg.count(`<polygon class="hollow"`))
  })

  expect shaded == [(1, 0), (0, 0), (0, 1)]
}

test "a knot on top is drawn on top, at its height" {
  spots = detailed_outline(marked_log().cut(100_000)).surface
  top = spots.max_by(spot => spot.y) else panic("an outline has points")
  expect (top.y - 170_000.0).abs() <= 2000.0 and top.x.abs() <= 5000.0
  expect points([Spot { x: 1000.0, y: 2000.0 }], 0.01) == "10.0,-20.0"
}

test "names are escaped, and an unscanned end says so" {
  svg = drawn_at(marked_log(), 500_000)
  expect svg.contains("&lt;欅&gt; &amp; co") and svg.contains("500 a&lt;b")
  expect svg.contains("not scanned; this is the ring at 410")
}
