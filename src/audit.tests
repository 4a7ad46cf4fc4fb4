import ./cap { Band, Cap }
import ./gauge { Stretch }
import ./made_up/sections { circle }
import ./patch { Patch }
import ./record { Record }
import ./shape { turn }
import ./units { Span }

const written = Record { label: "pole", length: 10 }

// A round pole of radius 1000 about the origin, with a knot of 500 on top at distance 10.
fn pole() -> Log {
  Log {
    record: written,
    tolerance: 10,
    sections: [circle(0, 1000)],
    patches: [
      Patch { distance: 10, bearing: turn / 4, length: 4, width: 40, fullness: 1, height: 500 },
    ],
    caps: [],
    stretches: [Stretch { first: 0, last: 10, diameter: 1200 }],
  }
}

fn scan_with(distance: Distance, point: Point) -> Scan {
  points = [Point { x: -600, y: 800 }, point, Point { x: -1000, y: 0 }, Point { x: 0, y: -1000 }]
  Scan { record: written, rings: [Ring { distance, points }] }
}

fn strays(distance: Distance, x: Int, y: Int) -> Bool {
  point = Point { x, y }
  stray = stray_point(pole(), scan_with(distance, point)) else return false
  expect stray == Stray { distance, point }
  true
}

test "a point may be just the tolerance away, and no more" {
  expect not strays(0, each(990, 1000, 1010), 0)
  expect strays(0, each(989, 1011), 0)
  expect strays(0, 1010, 1)  // This is over by a two-thousandth of a micrometer.
}

test "a patch counts where it is, and nowhere else" {
  expect not strays(10, 0, 1500) and strays(10, 0, 1000)
  expect strays(0, 0, 1500) and not strays(0, 0, 1000)
}

test "a cap cuts a patch off" {
  caps = [Cap { span: Span { first: 10, last: 10 }, band: Band { low: 0, high: 200 } }]
  log = Log { ..pole(), caps }
  expect stray_point(log, scan_with(10, Point { x: 0, y: 1200 })) is none
  expect stray_point(log, scan_with(10, Point { x: 0, y: 1500 })) is not none
}

test "a stock that's told thicker than a ring measured fails the check, by however little" {
  scan = scan_with(0, Point { x: 1000, y: 0 })
  measured = measure.measure(scan.rings[0]).diameter
  var log = pole()
  log.stretches[0].diameter = measured
  expect first_breach(log, scan) is none
  log.stretches[0].diameter = measured + 1
  expect first_breach(log, scan) == :diameter(0)
}
