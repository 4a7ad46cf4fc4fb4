import ./gauge { Stretch }
import ./made_up/sections { circle }
import ./record { Record }
import ./units { Point, millimeter }

// A ring of a made-up log, in millimeters.
data Ring { distance: Int, x: Int = 0, y: Int = 0, diameter: Int = 300 }

fn log_of(rings: [Ring], length: Int, label: Label = "a") -> Log {
  sections = rings.map(ring => {
    center = Point { x: ring.x * millimeter, y: ring.y * millimeter }
    circle(ring.distance * millimeter, ring.diameter * millimeter / 2, center)
  })

  stretches = sections.map(section => {
    Stretch { first: section.distance, last: section.distance, diameter: 2 * section.radius }
  })

  record = Record { label, length: length * millimeter }
  Log { record, tolerance: 2000, sections, patches: [], caps: [], stretches }
}

fn pole(first: Int, last: Int, length: Int) -> Log {
  log_of([Ring { distance: first }, Ring { distance: last }], length)
}

// Where the best piece starts, in millimeters.
fn start_in(log: Log, beam: Beam) -> Int? { (try best_piece(log, beam)).span.first / millimeter }

const meter = Beam { length: 1_000_000, diameter: 300_000 }

test "a piece may reach the last ring, but not the wood past it" {
  expect start_in(pole(105, 1105, 2000), meter) == 105
  expect start_in(pole(105, 1105, 2000), Beam { ..meter, length: each(1_000_001, Int.max_value()) })
    is none
}

test "a log of one ring has no piece" {
  expect start_in(log_of([Ring { distance: 0 }], 2000), Beam { ..meter, length: 1 }) is none
}

test "the longest offcut counts to the log's own ends, and the earliest of equals is taken" {
  expect start_in(pole(100, 2900, 3000), meter) == 100
  expect start_in(pole(101, 2901, 3000), meter) == 1901
  expect start_in(pole(101, 2900, 3000), meter) == 101
}

test "starts are 10 mm apart, so a piece that only fits between them is missed" {
  for (thick_to, start) in [(1510, some(510)), (1509, none)] {
    rings = [
      Ring { distance: 0, diameter: 200 },
      Ring { distance: 505 },
      Ring { distance: thick_to },
    ]
    expect start_in(log_of(rings, 2000), meter) == start
  }
}

test "a number that equals its limit fits, and a micrometer beyond doesn't" {
  rings = [
    Ring { distance: 0 },
    Ring { distance: 400, y: 120 },
    Ring { distance: 700, x: 9, y: 60 },
    Ring { distance: 1000 },
  ]

  exact = Beam { ..meter, min_rise: 120_000, max_rise: 120_000, max_wander: 9000 }
  expect start_in(log_of(rings, 1000), exact) == 0
  tighter = each(
    Beam { ..exact, diameter: 300_001 },
    Beam { ..exact, min_rise: 120_001, max_rise: none },
    Beam { ..exact, min_rise: none, max_rise: 119_999 },
    Beam { ..exact, max_wander: 8999 },
  )

  expect start_in(log_of(rings, 1000), tighter) is none
}

test "offers go from thin to thick, and equals keep the stock's order" {
  logs = [("d", 400), ("c", 310), ("thin", 299), ("a", 310), ("e", 300), ("b", 310)].map(
    ((label, diameter)) => {
      log_of([Ring { distance: 0, diameter }, Ring { distance: 1000, diameter }], 1000, label)
    }
  )

  expect offers(logs, meter).map(offer => offer.label).join(" ") == "e c a b d"
}
