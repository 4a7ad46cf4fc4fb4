// A patch near the start of a log. It may reach round past bearing 0.
data Bump {
  distance: Int where 0 <= it <= 40,
  bearing: Bearing,
  length: Int where 0 <= it <= 48,
  width: Int where 120 <= it <= patch.widest,
  fullness: patch.Fullness,
  height: i16,
}

fn Bump.patch(self) -> Patch {
  Bump { distance, bearing, length, width, fullness, height } = self
  Patch { distance, bearing, length, width, fullness, height }
}

test "patches never stay within a band that one place leaves" (
  bumps: List<Bump>,
  bearing: Bearing,
) {
  patches = bumps.map(bump => bump.patch())
  span = Span { first: 10, last: 30 }
  lifts = (patches.map(oval => oval.bearing) + [bearing]).flat_map(at => {
    List.filled_by(21, i => patches.sum(oval => oval.lift(10 + i, at)))
  })

  (some(low), some(high)) = (lifts.min(), lifts.max()) else panic("there are lifts")
  wide = 1 << 40
  if high > 0 {
    expect not stays_within(patches, span, Band { low: -wide, high: high - 1 })
  }

  if low < 0 {
    expect not stays_within(patches, span, Band { low: low + 1, high: wide })
  }
}

const knot = Patch { distance: 0, bearing: 0, length: 104, width: 104, fullness: 1, height: 40_000 }

fn highest_is_within(other: Patch, high: Int) -> Bool {
  stays_within([knot, other], Span { first: 0, last: 8192 }, Band { low: 0, high })
}

test "knots on opposite sides don't add up" {
  expect highest_is_within(Patch { ..knot, bearing: turn / 2 }, 40_000)
}

// Halfway between them, each has 9/16 of its height.
test "knots side by side add up to an eighth more, along the log or across bearing 0" {
  other = each(Patch { ..knot, distance: 8192 }, Patch { ..knot, bearing: turn - 8192 })
  expect highest_is_within(other, 46_000) and not highest_is_within(other, 44_999)
}
