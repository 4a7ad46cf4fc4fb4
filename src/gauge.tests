// The rings are 10 apart, starting at 10.
fn rings_of(diameters: [Diameter]) -> List<Reading> {
  List.filled_by(diameters.size, i => Reading { distance: 10 * (i + 1), diameter: diameters[i] })
}

test "rings that measure nearly the same share their smallest diameter" {
  expect summarize(rings_of([300, 302, 298, 297, 250, 299]), 4) == [
    Stretch { first: 10, last: 30, diameter: 298 },
    Stretch { first: 40, last: 40, diameter: 297 },
    Stretch { first: 50, last: 50, diameter: 250 },
    Stretch { first: 60, last: 60, diameter: 299 },
  ]
}

test "a thin ring counts until the next ring on each side" {
  stretches = summarize(rings_of([300, 250, 290]), 4)
  expect [10, 11, 20, 29, 30].map(distance => diameter_at(stretches, distance))
    == [300, 250, 250, 250, 290]
}

test "there's no diameter outside the scanned rings" {
  expect diameter_at(summarize(rings_of([300, 250]), 4), each(9, 21)) is none
}

test "a span's diameter counts a thin ring that's in it, or just past one of its ends" {
  stretches = summarize(rings_of([300, 310, 250, 290, 280]), 4)
  spans = [(10, 20), (10, 21), (20, 40), (39, 40), (40, 40), (40, 41)]
  expect spans.map(((first, last)) => least_diameter(stretches, Span { first, last }))
    == [300, 250, 250, 250, 290, 280]
}

test "a span that goes beyond the scanned rings has no diameter" {
  span = each(Span { first: 9, last: 20 }, Span { first: 10, last: 21 })
  expect least_diameter(summarize(rings_of([300, 250]), 4), span) is none
}

type FewDiameters = List<u8> where 1 <= it.size <= 6

test "a span's diameter is the least at any of its distances" (diameters: FewDiameters, slack: u8) {
  stretches = summarize(rings_of(diameters.map(diameter => Diameter(diameter))), slack)
  for first in 10..=10 * diameters.size {
    var least = units.limit
    for last in first..=10 * diameters.size {
      least = min(least, diameter_at(stretches, last) else panic("it's among the rings"))
      expect least_diameter(stretches, Span { first, last }) == least
    }
  }
}
