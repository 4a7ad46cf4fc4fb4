// The rings are 10 apart, starting at 10.
fn rings_of(diameters: [Diameter]) -> List<Reading> {
  List.filled_by(diameters.size, i => Reading { distance: 10 * (i + 1), diameter: diameters[i] })
}

test "rings that measure nearly the same share their smallest diameter" {
  expect summarize(rings_of([300, 302, 298, 297, 250, 299]), 4) == [
    Stretch { first: 10, last: 30, diameter: 298 },
    Stretch { first: 40, last: 40, diameter: 297 },
    Stretch { first: 50, last: 50, diameter: 250 },
    Stretch { first: 60, last: 60, diameter: 299 },
  ]
}

test "a thin ring counts until the next ring on each side" {
  stretches = summarize(rings_of([300, 250, 290]), 4)
  expect [10, 11, 20, 29, 30].map(distance => diameter_at(stretches, distance))
    == [300, 250, 250, 250, 290]
}

test "there's no diameter outside the scanned rings" {
  expect diameter_at(summarize(rings_of([300, 250]), 4), each(9, 21)) is none
}
