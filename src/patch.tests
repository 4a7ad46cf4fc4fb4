const knot = Patch { distance: 5000, bearing: 0, length: 80, width: 96, fullness: 1, height: 1600 }

test "a code's reach doubles every eight steps, and the largest cover any log" {
  expect [0, 8, 16, 24, 25, 31, 32, 80].map(code => reach(code)) == [1, 2, 4, 8, 9, 15, 16, 1024]
  expect reach(widest) == turn / 2 and reach(longest) > units.limit
}

test "the code that's chosen for a reach is the largest that fits" (room: Distance) {
  code = code_within(room + 1, longest)
  expect reach(code) <= room + 1 < reach(code + 1)
}

test "a patch is highest in its middle, and ends at its reach" {
  expect [5000, 5512, 4488, 6024].map(distance => knot.lift(distance, 0)) == [1600, 900, 900, 0]
  expect [2048, turn - 2048, 4096].map(bearing => knot.lift(5000, bearing)) == [900, 900, 0]
}

test "a fuller patch keeps its height farther out" {
  expect [0, 1, 2, 3].map(fullness => Patch { ..knot, fullness }.lift(5512, 0))
    == [506, 900, 1600, 1600]
}

test "looking patches up finds every lift" (
  patches: List<Patch>,
  some_distances: List<Distance>,
  some_bearings: List<Bearing>,
) {
  distances = (some_distances + patches.map(patch => patch.distance)).sorted()
  bearings = (some_bearings + patches.map(patch => patch.bearing) + [0, turn - 1]).sorted()
  for i, touching in by_span(patches, distances.map(distance => Span.at(distance))) {
    expect lifts(touching, distances[i], bearings)
      == bearings.map(bearing => patches.sum(patch => patch.lift(distances[i], bearing)))
  }
}
