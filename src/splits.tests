import ./made_up/even_logs { Even, Outline, Split }
import ./measure

fn is_split_log(log: Even) -> Bool {
  ring = copy log.scan().rings[0]
  is_split(ring, measure.measure(ring).middle)
}

// In a thin log, the split takes enough off the hull to move its middle.
test "the heart of a split ring is its circle's center" (log: Even) {
  split = Split { width: each(10, 60), depth_percent: each(20, 95), is_wedge: each(true, false) }
  ring = copy Even { ..log, outline: :split(split) }.scan().rings[0]
  middle = measure.measure(ring).middle
  expect is_split(ring, middle)
  expect Arrow(log.heart(0), fit(ring, middle).section.center).length() <= 500
}

test "a ring that's whole, oval or hewn isn't split" {
  outline = each<Outline>(:oval(100), :oval(90), :hewn(90), :hewn_on_one_side(85))
  expect not is_split_log(Even { outline, thickness: each(120, 500) })
}
