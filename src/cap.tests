test "a cap includes both of its ends, and where two meet, both apply" {
  caps = [
    Cap { span: Span { first: 10, last: 20 }, band: Band { low: -1, high: 8 } },
    Cap { span: Span { first: 20, last: 20 }, band: Band { low: -5, high: 3 } },
  ]

  expect bands(caps, [9, 10, 19, 20, 21])
    == [unbounded, caps[0].band, caps[0].band, Band { low: -1, high: 3 }, unbounded]
}
