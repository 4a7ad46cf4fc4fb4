test "millimeters are read exactly" {
  expect parse("0") == 0 and parse("-0") == 0
  expect parse("5200") == 5_200_000
  expect parse("-12.5") == -12_500
  expect parse("0.001") == 1
  expect parse("007.250000") == 7250
  expect parse("100000") == limit and parse("-100000") == -limit
}

test "anything that isn't an exact number in range is refused" {
  expect parse(each("", "-", ".", "1.", ".5", "1e3", "1,5", " 1", "1 ", "--1", "1.2.3")) is none
  expect parse(each("0.0001", "100000.001", "-100001", "99999999999999999999999")) is none
}

test "a length is written without trailing zeros" {
  expect [0, 1, -12_500, 5_200_000].map(length => text(length)) == ["0", "0.001", "-12.5", "5200"]
}

test "a length that's written reads back the same" (length: Coordinate) {
  expect parse(text(length)) == length
}

test "any length is written as std's decimals would be" (length: Int) {
  expect text(length) == Millimeters.units(length).text().without_trailing_zeros()
}
