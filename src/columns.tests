fn written<n>(rows: [[Cell; n]]) -> List<u8> {
  var out = List<u8>()
  put_table(edit out, rows)
  out
}

fn read_back<n>(bytes: [u8]) -> List<[Cell; n]> {
  var input = cursor.new(bytes)
  rows = read_table<n>(edit input)
  expect input.is_at_end()
  rows
}

test "a column has the bits that were worked out by hand" {
  // The unit is 2 (010), changes are used (1) and the order is 0 (00000). The changes are 3, 1 and
  // 1 units, which zigzag to 6 (00111), 2 (011) and 2 (011).
  expect written<1>([[6], [8], [10]]) == [3, 0b010_1_0000, 0b0_00111_01, 0b1_011_0000]
  expect written<1>([]) == [0]
}

test "a table reads back the same" (rows: List<[Cell; 3]>) {
  expect read_back<3>(written(rows)) == rows
}

test "a column with the largest changes reads back the same" {
  rows: List<[Cell; 1]> = [[largest], [-largest], [largest - 1], [largest - 2], [largest - 3]]
  expect read_back<1>(written(rows)) == rows
}

test "a count that the bytes can't hold is refused before anything is allocated" {
  expect read_back<3>([0xff, 0xff, 0xff, 0xff, 0xff, 0x7f, 0]) fails Malformed {}
}
