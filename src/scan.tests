fn read_all(text: [u8]) -> List<Scan> {
  var reader = Reader.new(), scans = List<Scan>()
  for line in text.split('\n') {
    if reader.add_line(line) is some(scan) { scans.push(scan) }
  }

  if reader.finish() is some(scan) { scans.push(scan) }
  scans
}

const points = "1 0\n0 1\n-1 -1\n"

const two_logs = """
  # From the north shed.
  log 欅 12, "the bow"
  length 5200.5
  station 900 tenon  shoulder
  station 0

  ring 10
  150.25 0
    0\t-149
  -1.001 3
  log b
  length 1
  ring 0
  1 0
  0 1
  -1 -1
  """

test "a file's logs are read with their records and points" {
  scans = read_all(two_logs)
  expect scans.size == 2 and scans[1].record.label == "b"
  expect scans[0].record == Record {
    label: "欅 12, \"the bow\"",
    length: 5_200_500,
    stations: [
      Station { distance: 900_000, name: "tenon  shoulder" },
      Station { distance: 0, name: "" },
    ],
  }

  expect scans[0].rings == [
    Ring {
      distance: 10_000,
      points: [
        Point { x: 150_250, y: 0 },
        Point { x: 0, y: -149_000 },
        Point { x: -1001, y: 3000 },
      ],
    },
  ]
}

test "the spaces in a label are part of it" {
  expect read_all("log  a  b \nlength 1\nring 0\n{points}")[0].record.label == " a  b "
}

fn mistake(text: [u8]) -> (Int, Problem)? {
  _ = read_all(text) catch e { return (e.line, e.problem) }
  none
}

test "each mistake is reported with its line" {
  start = "log a\nlength 10\n"
  expect mistake(each("1 2", "length 1")) == (1, :no_log)
  expect mistake(each("log", "log  ", "log a\tb")) == (1, :bad_label)
  expect mistake(concat(["log ", [u8(0xff)]])) == (1, :bad_label)
  expect mistake("log a\nring 0") == (2, :no_length)
  expect mistake("log a\nlength -1") == (2, :negative_length)
  expect mistake("log a\nlength 1.0001") == (2, :bad_number)
  expect mistake("{start}length 10") == (3, :second_length)
  expect mistake("{start}knot 3") == (3, :unknown_line)
  expect mistake(start + each("ring 10.001", "station -1 a")) == (3, :off_the_log)
  expect mistake("{start}station 1 a\tb") == (3, :bad_name)
  expect mistake("{start}1 2") == (3, :point_outside_ring)
  expect mistake("{start}ring 1\n" + each("1", "1 2 3", "1-2")) == (4, :unknown_line)
  expect mistake("{start}ring 1\n1 100001") == (4, :bad_number)
  expect mistake("{start}ring 1\n1 2\n3 4\n" + each("", "ring 2")) == (3, :too_few_points)
  expect mistake("{start}ring 1\n{points}ring 1") == (7, :ring_out_of_order)
  expect mistake(start + each("", "log b")) == (1, :no_rings)
}

test "damaged text is read or refused, without a crash" (position: u16, new_byte: u8?) {
  var text = copy two_logs.bytes
  index = Int(position) % text.size
  if new_byte is some(byte) { text[index] = byte } else { text.truncate(index) }
  _ = mistake(text)
}
