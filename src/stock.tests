import codec
import ./made_up/sections { circle }

fn beam() -> Log {
  var butt = circle(0, 150_000, Point { x: 500, y: -250 })
  butt.waves[0] = Wave { cosine: 9000, sine: -250 }
  Log {
    record: Record {
      label: "欅 12",
      length: 900_001,
      stations: [Station { distance: 300_500, name: "ほぞ" }, Station { distance: 0, name: "" }],
    },
    tolerance: 2000,
    sections: [butt, Section { ..butt, distance: 900_000, radius: 140_000 }],
    patches: [
      Patch { distance: 400_000, bearing: 777, length: 60, width: 61, fullness: 2, height: -8000 },
    ],
    caps: [
      Cap { span: Span { first: 390_000, last: 400_000 }, band: Band { low: -6000, high: 2000 } },
    ],
    stretches: [
      Stretch { first: 0, last: 400_000, diameter: 270_100 },
      Stretch { first: 410_000, last: 900_000, diameter: 262_000 },
    ],
  }
}

// Stock is kept for years, so these bytes must never stop meaning this log.
const saved_beam = [
  "544d42520106e6ac85203132a1f73602d4ab1206e381bbe3819e0000d00f0200001b774005807d20",
  "701f40f800271017ef000119440e03e81f81c0e070381c0e070381c0c001000030d4000c018480c1",
  "e00c1e80d00c003e800e020000320c80160009c42570c80c940586b4200dd7c4e2",
]

test "a file of version 1 still reads" {
  bytes = codec.from_hex(saved_beam.join("")) else panic("it's hex")
  expect decode(bytes) == [Log { ..beam(), caps: [] }]
}

const saved_beam_with_caps = [
  "544d42520206e6ac85203132a1f73602d4ab1206e381bbe3819e0000d00f0200001b774005807d20",
  "701f40f800271017ef000119440e03e81f81c0e070381c0e070381c0c001000030d4000c018480c1",
  "e00c1e80d00c003e800e020000320c80160009c42570c80c940586b4200100002f9b800c00138800",
  "c002ee003003e800c08c3455f7",
]

test "a file of version 2 still reads" {
  bytes = codec.from_hex(saved_beam_with_caps.join("")) else panic("it's hex")
  expect decode(bytes) == [beam()] and encode([beam()]) == bytes
}

test "a cap can't run backward, or leave out the waves" {
  var row = cap_row(beam().caps[0])
  row[each(0..4)] = -1
  expect cap_of(row) is none
}

test "logs read back the same, whatever their patches" (patches: List<Patch>, label: Label) {
  logs = [beam(), Log { ..beam(), record: Record { label, length: units.limit }, patches }]
  expect decode(encode(logs)) == logs
}

test "a file with any bit flipped, or cut short anywhere, is refused" {
  bytes = encode([beam()])
  for at in 0..bytes.size {
    expected = if at < magic.size { Problem.not_a_stock_file } else { Problem.damaged }
    expect problem_with(bytes[..at]) == expected
    for bit in 0..8 {
      var flipped = copy bytes
      flipped[at] ^= u8(1) << bit
      expect problem_with(flipped) == expected
    }
  }
}

fn problem_with(bytes: [u8]) -> Problem? {
  _ = decode(bytes) catch problem { return problem }
  none
}

// Changes a byte and mends the checksum, as only a forger would.
fn forged(position: Int, byte: u8) -> List<u8> {
  var bytes = encode([beam()])
  bytes.truncate(bytes.size - checksum_size)
  bytes[position % bytes.size] = byte
  bytes.put_le32(crc.crc32(0, bytes))
  bytes
}

test "a later version is told from damage" { expect decode(forged(4, 3)) fails :other_version }

test "a forged file is refused, or can be sliced anywhere" (
  position: u8,
  byte: u8,
  distance: Distance,
) {
  for log in (decode(forged(position, byte)) catch _ { return }) {
    expect log.slice(distance).radii([0, 777]).all(radius => radius >= 0)
  }
}

test "sections or stretches that are out of order or off the log are refused" {
  var log = beam()
  match each(0..4) {
    0 => log.sections.reverse()
    1 => log.stretches.reverse()
    2 => log.record.length = 899_999
    else => log.record.stations[0].distance = 900_002
  }

  var bytes = List<u8>()
  put_log(edit bytes, log)
  var input = cursor.new(bytes)
  expect read_log(edit input, true) fails Malformed {}
}
