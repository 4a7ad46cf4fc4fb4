// The stock file, which holds any number of packed logs. FORMAT.md gives the layout.
import crc
import cursor
import leb128
import ./cap { Band, Cap }
import ./columns { Cell, Malformed }
import ./gauge { Stretch }
import ./packed { Log }
import ./patch { Fullness, LengthCode, Patch, WidthCode }
import ./record { Label, Record, Station, StationName }
import ./shape { Bearing, Section, Wave, wave_count }
import ./units { Coordinate, Diameter, Distance, Point, Span, Tolerance }

const magic = "TMBR"
const version = 2
const version_without_caps = 1
const checksum_size = 4
const section_columns = 4 + 2 * wave_count

// Every stock file begins with one of these.
pub const headers: List<List<u8>> =
  [version_without_caps, version].map(n => concat([magic, [u8(n)]]))

pub table Problem  | message: Str {
  not_a_stock_file | "it isn't a stock file"
  other_version    | "it's in a version of the format that this program can't read"
  damaged          | "it's damaged or incomplete"
}

pub fn encode(logs: [Log]) -> List<u8> {
  // What was promised of the logs in memory is true of the logs in the file.
  claim decode(result) == logs

  var out = copy magic.bytes
  out.push(version)
  for log in logs { put_log(edit out, log) }
  out.put_le32(crc.crc32(0, out))
  if not reads_back(out, logs) {
    panic("the stock file doesn't hold the logs that were packed")
  }

  out
}

fn reads_back(bytes: [u8], logs: [Log]) -> Bool {
  (decode(bytes) catch _ { return false }) == logs
}

pub fn decode(bytes: [u8]) -> List<Log> fails Problem {
  claim never panics
  claim if succeeds {
    every log in result { log.is_ordered() }
  }

  if not bytes.starts_with(magic) { fail :not_a_stock_file }
  end = bytes.size - checksum_size
  if end <= magic.size or bytes.le32(end) != crc.crc32(0, bytes[..end]) { fail :damaged }
  has_caps = bytes[magic.size] == version
  if not has_caps and bytes[magic.size] != version_without_caps { fail :other_version }
  var input = cursor.new(bytes[magic.size + 1..end]), logs = List<Log>()
  while not input.is_at_end() {
    logs.push(read_log(edit input, has_caps) catch _ { fail :damaged })
  }

  logs
}

fn put_log(edit out: List<u8>, log: Log) {
  cursor.put_length_prefixed(edit out, log.record.label)
  leb128.put(edit out, u64(log.record.length))
  leb128.put(edit out, u64(log.record.stations.size))
  for station in log.record.stations {
    leb128.put(edit out, u64(station.distance))
    cursor.put_length_prefixed(edit out, station.name)
  }

  leb128.put(edit out, u64(log.tolerance))
  columns.put_table<section_columns>(edit out, log.sections.map(section => section_row(section)))
  columns.put_table<6>(edit out, log.patches.map(oval => patch_row(oval)))
  columns.put_table<3>(edit out, log.stretches.map(stretch => stretch_row(stretch)))
  columns.put_table<4>(edit out, log.caps.map(cap => cap_row(cap)))
}

fn read_log(edit input: cursor.Cursor, has_caps: Bool) -> Log {
  claim if succeeds { result.is_ordered() }

  label = valid(Label.of(valid(input.length_prefixed().utf8())))
  length = valid(Distance.of(input.varint_size()))
  var stations = List<Station>()
  for _ in 0..input.varint_size() {
    distance = valid(Distance.of(input.varint_size()))
    if distance > length { fail Malformed {} }
    name = valid(StationName.of(valid(input.length_prefixed().utf8())))
    stations.push(Station { distance, name })
  }

  tolerance = valid(Tolerance.of(input.varint_size()))
  sections = columns.read_table<section_columns>(edit input).map(row => valid(section_of(row)))
  patches = columns.read_table<6>(edit input).map(row => valid(patch_of(row)))
  stretches = columns.read_table<3>(edit input).map(row => valid(stretch_of(row)))
  var caps = List<Cap>()
  if has_caps {
    caps = columns.read_table<4>(edit input).map(row => valid(cap_of(row)))
  }

  if sections.is_empty() or stretches.is_empty() { fail Malformed {} }
  if not is_in_order(sections, stretches, length) { fail Malformed {} }
  Log { record: Record { label, length, stations }, tolerance, sections, patches, caps, stretches }
}

fn valid<T>(take value: T?) -> T { value else fail Malformed {} }

fn is_in_order(sections: [Section], stretches: [Stretch], length: Distance) -> Bool {
  claim if result { shape.is_ordered(sections) and gauge.is_ordered(stretches) }

  for i, section in sections {
    if section.distance > length { return false }
    if i > 0 and section.distance <= sections[i - 1].distance { return false }
  }

  for i, stretch in stretches {
    if not (stretch.first <= stretch.last <= length) { return false }
    if i > 0 and stretch.first <= stretches[i - 1].last { return false }
  }

  true
}

fn section_row(section: Section) -> [Cell; section_columns] {
  var row: [Cell; section_columns] = [0; section_columns]
  (row[0], row[1]) = (section.distance, section.center.x)
  (row[2], row[3]) = (section.center.y, section.radius)
  for i, wave in section.waves { (row[4 + 2 * i], row[5 + 2 * i]) = (wave.cosine, wave.sine) }
  row
}

fn section_of(row: [Cell; section_columns]) -> Section? {
  var waves = [Wave { cosine: 0, sine: 0 }; wave_count]
  for i, edit wave in waves {
    wave = Wave {
      cosine: try Coordinate.of(row[4 + 2 * i]),
      sine: try Coordinate.of(row[5 + 2 * i]),
    }
  }

  Section {
    distance: try Distance.of(row[0]),
    center: Point { x: try Coordinate.of(row[1]), y: try Coordinate.of(row[2]) },
    radius: try Coordinate.of(row[3]),
    waves,
  }
}

fn patch_row(oval: Patch) -> [Cell; 6] {
  [oval.distance, oval.bearing, oval.length, oval.width, oval.fullness, oval.height]
}

fn patch_of(row: [Cell; 6]) -> Patch? {
  Patch {
    distance: try Distance.of(row[0]),
    bearing: try Bearing.of(row[1]),
    length: try LengthCode.of(row[2]),
    width: try WidthCode.of(row[3]),
    fullness: try Fullness.of(row[4]),
    height: row[5],
  }
}

fn stretch_row(stretch: Stretch) -> [Cell; 3] {
  [stretch.first, stretch.last - stretch.first, stretch.diameter]
}

fn stretch_of(row: [Cell; 3]) -> Stretch? {
  Stretch {
    first: try Distance.of(row[0]),
    last: try Distance.of(row[0] + row[1]),
    diameter: try Diameter.of(row[2]),
  }
}

fn cap_row(cap: Cap) -> [Cell; 4] {
  [cap.span.first, cap.span.last - cap.span.first, -cap.band.low, cap.band.high]
}

fn cap_of(row: [Cell; 4]) -> Cap? {
  if row[1] < 0 or row[2] < 0 or row[3] < 0 { return none }
  Cap {
    span: Span { first: try Distance.of(row[0]), last: try Distance.of(row[0] + row[1]) },
    band: Band { low: -row[2], high: row[3] },
  }
}
