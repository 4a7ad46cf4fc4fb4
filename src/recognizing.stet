// Recognizes a scan, so that it isn't written over. That takes in scans that `pack` can't read
// until they're mended. A file is one if it isn't a stock file, and either:
// - its first line, apart from blank lines and comments, is a `log` line, or
// - one of its top lines begins with one of the openings, in one of the encodings.
import cli
import io
import ./lines
import ./scan
import ./stock

const top_lines = 20
const log_openings: List<Text> = ["log ", "log\t", "log\u{3000}"]

// UTF-16 only counts with a byte-order mark.
type Encoding = utf8 | utf16_little_endian | utf16_big_endian

// A pipe or a device isn't read, since that could wait forever.
pub fn is_scan(file: cli.File) -> Bool {
  stat = io.stat(file.path()) else return false
  if stat.kind is not :file or stat.size == 0 { return false }

  // A stock file's bytes can spell any line. A drawing's can't, since its names follow a tag.
  if is_stock(file) { return false }
  opens_with_log(file) or Encoding.all.any(encoded => has_log_line_at_top(file, encoded))
}

fn is_stock(file: cli.File) -> Bool {
  var reader = io.reader(file.path())
  stock.headers.any(header => is_next(edit reader, header))
}

fn opens_with_log(file: cli.File) -> Bool {
  var reader = io.reader(file.path())
  while reader.read_line() is some(line) {
    content = line.trim_start()
    if not scan.is_skipped(content) { return content.cut(' ').0 == "log" }
  }

  false
}

fn has_log_line_at_top(file: cli.File, encoded: Encoding) -> Bool {
  (mark, line_feed) = (encoded.bytes(lines.byte_order_mark), encoded.bytes("\n"))
  var reader = io.reader(file.path())
  if is_next(edit reader, mark) {
    reader.skip(mark.size)
  } else if encoded is not :utf8 {
    return false
  }

  for _ in 0..top_lines {
    if log_openings.any(opening => is_next(edit reader, encoded.bytes(opening))) { return true }

    // This goes a whole code unit at a time, since half of one can look like a line feed.
    while not is_next(edit reader, line_feed) {
      if reader.buffered().size < line_feed.size { return false }
      reader.skip(line_feed.size)
    }

    reader.skip(line_feed.size)
  }

  false
}

fn is_next(edit reader: io.Reader, bytes: [u8]) -> Bool {
  reader.fill(bytes.size) >= bytes.size and reader.buffered().starts_with(bytes)
}

fn Encoding.bytes(self, text: Str) -> List<u8> {
  if self is :utf8 { return copy text.bytes }
  var units = List<u16>(), bytes = List<u8>()
  units.extend_utf16(text)
  for unit in units {
    if self is :utf16_big_endian { bytes.put_be16(unit) } else { bytes.put_le16(unit) }
  }

  bytes
}
