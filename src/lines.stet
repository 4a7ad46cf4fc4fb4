// Reads a file a line at a time.
import cli
import io
import streams
import system

pub const byte_order_mark = "\u{feff}"

// Where a file ends. A copy that broke off is likely to end in the middle of a line.
pub type Ending = line_break | mid_line

// Gives the same lines as `io.Reader.each_line`, which doesn't tell how the last one ends.
pub fn each_line<E>(file: cli.File, visit: fn([u8]) fails E | io.Error) -> Ending {
  var input = io.reader(file.path()), lines = streams.LineReader.new(system.no_limit)
  var is_whole = true
  while (lines.next(() => input.next()) catch streams.LineTooLong(_) {
    panic("there's no limit")
  }) {
    line = lines.line()
    is_whole = line.size < lines.line_with_ending().size
    visit(if lines.number == 1 { line.strip_prefix(byte_order_mark) else line } else { line })
  }

  if is_whole { :line_break } else { :mid_line }
}
