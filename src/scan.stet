// Reads scan files, a line at a time. README.md describes their lines.
import ./record { Label, Record, Station, StationName }
import ./units { Distance, Point }

const blank = ascii_set(" \t")

pub data Ring { distance: Distance, points: List<Point> } where points.size >= 3

// One log.
pub data Scan { record: Record, rings: List<Ring> }
  where rings.size > 0, every i in 1..rings.size { rings[i - 1].distance < rings[i].distance }

pub table Problem    | message: Str {
  no_log             | "expected a line such as `log LABEL` first"
  unknown_line       | "expected log, length, station, ring, or a point's x and y"
  bad_number         | "expected millimeters with at most 3 decimals, within 100 m of zero"
  bad_label          | "a label has to be UTF-8, not blank, and free of control characters"
  bad_name           | "a station's name has to be UTF-8, and free of control characters"
  no_length          | "the log's length has to come before its stations and rings"
  second_length      | "this log already has a length"
  off_the_log        | "a distance has to be from 0 to the log's length"
  negative_length    | "a length can't be negative"
  ring_out_of_order  | "each ring has to be farther along than the one before"
  point_outside_ring | "a point has to come after a ring line"
  too_few_points     | "a ring needs at least 3 points"
  no_rings           | "a log needs at least one ring"
}

pub data Error { line: Int, problem: Problem }

// A log whose lines are still being read.
type Draft {
  first_line: Int,
  label: Label,
  length: Distance? = none,
  stations: List<Station> = [],
  rings: List<Ring> = [],
  open_ring: OpenRing? = none,
}

type OpenRing { first_line: Int, distance: Distance, points: List<Point> = [] }

pub type Reader { line: Int = 0, draft: Draft? = none }

pub fn Reader.new() -> Reader { Reader {} }

// Takes the next line. If it starts a log, returns the log before it, which is now complete.
pub fn Reader.add_line(edit self, line: [u8]) -> Scan? {
  @line += 1
  content = line.trim_start()
  if content.is_empty() or content[0] == '#' { return none }
  if content[0].is_digit() or content[0] == '-' {
    edit draft = @draft else fail Error { line: @line, problem: :no_log }
    edit ring = draft.open_ring else fail Error { line: @line, problem: :point_outside_ring }
    ring.points.push(parse_point(content, @line))
    return none
  }

  (keyword, after) = content.cut(' ')
  rest = after else []
  if keyword == "log" {
    finished = @finish()
    label = rest.utf8() else fail Error { line: @line, problem: :bad_label }
    @draft = Draft {
      first_line: @line,
      label: Label.of(label) else fail Error { line: @line, problem: :bad_label },
    }

    return finished
  }

  edit draft = @draft else fail Error { line: @line, problem: :no_log }
  match keyword {
    "length" => draft.set_length(rest, @line)
    "station" => draft.add_station(rest, @line)
    "ring" => draft.start_ring(rest, @line)
    else => fail Error { line: @line, problem: :unknown_line }
  }

  none
}

// Returns the log that's being read, if there is one. Call it at the end of the file.
pub fn Reader.finish(edit self) -> Scan? {
  var draft = try @draft.take()
  draft.close_ring()
  Draft { first_line, label, length, stations, rings, .. } = take draft
  if rings.is_empty() { fail Error { line: first_line, problem: :no_rings } }
  record = Record { label, length: length else panic("a ring needs a length first"), stations }
  Scan { record, rings }  // allow(slow-guard): it's one pass over the rings, once for each log.
}

fn parse_point(text: [u8], line: Int) -> Point {
  var at: Size = 0
  x = units.parse_at(text, edit at) else fail Error { line, problem: :bad_number }
  end_of_x = at
  at = text.skip(at, blank)
  if at == end_of_x { fail Error { line, problem: :unknown_line } }
  y = units.parse_at(text, edit at) else fail Error { line, problem: :bad_number }
  if text.skip(at, blank) < text.size { fail Error { line, problem: :unknown_line } }
  Point { x, y }
}

fn Draft.set_length(edit self, text: [u8], line: Int) {
  if @length is not none { fail Error { line, problem: :second_length } }
  length = units.parse(text.trim()) else fail Error { line, problem: :bad_number }
  @length = Distance.of(length) else fail Error { line, problem: :negative_length }
}

fn Draft.parse_distance(self, text: [u8], line: Int) -> Distance {
  length = @length else fail Error { line, problem: :no_length }
  distance = units.parse(text.trim()) else fail Error { line, problem: :bad_number }
  if not (0 <= distance <= length) { fail Error { line, problem: :off_the_log } }
  distance
}

fn Draft.add_station(edit self, text: [u8], line: Int) {
  (number, after) = text.trim_start().cut(' ')
  distance = @parse_distance(number, line)
  written = (after else []).utf8() else fail Error { line, problem: :bad_name }
  name = StationName.of(written) else fail Error { line, problem: :bad_name }
  @stations.push(Station { distance, name })
}

fn Draft.start_ring(edit self, text: [u8], line: Int) {
  @close_ring()
  distance = @parse_distance(text, line)
  if @rings.last() is some(previous) and distance <= previous.distance {
    fail Error { line, problem: :ring_out_of_order }
  }

  @open_ring = OpenRing { first_line: line, distance }
}

fn Draft.close_ring(edit self) {
  OpenRing { first_line, distance, points } = @open_ring.take() else return
  if points.size < 3 { fail Error { line: first_line, problem: :too_few_points } }
  @rings.push(Ring { distance, points })
}
