// Reads scan files, a line at a time. README.md describes their lines.
import ./record { Label, Record, Station, StationName }
import ./units { Distance, Point }

const blank = ascii_set(" \t")

pub data Ring { distance: Distance, points: List<Point> } where points.size >= 3

// One log.
pub data Scan { record: Record, rings: List<Ring> }
  where rings.size > 0, every i in 1..rings.size { rings[i - 1].distance < rings[i].distance }

pub table Problem    | message: Str {
  no_log             | "expected a line such as `log LABEL` first"
  unknown_line       | "expected log, length, station, ring, or a point's x and y"
  bad_number         | "expected millimeters with at most 3 decimals, within 100 m of zero"
  bad_label          | "a label has to be UTF-8, not blank, and free of control characters"
  bad_name           | "a station's name has to be UTF-8, and free of control characters"
  no_length          | "the log's length has to come before its stations and rings"
  second_length      | "this log already has a length"
  off_the_log        | "a distance has to be from 0 to the log's length"
  negative_length    | "a length can't be negative"
  ring_out_of_order  | "each ring has to be farther along than the one before"
  point_outside_ring | "a point has to come after a ring line"
  too_few_points     | "a ring needs at least 3 points"
  no_rings           | "a log needs at least one ring"
}

pub data Error { line: Int, problem: Problem }

// A log whose lines are still being read.
type Draft {
  first_line: Int,
  label: Label,
  length: Distance? = none,
  stations: List<Station> = [],
  rings: List<Ring> = [],
  open_ring: OpenRing? = none,
}

type OpenRing { first_line: Int, distance: Distance, points: List<Point> = [] }

pub type Reader { line: Int = 0, draft: Draft? = none }

pub fn Reader.new() -> Reader { Reader {} }

// A text's first word, and all that follows the one space after it.
spec fn first_word(text: [u8]) -> [u8] { text.trim_start().cut(' ').0 }
spec fn after_word(text: [u8]) -> [u8] { text.trim_start().cut(' ').1 else [] }

spec fn is_point_line(line: [u8]) -> Bool {
  line.trim_start().first() is some(first) and (first == '-' or '0' <= first <= '9')
}

spec fn spells_point(text: [u8], point: Point) -> Bool {
  units.length_at(text, 0) == point.x
    and units.length_at(text, text.skip(units.spelling_at(text, 0).end, blank)) == point.y
}

spec fn spells_station(text: [u8], station: Station) -> Bool {
  units.length_in(first_word(text).trim()) == station.distance
    and station.name.bytes == after_word(text)
}

// The log is as it was, apart from what this line adds to its record.
spec fn Draft.has_record_after(self, before: Draft, line: [u8]) -> Bool {
  @label == before.label
    and (if first_word(line) == "length" {
      before.length is none
        and @length is some(length)
        and units.length_in(after_word(line).trim()) == length
    } else {
      @length == before.length
    })
    and if first_word(line) == "station" {
      @stations.last() is some(added)
        and @stations == before.stations + [added]
        and spells_station(after_word(line), added)
    } else {
      @stations == before.stations
    }
}

// And the same for its rings.
spec fn Draft.has_rings_after(self, before: Draft, line: [u8]) -> Bool {
  if first_word(line) == "ring" {
    before.has_rings(@rings)
      and @open_ring is some(open)
      and open.points.is_empty()
      and units.length_in(after_word(line).trim()) == open.distance
  } else if is_point_line(line) {
    @rings == before.rings
      and before.open_ring is some(was)
      and @open_ring is some(open)
      and open.distance == was.distance
      and open.points.last() is some(added)
      and open.points == was.points + [added]
      and spells_point(line.trim_start(), added)
  } else {
    @rings == before.rings and @open_ring == before.open_ring
  }
}

// Whether these are all of its rings, including the open one.
spec fn Draft.has_rings(self, rings: [Ring]) -> Bool {
  open = @open_ring else return rings == @rings
  rings.last() is some(last)
    and rings == @rings + [last]
    and last.distance == open.distance
    and last.points == open.points
}

// Whether the scan has just what was in the draft, or there's neither.
spec fn is_finished(draft: Draft?, finished: Scan?) -> Bool {
  read = draft else return finished is none
  finished is some(scan)
    and scan.record.label == read.label
    and read.length == scan.record.length
    and scan.record.stations == read.stations
    and read.has_rings(scan.rings)
}

// Takes the next line. If it starts a log, returns the log before it, which is now complete.
pub fn Reader.add_line(edit self, line: [u8]) -> Scan? {
  // A `log` line hands over the log before it, and starts an empty one with the rest as its label.
  claim if succeeds and first_word(line) == "log" {
    is_finished(old @draft, result)
      and @draft is some(new)
      and new.label.bytes == after_word(line)
      and new.length is none
      and new.stations.is_empty()
      and new.rings.is_empty()
      and new.open_ring is none
  }

  // Any other line adds just what it says. Before the first log, it can only be blank or a comment.
  claim if succeeds and first_word(line) != "log" {
    result is none
      and if old @draft is some(before) {
        @draft is some(now)
          and now.has_record_after(before, line)
          and now.has_rings_after(before, line)
      } else {
        @draft is none and (line.trim_start().is_empty() or line.trim_start()[0] == '#')
      }
  }

  @line += 1
  content = line.trim_start()
  if is_skipped(content) { return none }
  if content[0].is_digit() or content[0] == '-' {
    edit draft = @draft else fail Error { line: @line, problem: :no_log }
    edit ring = draft.open_ring else fail Error { line: @line, problem: :point_outside_ring }
    ring.points.push(parse_point(content, @line))
    return none
  }

  (keyword, after) = content.cut(' ')
  rest = after else []
  if keyword == "log" {
    finished = @finish()
    label = rest.utf8() else fail Error { line: @line, problem: :bad_label }
    @draft = Draft {
      first_line: @line,
      label: Label.of(label) else fail Error { line: @line, problem: :bad_label },
    }

    return finished
  }

  edit draft = @draft else fail Error { line: @line, problem: :no_log }
  match keyword {
    "length" => draft.set_length(rest, @line)
    "station" => draft.add_station(rest, @line)
    "ring" => draft.start_ring(rest, @line)
    else => fail Error { line: @line, problem: :unknown_line }
  }

  none
}

// Whether a line is blank or a comment, once its indent is taken off.
pub inline fn is_skipped(content: [u8]) -> Bool { content.is_empty() or content[0] == '#' }

// Returns the log that's being read, if there is one. Call it at the end of the file.
pub fn Reader.finish(edit self) -> Scan? {
  claim if succeeds { is_finished(old @draft, result) and @draft is none }

  var draft = try @draft.take()
  draft.close_ring()
  Draft { first_line, label, length, stations, rings, .. } = take draft
  if rings.is_empty() { fail Error { line: first_line, problem: :no_rings } }
  record = Record { label, length: length else panic("a ring needs a length first"), stations }
  Scan { record, rings }  // allow(slow-guard): it's one pass over the rings, once for each log.
}

fn parse_point(text: [u8], line: Int) -> Point {
  claim if succeeds { spells_point(text, result) }

  var at: Size = 0
  x = units.parse_at(text, edit at) else fail Error { line, problem: :bad_number }
  end_of_x = at
  at = text.skip(at, blank)
  if at == end_of_x { fail Error { line, problem: :unknown_line } }
  y = units.parse_at(text, edit at) else fail Error { line, problem: :bad_number }
  if text.skip(at, blank) < text.size { fail Error { line, problem: :unknown_line } }
  Point { x, y }
}

fn Draft.set_length(edit self, text: [u8], line: Int) {
  if @length is not none { fail Error { line, problem: :second_length } }
  length = units.parse(text.trim()) else fail Error { line, problem: :bad_number }
  @length = Distance.of(length) else fail Error { line, problem: :negative_length }
}

fn Draft.parse_distance(self, text: [u8], line: Int) -> Distance {
  length = @length else fail Error { line, problem: :no_length }
  distance = units.parse(text.trim()) else fail Error { line, problem: :bad_number }
  if not (0 <= distance <= length) { fail Error { line, problem: :off_the_log } }
  distance
}

fn Draft.add_station(edit self, text: [u8], line: Int) {
  (number, after) = text.trim_start().cut(' ')
  distance = @parse_distance(number, line)
  written = (after else []).utf8() else fail Error { line, problem: :bad_name }
  name = StationName.of(written) else fail Error { line, problem: :bad_name }
  @stations.push(Station { distance, name })
}

fn Draft.start_ring(edit self, text: [u8], line: Int) {
  @close_ring()
  distance = @parse_distance(text, line)
  if @rings.last() is some(previous) and distance <= previous.distance {
    fail Error { line, problem: :ring_out_of_order }
  }

  @open_ring = OpenRing { first_line: line, distance }
}

fn Draft.close_ring(edit self) {
  OpenRing { first_line, distance, points } = @open_ring.take() else return
  if points.size < 3 { fail Error { line: first_line, problem: :too_few_points } }
  @rings.push(Ring { distance, points })
}
