// Lengths. People read and write millimeters, and the program counts whole micrometers.
must not panic

part proofs/units

pub const millimeter = 1000

// 100 m. With this limit, the product of any two lengths fits in an Int.
pub const limit = 100_000_000

pub type Millimeters = Decimal(3)
pub type Coordinate = Int where -limit <= it <= limit
pub type Distance = Int where 0 <= it <= limit
pub type Diameter = Int where 0 <= it <= 2 * limit
pub type Tolerance = Int where 1 <= it <= limit

// A place in the plane of a ring.
pub data Point { x: Coordinate, y: Coordinate }

// A part of a log, with both of its ends.
pub data Span { first: Distance, last: Distance } where first <= last

pub fn Span.at(distance: Distance) -> Span { Span { first: distance, last: distance } }

const digits = ascii_set("0123456789")

// Where the parts of a number are. Its whole millimeters run from `start` to `point`, and it has
// decimals if `end` is beyond that.
pub spec data Spelling { is_negative: Bool, start: Int, point: Int, end: Int }

pub spec fn spelling_at(text: [u8], at: Int) -> Spelling {
  require 0 <= at <= text.size

  claim at <= result.start <= result.point <= result.end <= text.size

  is_negative = text.get(at) == '-'
  start = if is_negative { at + 1 } else { at }
  point = text.skip(start, digits)
  has_decimals = text.get(point) == '.' and text.skip(point + 1, digits) > point + 1
  Spelling {
    is_negative,
    start,
    point,
    end: if has_decimals { text.skip(point + 1, digits) } else { point },
  }
}

// The micrometers that are written at `at`, if they're a whole number.
pub spec fn length_at(text: [u8], at: Int) -> Int? {
  require 0 <= at <= text.size

  Spelling { is_negative, start, point, end } = spelling_at(text, at)
  if start == point or any i in point + 4..end { text[i] != '0' } { return none }
  size = 1000 * value_of_digits(text[start..point], 10)
    + 100 * digit_at(text, point + 1, end)
    + 10 * digit_at(text, point + 2, end)
    + digit_at(text, point + 3, end)
  if is_negative { -size } else { size }
}

spec fn digit_at(text: [u8], at: Int, end: Int) -> Int {
  if 0 <= at < min(end, text.size) { text[at] - '0' } else { 0 }
}

// The same, for a text that has nothing else in it.
pub spec fn length_in(text: [u8]) -> Int? {
  if spelling_at(text, 0).end == text.size { length_at(text, 0) } else { none }
}

// Reads millimeters, such as "-12.5". Returns none for a number that's out of range or finer than a
// micrometer, since rounding it would change what was written.
pub fn parse(text: [u8]) -> Coordinate? {
  claim if length_in(text) is some(length) and -limit <= length <= limit {
    result == length
  } else {
    result is none
  }

  var at: Size = 0
  value = try parse_at(text, edit at)
  if at == text.size { value } else { none }
}

// Like `parse`, for the number that starts at `at`, which is moved past it.
pub inline fn parse_at(text: [u8], edit at: Size) -> Coordinate? {
  proved require at <= text.size

  claim if length_at(text, old at) is some(length) and -limit <= length <= limit {
    result == length and at == spelling_at(text, old at).end
  } else {
    result is none
  }

  spec spelling = spelling_at(text, at)
  is_negative = at < text.size and text[at] == '-'
  if is_negative { at += 1 }
  start = at
  var value: Distance = 0
  while at < text.size and text[at].is_digit() {
    invariant start <= at <= spelling.point and value == 1000 * value_of_digits(text[start..at], 10)

    proof one_more_digit(text, start, at, spelling.point)
    value = try Distance.of(value * 10 + Int(text[at] - '0') * millimeter)
    at += 1
  }

  if at == start { return none }
  if at + 1 < text.size and text[at] == '.' and text[at + 1].is_digit() {
    at += 1
    var place: Distance = millimeter
    while at < text.size and text[at].is_digit() {
      invariant spelling.point < at <= spelling.end

      spec read = at - spelling.point - 1

      invariant place
        == if read == 0 {
          1000
        } else if read == 1 {
          100
        } else if read == 2 {
          10
        } else if read == 3 {
          1
        } else {
          0
        }

      invariant every i in spelling.point + 4..at { text[i] == '0' }
      invariant value
        == 1000 * value_of_digits(text[start..spelling.point], 10)
          + 100 * digit_at(text, spelling.point + 1, at)
          + 10 * digit_at(text, spelling.point + 2, at)
          + digit_at(text, spelling.point + 3, at)

      place /= 10
      if place == 0 and text[at] != '0' { return none }
      value = try Distance.of(value + Int(text[at] - '0') * place)
      at += 1
    }
  }

  if is_negative { -value } else { value }
}

// Writes a length as millimeters, exactly and with no trailing zeros.
pub fn text(micrometers: Int) -> Text {
  claim length_in(result) == micrometers

  (whole, part) = ((micrometers / millimeter).abs(), (micrometers % millimeter).abs())
  var written = if micrometers < 0 { "-{whole}" } else { "{whole}" }
  spec point = written.size
  if part != 0 {
    written.push('.')
    written.push('0' + u8(part / 100))
  }

  if part % 100 != 0 { written.push('0' + u8(part / 10 % 10)) }
  if part % 10 != 0 { written.push('0' + u8(part % 10)) }
  proof number_reads_back_at(written, if micrometers < 0 { 1 } else { 0 }, whole)
  prove spelling_at(written, 0).point == point and spelling_at(written, 0).end == written.size
  written
}

pub proof fn written_length_reads_back(length: Coordinate) { claim parse(text(length)) == length }
