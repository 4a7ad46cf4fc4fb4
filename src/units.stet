// Lengths. People read and write millimeters, and the program counts whole micrometers.
must not panic

pub const millimeter = 1000

// 100 m. With this limit, the product of any two lengths fits in an Int.
pub const limit = 100_000_000

pub type Millimeters = Decimal(3)
pub type Coordinate = Int where -limit <= it <= limit
pub type Distance = Int where 0 <= it <= limit
pub type Diameter = Int where 0 <= it <= 2 * limit
pub type Tolerance = Int where 1 <= it <= limit

// A place in the plane of a ring.
pub data Point { x: Coordinate, y: Coordinate }

// A part of a log, with both of its ends.
pub data Span { first: Distance, last: Distance } where first <= last

pub fn Span.at(distance: Distance) -> Span { Span { first: distance, last: distance } }

// Reads millimeters, such as "-12.5". Returns none for a number that's out of range or finer than a
// micrometer, since rounding it would change what was written.
pub fn parse(text: [u8]) -> Coordinate? {
  var at: Size = 0
  value = try parse_at(text, edit at)
  if at == text.size { value } else { none }
}

// Like `parse`, for the number that starts at `at`, which is moved past it.
pub inline fn parse_at(text: [u8], edit at: Size) -> Coordinate? {
  is_negative = at < text.size and text[at] == '-'
  if is_negative { at += 1 }
  start = at
  var value: Distance = 0
  while at < text.size and text[at].is_digit() {
    value = try Distance.of(value * 10 + Int(text[at] - '0') * millimeter)
    at += 1
  }

  if at == start { return none }
  if at + 1 < text.size and text[at] == '.' and text[at + 1].is_digit() {
    at += 1
    var place: Distance = millimeter
    while at < text.size and text[at].is_digit() {
      place /= 10
      if place == 0 and text[at] != '0' { return none }
      value = try Distance.of(value + Int(text[at] - '0') * place)
      at += 1
    }
  }

  if is_negative { -value } else { value }
}

// Writes a length as millimeters, exactly and with no trailing zeros.
pub fn text(micrometers: Int) -> Text {
  Millimeters.units(micrometers).text().without_trailing_zeros()
}
