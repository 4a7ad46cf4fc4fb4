// How a part of a log bends away from a string that's stretched between its ends.
//
// The center line runs straight between the stored sections, so it's farthest from the string, and
// from the board, at one of those corners. The arithmetic is exact, since a tie picks the crown and
// a half decides the rounding.
import ./shape { Section }
import ./units { Span, millimeter }

// Both are rounded to whole millimeters.
pub data Bend { rise: Int, wander: Int }

// The way from the start of the string to a place on the center line. z is along the bed.
data Way { x: Offset, y: Offset, z: Offset }
type Offset = Int where -2 * units.limit <= it <= 2 * units.limit

// This is square to two ways, and as long as the area of the parallelogram that they make.
data Normal { x: Area, y: Area, z: Area }
type Area = Int where -largest_area <= it <= largest_area
const largest_area = 8 * units.limit * units.limit

// The sections have to be in order of distance.
pub fn along(sections: [Section], span: Span) -> Bend {
  require sections.size > 0 and span.first < span.last

  start = shape.section_at(sections, span.first)
  from = sections.partition_point(section => section.distance <= span.first)
  to = sections.partition_point(section => section.distance < span.last)
  corners = sections[from..to].map(section => Way(start, section))
  of_corners(corners, Way(start, shape.section_at(sections, span.last)))
}

fn of_corners(corners: [Way], string: Way) -> Bend {
  // Of equals, this is the first.
  crown = corners.max_by(corner => corner.cross(string).length_squared())
    else return Bend { rise: 0, wander: 0 }

  board = crown.cross(string)
  if board.length_squared() == 0 { return Bend { rise: 0, wander: 0 } }
  Bend {
    rise: rounded_root(board.length_squared() / string.length_squared()),
    wander: rounded_root(wander_squared(corners, string, board)),
  }
}

// A corner that's behind the board is nearest to its edge, and any other is nearest to its face.
fn wander_squared(corners: [Way], string: Way, board: Normal) -> i128 {
  var behind: i128 = 0, beside: i128 = 0
  for corner in corners {
    normal = corner.cross(string)
    if normal.dot(board) < 0 {
      behind = max(behind, normal.length_squared())
    } else {
      beside = max(beside, corner.dot(board).abs())
    }
  }

  from_face = beside.mul_div(beside, board.length_squared(), :floor)
    else panic("it's no more than the rise squared")
  max(behind / string.length_squared(), from_face)
}

// To the nearest millimeter, a half upward. A square that was rounded down gives the same answer.
fn rounded_root(square: i128) -> Int {
  (Int(square).isqrt() + millimeter / 2) / millimeter * millimeter
}

fn Way.new(from: Section, to: Section) -> Way {
  Way {
    x: to.center.x - from.center.x,
    y: to.center.y - from.center.y,
    z: to.distance - from.distance,
  }
}

fn Way.length_squared(self) -> Int { @x * @x + @y * @y + @z * @z }

fn Way.cross(self, other: Way) -> Normal {
  Normal {
    x: @y * other.z - @z * other.y,
    y: @z * other.x - @x * other.z,
    z: @x * other.y - @y * other.x,
  }
}

fn Way.dot(self, other: Normal) -> i128 {
  i128(@x) * other.x + i128(@y) * other.y + i128(@z) * other.z
}

fn Normal.dot(self, other: Normal) -> i128 {
  i128(@x) * other.x + i128(@y) * other.y + i128(@z) * other.z
}

fn Normal.length_squared(self) -> i128 { @dot(self) }
