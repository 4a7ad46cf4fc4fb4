// How a part of a log bends away from a string that's stretched between its ends.
//
// The center line runs straight between the stored sections, so it's farthest from the string, and
// from the board, at one of those corners. The arithmetic is exact, since a tie picks the crown and
// a half decides the rounding.
part proofs/bend

import ./shape { Section }
import ./units { Span, millimeter }

// Both are rounded to whole millimeters.
pub data Bend { rise: Int, wander: Int }

// The way from the start of the string to a place on the center line. z is along the bed.
data Way { x: Offset, y: Offset, z: Offset }
type Offset = Int where -2 * units.limit <= it <= 2 * units.limit

// This is square to two ways, and as long as the area of the parallelogram that they make.
data Normal { x: Area, y: Area, z: Area }
type Area = Int where -largest_area <= it <= largest_area
const largest_area = 8 * units.limit * units.limit

// Whether this is how the center line bends along a span.
pub spec fn is_bend_along(sections: [Section], span: Span, bend: Bend) -> Bool {
  require sections.size > 0

  start = shape.section_at(sections, span.first)
  inside = sections.filter(section => span.first < section.distance < span.last)
  string = Way(start, shape.section_at(sections, span.last))
  is_bend_of(inside.map(section => Way(start, section)), string, bend)
}

spec fn is_bend_of(corners: [Way], string: Way, bend: Bend) -> Bool {
  if corners.is_empty() { return bend.rise == 0 and bend.wander == 0 }
  any i in 0..corners.size {
    is_crown(corners, string, i)
      and is_rise(corners[i], string, bend.rise)
      and is_wander(corners, corners[i], string, bend.wander)
  }
}

// No corner is farther from the string, and no earlier one is as far.
spec fn is_crown(corners: [Way], string: Way, at: Int) -> Bool {
  require 0 <= at < corners.size

  farthest = dot_across(corners[at], corners[at], string)
  (every corner in corners { dot_across(corner, corner, string) <= farthest })
    and every i in 0..at { dot_across(corners[i], corners[i], string) < farthest }
}

spec fn is_rise(crown: Way, string: Way, rise: Int) -> Bool {
  rise % 1000 == 0
    and is_near_string(crown, string, rise + 500)
    and not is_near_string(crown, string, rise - 500)
}

spec fn is_wander(corners: [Way], crown: Way, string: Way, wander: Int) -> Bool {
  wander % 1000 == 0
    and (every corner in corners { is_near_board(corner, crown, string, wander + 500) })
    and any corner in corners { not is_near_board(corner, crown, string, wander - 500) }
}

// Whether a corner is less than `gap` from the string's line.
spec fn is_near_string(corner: Way, string: Way, gap: Int) -> Bool {
  gap > 0 and dot_across(corner, corner, string) < gap * gap * dot(string, string)
}

// The same for the board. The height of a slanted box is its volume over the area of its base.
spec fn is_near_board(corner: Way, crown: Way, string: Way, gap: Int) -> Bool {
  if dot_across(corner, crown, string) <= 0 { return is_near_string(corner, string, gap) }
  volume = determinant(corner, crown, string)
  gap > 0 and volume * volume < gap * gap * dot_across(crown, crown, string)
}

// The dot product of the parts of two ways that are square to the string, times its length squared.
spec fn dot_across(a: Way, b: Way, string: Way) -> Int {
  dot(a, b) * dot(string, string) - dot(a, string) * dot(b, string)
}

spec fn dot(a: Way, b: Way) -> Int { a.x * b.x + a.y * b.y + a.z * b.z }

spec fn determinant(a: Way, b: Way, c: Way) -> Int {
  a.x * (b.y * c.z - b.z * c.y) - a.y * (b.x * c.z - b.z * c.x) + a.z * (b.x * c.y - b.y * c.x)
}

pub fn along(sections: [Section], span: Span) -> Bend {
  require sections.size > 0 and span.first < span.last

  claim if shape.is_ordered(sections) { is_bend_along(sections, span, result) }

  start = shape.section_at(sections, span.first)
  from = sections.partition_point(section => section.distance <= span.first)
  to = sections.partition_point(section => section.distance < span.last)
  prove if shape.is_ordered(sections) {
    sections[from..to] == sections.filter(section => span.first < section.distance < span.last)
  } by {
    inside_is_a_run(sections, span, from, to)
  }

  corners = sections[from..to].map(section => Way(start, section))
  of_corners(corners, Way(start, shape.section_at(sections, span.last)))
}

fn of_corners(corners: [Way], string: Way) -> Bend {
  require string.z > 0

  claim is_bend_of(corners, string, result)

  // Of equals, this is the first.
  at = corners.find_max_by(corner => corner.cross(string).length_squared())
    else return Bend { rise: 0, wander: 0 }

  prove is_crown(corners, string, at)
  crown = corners[at]
  Bend { rise: rise_of(crown, string), wander: wander_of(corners, crown, string) }
}

fn rise_of(crown: Way, string: Way) -> Int {
  require string.z > 0

  claim is_rise(crown, string, result)

  proof normals_agree(crown, crown, string)
  rounded_root(crown.cross(string).length_squared() / string.length_squared())
}

// A corner that's behind the board is nearest to its edge, and any other is nearest to its face.
fn wander_of(corners: [Way], crown: Way, string: Way) -> Int {
  require string.z > 0 and corners.size > 0

  claim is_wander(corners, crown, string, result)

  board = crown.cross(string)
  var behind: i128 = 0, beside: i128 = 0
  for i, corner in corners {
    invariant are_farthest(corners[..i], crown, string, behind, beside)

    proof normals_agree(corner, crown, string)
    normal = corner.cross(string)
    if normal.dot(board) <= 0 {
      behind = max(behind, normal.length_squared())
    } else {
      beside = max(beside, corner.dot(board).abs())
    }
  }

  from_edge = behind / string.length_squared()
  from_face = height_squared(beside, board.length_squared())
  wander = rounded_root(max(from_edge, from_face))
  proof root_is_wander(corners, crown, string, behind, beside, from_edge, from_face, wander)
  wander
}

// Of a slanted box, rounded down. A straight piece has no board, and then there's no base or
// volume.
fn height_squared(volume: i128, base_squared: i128) -> i128 {
  require base_squared >= 0

  claim if volume == 0 { result == 0 } else { is_quotient(volume * volume, base_squared, result) }

  if volume == 0 { return 0 }
  volume.mul_div(volume, base_squared, :floor) else panic("it's no higher than its edge is long")
}

// To the nearest millimeter, a half upward. A square that was rounded down gives the same answer.
fn rounded_root(square: i128) -> Int {
  claim is_rounded_root(square, result)

  (Int(square).isqrt() + millimeter / 2) / millimeter * millimeter
}

fn Way.new(from: Section, to: Section) -> Way {
  claim from.center.x + result.x == to.center.x and from.center.y + result.y == to.center.y
  claim from.distance + result.z == to.distance

  Way {
    x: to.center.x - from.center.x,
    y: to.center.y - from.center.y,
    z: to.distance - from.distance,
  }
}

fn Way.length_squared(self) -> Int { @x * @x + @y * @y + @z * @z }

fn Way.cross(self, other: Way) -> Normal {
  Normal {
    x: @y * other.z - @z * other.y,
    y: @z * other.x - @x * other.z,
    z: @x * other.y - @y * other.x,
  }
}

fn Way.dot(self, other: Normal) -> i128 {
  i128(@x) * other.x + i128(@y) * other.y + i128(@z) * other.z
}

fn Normal.dot(self, other: Normal) -> i128 {
  i128(@x) * other.x + i128(@y) * other.y + i128(@z) * other.z
}

fn Normal.length_squared(self) -> i128 { @dot(self) }
