// Exact arithmetic on directions in the plane of a ring.
import ./units { Point }

// The way from one point to another.
pub data Arrow { x: Offset, y: Offset }
type Offset = Int where -2 * units.limit <= it <= 2 * units.limit

pub fn Arrow.new(from: Point, to: Point) -> Arrow { Arrow { x: to.x - from.x, y: to.y - from.y } }

// This is positive if `other` points to the left of self.
pub fn Arrow.cross(self, other: Arrow) -> Int { @x * other.y - @y * other.x }

pub fn Arrow.length_squared(self) -> Int { @x * @x + @y * @y }
