// Exact arithmetic on directions in the plane of a ring.
import ./units { Point }

// The way from one point to another.
pub data Arrow { x: Offset, y: Offset }
type Offset = Int where -2 * units.limit <= it <= 2 * units.limit

pub fn Arrow.new(from: Point, to: Point) -> Arrow { Arrow { x: to.x - from.x, y: to.y - from.y } }

// This is positive if `other` points to the left of self.
pub fn Arrow.cross(self, other: Arrow) -> Int { @x * other.y - @y * other.x }

pub fn Arrow.length_squared(self) -> Int { @x * @x + @y * @y }

// This is rounded down.
pub inline fn Arrow.length(self) -> Int { @length_squared().isqrt() }

// This is positive for the arrows that point to the right or straight up, which span less than half
// a turn.
pub fn Arrow.lead(self) -> Int { @x * 4 * units.limit + @y }

// Whether both point the same way.
pub fn Arrow.is_in_line_with(self, other: Arrow) -> Bool {
  @cross(other) == 0 and (@lead() < 0) == (other.lead() < 0)
}

// Within that half, left turns add up to a left turn.
pub proof fn turns_add_up(a: Arrow, b: Arrow, c: Arrow) {
  require a.lead() >= 0 and b.lead() > 0 and c.lead() >= 0
  require a.cross(b) >= 0 and b.cross(c) >= 0

  claim a.cross(c) >= 0

  // Each factor on the right is at least 0.
  prove a.cross(c) * b.lead() == a.cross(b) * c.lead() + b.cross(c) * a.lead()
}
