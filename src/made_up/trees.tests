// Made-up logs with natural bark: bent, lobed, rough or knotty. Their lengths are in millimeters.
import math { pi, tau }
import random
import ../record { Record }
import ../scan { Ring, Scan }
import ../units { Coordinate, Point }

// A tree lies off the scanner's axis, with its first ring about this center. These are in
// micrometers.
pub const tree_center = Point { x: 500_000, y: -200_000 }
pub const tree_radius = 150_000

// The place that's this many micrometers from that center.
pub fn in_tree(x: Int, y: Int) -> Point { Point { x: tree_center.x + x, y: tree_center.y + y } }

// A bell-shaped swelling, which isn't the shape of a patch. It's a hollow if its height is
// negative.
pub data Knot { distance: F64, angle: F64, size: F64, height: F64 }

pub data Tree {
  ring_count: Int = 60,
  ring_gap: Int = 10,
  point_count: Int = 90,
  bow: F64 = 0.0,  // How far the middle of the log is from the line between its ends.
  oval: F64 = 0.0,
  lobes: F64 = 0.0,
  taper: F64 = 0.0,
  twist: F64 = 0.0,  // In radians, from end to end.
  noise: F64 = 0.0,
  knots: List<Knot> = [],
}

pub fn Tree.scan(self, seed: Int = 0) -> Scan {
  var rng = random.new(seed), rings = List<Ring>()
  length = (@ring_count - 1) * @ring_gap
  for i in 0..@ring_count {
    distance = F64(i * @ring_gap)
    share = distance / F64(max(length, 1))
    x = F64(tree_center.x) / 1000.0 + @bow * (pi * share).sin()
    y = F64(tree_center.y) / 1000.0 + @bow / 8.0 * (tau * share).sin()
    points = List.filled_by(@point_count, k => {
      angle = tau * (F64(k) + 0.5 * rng.float()) / F64(@point_count)
      radius = @radius(distance, share, angle) + @noise * rng.normal()
      Point { x: micrometers(x + radius * angle.cos()), y: micrometers(y + radius * angle.sin()) }
    })

    rings.push(Ring { distance: micrometers(distance), points })
  }

  Scan { record: Record { label: "log {seed}", length: length * 1000 }, rings }
}

fn Tree.radius(self, distance: F64, share: F64, angle: F64) -> F64 {
  turned = angle - @twist * share
  var radius = F64(tree_radius) / 1000.0
    - @taper * share
    + @oval * (2.0 * turned).cos()
    + @lobes * (5.0 * turned).sin()
  for knot in @knots {
    across = 300.0 * ((angle - knot.angle) / 2.0).sin()
    radius += knot.height * (-((distance - knot.distance).hypot(across) / knot.size).powi(2)).exp()
  }

  radius
}

pub fn micrometers(millimeters: F64) -> Coordinate {
  (millimeters * 1000.0).round().to_int() else panic("a made-up log is small")
}
