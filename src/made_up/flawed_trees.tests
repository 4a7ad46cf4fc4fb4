// Trees with flaws that are hard to pack. Each flaw is in the side that faces along the x axis.
import random
import ../record { Record }
import ../scan { Scan }
import ../units { Point }
import ./trees { Knot, Tree, in_tree, tree_radius }

// What may be in a ring's way. A crack's points crowd into nearly one direction, so that it suits
// few centers. Slits lie side by side, and block each center that's level with one.
pub type Flaw = crack(CrackPoints) | slits(SlitsEachSide)
type CrackPoints = Int where 0 <= it <= 60
type SlitsEachSide = Int where 0 <= it <= 16

// Each goes with a number that picks its ring.
pub type Flaws = List<(u8, Flaw)> where 1 <= it.size <= 12

pub fn Flaw.points(self, edit rng: random.Rng) -> List<Point> {
  match self {
    :crack(count) =>
      List.filled_by(count, _ => in_tree(tree_radius - rng.below(60_000), rng.below(200)))
    :slits(count) => List.filled_by(4 * count + 2, i => {
      in_tree(tree_radius - 5000 - 10_000 * (i % 2), 250 * (i / 2 - count))
    })
  }
}

// One ring of a cracked tree, which is up to 25 mm off the line of the others.
pub data CrackedRing { crack_points: CrackPoints, offset: i8 }
pub type CrackedRings = List<CrackedRing> where 1 <= it.size <= 40

pub fn cracked_scan(rings: [CrackedRing], seed: Int) -> Scan {
  var rng = random.new(seed)
  var scan = Tree { ring_count: rings.size, point_count: 24, noise: 0.3 }.scan(seed)
  for i, ring in rings {
    edit points = scan.rings[i].points
    points.append(Flaw.crack(ring.crack_points).points(edit rng))
    for edit point in points { point.y += 200 * Int(ring.offset) }
  }

  scan
}

// The points of a ring that's blocked from every center.
pub fn solid_disc() -> List<Point> {
  List
    .filled_by(31 * 31, i => Point { x: 1000 * (i % 31 - 15), y: 1000 * (i / 31 - 15) })
    .filter(point => point.x * point.x + point.y * point.y <= 15_000 * 15_000)
}

// A short tree with a knot and a kerf, whose rings are unevenly spaced. Its lengths are in
// millimeters.
pub data RoughTree {
  gaps: List<Gap> where it.size <= 4,
  point_count: Int where 8 <= it <= 60,
  roughness: Int where 0 <= it <= 5,
  knot_height: Int where -60 <= it <= 60,
  kerf_depth: Int where 0 <= it <= 140,
  seed: u8,
}

type Gap = Int where 1 <= it <= 80

pub fn RoughTree.scan(self) -> Scan {
  var rng = random.new(@seed)
  knot = Knot { distance: 20.0 * rng.float(), angle: 2.0, size: 20.0, height: F64(@knot_height) }
  tree = Tree {
    ring_count: @gaps.size + 1,
    point_count: @point_count,
    noise: F64(@roughness),
    knots: [knot],
  }

  var rings = tree.scan(@seed).rings
  for i, edit ring in rings {
    ring.distance = 1000 * @gaps[..i].sum()
    for depth in 0..@kerf_depth by 15 {
      for side in [-1, 1] {
        x = tree_radius - 1000 * depth
        ring.points.push(in_tree(x, side * x / 25 + rng.below(500)))
      }
    }
  }

  Scan { record: Record { label: "a", length: 1000 * @gaps.sum() }, rings }
}
