// Made-up logs whose rings all have the same shape. Their lengths are in millimeters.
import math { pi, tau }
import random
import ../record { Record }
import ../scan { Ring, Scan }
import ../units { Point }
import ./trees { micrometers }

// A width is a share of the thickness, so flat wood is up to six times as deep as it's wide.
pub type WidthPercent = Int where 17 <= it <= 100

pub type Outline =
  | oval(WidthPercent)
  | hewn(WidthPercent)
  | hewn_on_one_side(WidthPercent)
  | squared(WidthPercent)
  | split(Split)

// Each wall has a point every 3 mm.
pub data Split {
  width: Int where 0 <= it <= 60,
  depth_percent: Int where 1 <= it <= 99,  // Of the way from its lips to the heart.
  is_wedge: Bool = true,
}

pub data Even {
  outline: Outline,
  thickness: Int where 120 <= it <= 500 = 400,
  rise: Int where 0 <= it <= 100 = 0,  // Of a flat arch.
  rise_degrees: Int where 0 <= it < 360 = 0,
  facing_degrees: Int where 0 <= it < 360 = 0,
  twist_degrees: Int where 0 <= it <= 90 = 0,  // From end to end.
  ring_count: Int where 3 <= it <= 16 = 5,
  ring_gap: Int where 10 <= it <= 500 = 250,
  point_count: Int where 90 <= it <= 360 = 90,
  is_staggered: Bool = false,  // Whether each ring's points are at other places on the outline.
  noise_tenths: Int where 0 <= it <= 4 = 3,
  seed: u8 = 0,
}

pub fn Even.scan(self) -> Scan {
  var rng = random.new(@seed)
  rings = List.filled_by(@ring_count, i => {
    angle = (F64(@facing_degrees) + F64(@twist_degrees * i) / F64(@ring_count - 1)).to_radians()
    heart = @heart(i)
    points = @places(if @is_staggered { rng.float() } else { 0.0 }).map(((x, y)) => Point {
      x: @scanned(F64(heart.x) / 1000.0 + x * angle.cos() - y * angle.sin(), edit rng),
      y: @scanned(F64(heart.y) / 1000.0 + x * angle.sin() + y * angle.cos(), edit rng),
    })

    Ring { distance: 1000 * @ring_gap * i, points }
  })

  Scan { record: Record { label: "a", length: 1000 * @ring_gap * (@ring_count - 1) }, rings }
}

pub fn Even.heart(self, ring: Int) -> Point {
  upward = F64(@rise_degrees).to_radians()
  Point {
    x: micrometers(@height(ring) * upward.cos()),
    y: micrometers(@height(ring) * upward.sin()),
  }
}

// The true rise from one ring to another. The true wander is 0.
pub fn Even.rise_between(self, first: Int, last: Int) -> F64 {
  (run, climb) = (F64(@ring_gap * (last - first)), @height(last) - @height(first))
  var rise = 0.0
  for i in first..last {
    area = (@height(i) - @height(first)) * run - climb * F64(@ring_gap * (i - first))
    rise = max(rise, area / run.hypot(climb))
  }

  rise
}

fn Even.height(self, ring: Int) -> F64 {
  F64(@rise) * (pi * F64(ring) / F64(@ring_count - 1)).sin()
}

// The outline is made from a circle's points.
fn Even.places(self, stagger: F64) -> List<(F64, F64)> {
  radius = F64(@thickness) / 2.0
  circle = List.filled_by(@point_count, k => {
    angle = tau * (F64(k) + stagger) / F64(@point_count)
    (radius * angle.cos(), radius * angle.sin())
  })

  match @outline {
    :oval(percent) => circle.map(((x, y)) => (x * F64(percent) / 100.0, y))
    :hewn(percent) => {
      face = radius * F64(percent) / 100.0
      circle.map(((x, y)) => (x.clamp(-face, face), y))
    }
    :hewn_on_one_side(percent) => {
      face = radius * (1.0 - F64(percent) / 50.0)
      shrink = if face > 0.0 { (1.0 - (face / radius).powi(2)).sqrt() } else { 1.0 }

      // The log twists about the centroid of the wood that's left.
      half = (face / radius).acos()
      middle = 4.0 * radius * half.sin().powi(3) / (3.0 * (2.0 * half - (2.0 * half).sin()))
      circle.map(((x, y)) => (max(x, face) - middle, if x < face { y * shrink } else { y }))
    }
    :squared(percent) => circle.map(((x, y)) => {
      stretch = radius / max(x.abs(), y.abs())
      (x * stretch * F64(percent) / 100.0, y * stretch)
    })
    :split(split) =>
      circle.filter(((x, y)) => x < 0.0 or y.abs() > F64(split.width) / 2.0) + split.walls(radius)
  }
}

fn Split.walls(self, radius: F64) -> List<(F64, F64)> {
  half = F64(@width) / 2.0
  lip = (radius * radius - half * half).sqrt()
  depth = lip * F64(@depth_percent) / 100.0
  var places = List<(F64, F64)>(), down = 0.0
  while down < depth {
    aside = if @is_wedge { half * (1.0 - down / depth) } else { half }
    places.append([(lip - down, -aside), (lip - down, aside)])
    down += 3.0
  }

  places
}

// The scanner gives tenths of a millimeter.
fn Even.scanned(self, place: F64, edit rng: random.Rng) -> Int {
  micrometers((place * 10.0 + F64(@noise_tenths) * (2.0 * rng.float() - 1.0)).round() / 10.0)
}
