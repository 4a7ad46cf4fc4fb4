// Made-up logs with smooth bark and one cut, a kerf or a crack. Their lengths are in millimeters.
import math { pi, tau }
import random
import ../record { Record }
import ../scan { Ring, Scan }
import ../units { Distance, Point }
import ./trees { micrometers }

pub data Seasoned {
  radius: Int where 60 <= it <= 200 = 150,  // Where the log is thinnest.
  oval_percent: Int where 0 <= it <= 25 = 0,  // How much thicker it is the other way.
  bow: Int where 0 <= it <= 300 = 0,  // How far the middle would be bent, if it were 3 m long.
  ring_count: Int where 1 <= it <= 12 = 5,
  ring_gap: Int where 5 <= it <= 50 = 10,
  point_count: Int where 24 <= it <= 360 = 72,
  roughness_tenths: Int where 0 <= it <= 5 = 0,
  width: Int where 0 <= it <= 20 = 12,  // A crack has none, and just one wall.
  is_wedge: Bool = true,                // Whether the walls run toward the heart, or side by side.
  has_floor: Bool = false,
  depth_percent: Int where 1 <= it <= 99 = 60,
  facing_degrees: Int where 0 <= it < 360 = 0,
  whole_before: Int where 0 <= it <= 4 = 0,  // How many rings at each end aren't cut.
  whole_after: Int where 0 <= it <= 4 = 0,
  seed: u8 = 0,
}

pub fn Seasoned.scan(self) -> Scan {
  var rng = random.new(@seed)
  rings = List.filled_by(@ring_count, i => {
    distance = 1000 * @ring_gap * i
    is_cut = @whole_before <= i < @ring_count - @whole_after
    var points = List<Point>()
    for k in 0..@point_count {
      angle = tau * (F64(k) + 0.3 * rng.float()) / F64(@point_count)
      radius = @bark_radius(angle) + @wobble(edit rng)
      if is_cut and @beside_cut(angle) < 0.0 { continue }
      points.push(@place(distance, radius * angle.cos(), radius * angle.sin()))
    }

    if is_cut { points.append(@cut_points(distance, edit rng)) }
    Ring { distance, points }
  })

  Scan { record: Record { label: "a", length: 1000 * @ring_gap * (@ring_count - 1) }, rings }
}

// The rings' distances, and those halfway between.
pub fn Seasoned.distances(self) -> List<Distance> {
  List.filled_by<Distance>(2 * @ring_count - 1, i => 500 * @ring_gap * i)
}

// A point for each degree of the true bark that's over 10 mm to the side of the cut.
pub fn Seasoned.sound_bark(self, distance: Distance) -> List<Point> {
  List
    .filled_by(360, degrees => F64(degrees).to_radians())
    .filter(angle => @beside_cut(angle) > 10.0)
    .map(angle => {
      @place(distance, @bark_radius(angle) * angle.cos(), @bark_radius(angle) * angle.sin())
    })
}

pub fn Seasoned.heart(self, distance: Distance) -> Point { @place(distance, 0.0, 0.0) }

// How far the bark at an angle about the heart is to the side of the cut.
pub fn Seasoned.beside_cut(self, angle: F64) -> F64 {
  turned = angle - @facing()
  share = if turned.cos() > 0.0 { turned.sin().abs() } else { 1.0 }
  @bark_radius(angle) * share - F64(@width) / 2.0
}

fn Seasoned.facing(self) -> F64 { F64(@facing_degrees).to_radians() }

fn Seasoned.bark_radius(self, angle: F64) -> F64 {
  F64(@radius) / (angle.cos() / (1.0 + F64(@oval_percent) / 100.0)).hypot(angle.sin())
}

// Each wall has a point every 3 mm, and so may the floor.
fn Seasoned.cut_points(self, distance: Distance, edit rng: random.Rng) -> List<Point> {
  outer = @bark_radius(@facing())
  inner = outer * (1.0 - F64(@depth_percent) / 100.0)
  var places = List<(F64, F64)>()
  for side in (if @width == 0 { [0.0][..] } else { [-1.0, 1.0][..] }) {
    angle = @facing() + side * (F64(@width) / 2.0 / outer).asin()
    lip = @bark_radius(angle) * (angle - @facing()).cos()
    var out = lip - 3.0
    while out >= inner {
      places.push((out, side * @half_width(out / lip) + @wobble(edit rng)))
      out -= 3.0
    }
  }

  var across = 1.5 - @half_width(inner / outer)
  while @has_floor and across < @half_width(inner / outer) {
    places.push((inner + @wobble(edit rng), across))
    across += 3.0
  }

  (cosine, sine) = (@facing().cos(), @facing().sin())
  places.map(
    ((out, side)) => @place(distance, out * cosine - side * sine, out * sine + side * cosine)
  )
}

fn Seasoned.half_width(self, share_of_radius: F64) -> F64 {
  F64(@width) / 2.0 * if @is_wedge { share_of_radius } else { 1.0 }
}

fn Seasoned.wobble(self, edit rng: random.Rng) -> F64 {
  F64(@roughness_tenths) / 10.0 * (2.0 * rng.float() - 1.0)
}

// Takes a place about the heart. The scanner gives tenths of a millimeter.
fn Seasoned.place(self, distance: Distance, x: F64, y: F64) -> Point {
  bend = F64(@bow) * (pi * (F64(distance) / 3_000_000.0 + 0.3)).sin()
  Point {
    x: micrometers(((x + bend / 3.0) * 10.0).round() / 10.0),
    y: micrometers(((y + bend) * 10.0).round() / 10.0),
  }
}
