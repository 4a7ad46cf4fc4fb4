// The packed surface of a log, as a radius for each distance and bearing around its center line.
//
// The surface is defined by this integer arithmetic, so every machine decodes the same one.
import math { tau }
import ./units { Coordinate, Distance, Point }

// A bearing counts steps counterclockwise from the x axis.
pub const turn = 1 << 20
pub type Bearing = Int where 0 <= it < turn

// A section has waves of 2 to 7 crests. A wave of 1 crest would only move the center.
pub const first_wave = 2
pub const wave_count = 6

pub data Wave { cosine: Coordinate, sine: Coordinate }

pub data Section {
  distance: Distance,
  center: Point,
  radius: Coordinate,
  waves: [Wave; wave_count],
}

// The fraction 1, in fixed point.
pub const one = 1 << 15

const table_size = 4096
type Sine = Int where -one <= it <= one

const sines: List<Sine> = List.filled_by(table_size, i => {
  (F64(one) * (tau * F64(i) / F64(table_size)).sin()).round().to_int_clamped(-one, one)
})

pub spec fn is_ordered(sections: [Section]) -> Bool {
  every i in 0..sections.size {
    every earlier in 0..i { sections[earlier].distance < sections[i].distance }
  }
}

// Interpolates between the stored sections, which are in order of distance. Beyond the first or the
// last, the log is taken to go on unchanged.
pub fn section_at(sections: [Section], distance: Distance) -> Section {
  require sections.size > 0

  index = sections.partition_point(section => section.distance < distance)
  before = sections[max(index - 1, 0)]
  after = sections[min(index, sections.size - 1)]
  if not (before.distance < distance <= after.distance) { return Section { ..before, distance } }

  (done, gap) = (distance - before.distance, after.distance - before.distance)
  var waves = before.waves
  for i, wave in after.waves {
    waves[i] = Wave {
      cosine: between(waves[i].cosine, wave.cosine, done, gap),
      sine: between(waves[i].sine, wave.sine, done, gap),
    }
  }

  Section {
    distance,
    center: Point {
      x: between(before.center.x, after.center.x, done, gap),
      y: between(before.center.y, after.center.y, done, gap),
    },
    radius: between(before.radius, after.radius, done, gap),
    waves,
  }
}

fn between(from: Coordinate, to: Coordinate, done: Distance, gap: Distance) -> Coordinate {
  require 0 < done <= gap

  claim min(from, to) <= result <= max(from, to)
  claim if done == gap { result == to }

  from + (to - from) * done / gap
}

// The radius that the waves alone give.
pub inline fn Section.radius_at(self, bearing: Bearing) -> Int {
  step = turn / table_size
  var total = 0
  for i, wave in @waves {
    phase = ((first_wave + i) * bearing + step / 2) / step
    total += wave.cosine * sines[(phase + table_size / 4) % table_size]
    total += wave.sine * sines[phase % table_size]
  }

  @radius + (total + one / 2).floor_div(one)
}

// The measuring direction of a point.
pub inline fn bearing_of(point: Point, center: Point) -> Bearing {
  angle = F64(point.y - center.y).atan2(F64(point.x - center.x))
  (angle * (F64(turn) / tau)).round().to_int_clamped(-turn / 2, turn / 2).floor_mod(turn)
}

// How far a point is from the center, rounded down.
pub inline fn radius_of(point: Point, center: Point) -> Int {
  (x, y) = (point.x - center.x, point.y - center.y)
  (x * x + y * y).isqrt()
}
