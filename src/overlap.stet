// Bounds what overlapping patches add up to, at every place in a part of a log.
part proofs/overlap

import ./cap { Band }
import ./patch { Fraction, Patch }
import ./shape { Bearing, one, turn }
import ./units { Distance, Span }

// How many times one search may look at a patch. Where patches are too many for that, a cap costs
// little beside them.
const most_looks = 2000

data Area { span: Span, from: Bearing, to: Bearing } where from <= to

// A true answer is sure. A false one may just mean that the search gave up.
pub fn stays_within(patches: [Patch], span: Span, band: Band) -> Bool {
  claim if result { is_within(patches, span, band) }

  var looks = most_looks
  area_stays_within(patches, Area { span, from: 0, to: turn - 1 }, band, edit looks)
}

pub spec fn is_within(patches: [Patch], span: Span, band: Band) -> Bool {
  every distance: Distance {
    every bearing: Bearing {
      if span.first <= distance <= span.last {
        band.low <= patch.total_lift(patches, distance, bearing) <= band.high
      }
    }
  }
}

// Adds up each patch's least and most lift in the area. If that's too rough, tries each half.
fn area_stays_within(patches: [Patch], area: Area, band: Band, edit looks: Int) -> Bool {
  claim if result {
    every distance: Distance {
      every bearing: Bearing {
        if area.has(distance, bearing) {
          band.low <= patch.total_lift(patches, distance, bearing) <= band.high
        }
      }
    }
  }

  if looks < patches.size { return false }
  looks -= patches.size
  var least = 0, most = 0, doubt_along = 0, doubt_around = 0
  for at, oval in patches {
    invariant every distance: Distance {
      every bearing: Bearing {
        if area.has(distance, bearing) {
          least <= patch.total_lift(patches[..at], distance, bearing) <= most
        }
      }
    }

    (along, around) = (area.along(oval), area.around(oval))
    (inner, outer) = (oval.lift_at(along.near, around.near), oval.lift_at(along.far, around.far))
    prove every distance: Distance {
      every bearing: Bearing {
        if area.has(distance, bearing) {
          min(inner, outer) <= oval.lift(distance, bearing) <= max(inner, outer)
        }
      }
    } by {
      lift_is_between(oval, area, distance, bearing)
    }

    (least, most) = (least + min(inner, outer), most + max(inner, outer))
    doubt_along += (inner - oval.lift_at(along.far, around.near)).abs()
    doubt_around += (inner - oval.lift_at(along.near, around.far)).abs()
  }

  if band.low <= least and most <= band.high { return true }
  if most < band.low or band.high < least { return false }
  (first, second) = (if doubt_along > doubt_around {
    area.halves_along()
  } else {
    area.halves_around()
  }) else return false

  area_stays_within(patches, first, band, edit looks)
    and area_stays_within(patches, second, band, edit looks)
}

// No place in an area is less or more remote than this from a patch's middle, in one direction.
data Remoteness { near: Fraction, far: Fraction }

fn Area.along(self, oval: Patch) -> Remoteness {
  (start, end) = (@span.first - oval.distance, @span.last - oval.distance)
  Remoteness {
    near: patch.remoteness(0.clamp(start, end), oval.length),
    far: patch.remoteness(max(-start, end), oval.length),
  }
}

fn Area.around(self, oval: Patch) -> Remoteness {
  middle = (@from + @to) / 2
  offset = patch.bearing_offset(oval.bearing, middle).abs()
  Remoteness {
    near: patch.remoteness(max(offset - (@to - middle), 0), oval.width),
    far: patch.remoteness(offset + (@to - middle), oval.width),
  }
}

fn Area.halves_along(self) -> (Area, Area)? {
  if @span.first == @span.last { return none }
  middle = (@span.first + @span.last) / 2
  (
    Area { ..self, span: Span { ..@span, last: middle } },
    Area { ..self, span: Span { ..@span, first: middle + 1 } },
  )
}

fn Area.halves_around(self) -> (Area, Area)? {
  if @from == @to { return none }
  middle = (@from + @to) / 2
  (Area { ..self, to: middle }, Area { ..self, from: middle + 1 })
}
