part of pins

spec fn passes_by(pins: [Patch], distance: Distance) -> Bool {
  every pin in pins { not pin.touches(units.Span.at(distance)) }
}

proof fn lifts_one_bearing(pin: Patch, bearing: Bearing) {
  require pin.fullness == 1
  require bearing == pin.bearing
    or patch.bearing_offset(pin.bearing, bearing).abs() >= patch.reach(pin.width)

  claim pin.lift(pin.distance, bearing) == if bearing == pin.bearing { pin.height } else { 0 }
}

// Pins that pass a ring by don't undo the mending of it.
proof fn both_mend(pins: [Patch], others: [Patch], left: Misses, ring: Int) {
  require 0 <= ring < left.rows.size and left.is_sound()

  spec (count, distance) = (left.rows[ring].bearings.size, left.distances[ring])

  require mends(pins, left, ring, count) and passes_by(others, distance)

  claim mends(pins + others, left, ring, count) and mends(others + pins, left, ring, count)

  prove every k in 0..count {
    patch.total_lift(others, distance, left.rows[ring].bearings[k]) == 0
  } by {
    patch.others_lift_nothing(
      others,
      units.Span.at(distance),
      distance,
      left.rows[ring].bearings[k],
    )
  }
}
