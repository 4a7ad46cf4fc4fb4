part of patch

pub proof fn others_lift_nothing(
  patches: [Patch],
  span: Span,
  distance: Distance,
  bearing: Bearing,
) {
  require span.first <= distance <= span.last

  claim total_lift(patches.filter(patch => patch.touches(span)), distance, bearing)
    == total_lift(patches, distance, bearing)
}

// A patch fades away from its middle.
pub proof fn remoteness_grows(near: Int, far: Int, code: LengthCode) {
  require near.abs() <= far.abs() <= 1 << 30

  claim remoteness(near, code) <= remoteness(far, code)
}

pub proof fn lift_fades(patch: Patch, near: (Fraction, Fraction), far: (Fraction, Fraction)) {
  require near.0 <= far.0 and near.1 <= far.1

  claim if patch.height >= 0 {
    patch.lift_at(near.0, near.1) >= patch.lift_at(far.0, far.1)
  } else {
    patch.lift_at(near.0, near.1) <= patch.lift_at(far.0, far.1)
  }

  // Each product in `falloff` grows with nearness, and the height scales the result.
  (most, least) = (max(one - near.0 - near.1, 0), max(one - far.0 - far.1, 0))
  product_grows(least, least, most, most)
  product_grows(least * least / one, least, most * most / one, most)
  product_grows(least * least / one * least / one, least, most * most / one * most / one, most)
  (inner, outer) = (falloff(near.0, near.1, patch.fullness), falloff(far.0, far.1, patch.fullness))
  prove outer <= inner by { cases patch.fullness }
  mul_monotonic(outer, inner, patch.height.abs())
}
