part of overlap

spec fn Area.has(self, distance: Distance, bearing: Bearing) -> Bool {
  @span.first <= distance <= @span.last and @from <= bearing <= @to
}

proof fn lift_is_between(oval: Patch, area: Area, distance: Distance, bearing: Bearing) {
  require area.has(distance, bearing)

  spec inner = oval.lift_at(area.along(oval).near, area.around(oval).near)
  spec outer = oval.lift_at(area.along(oval).far, area.around(oval).far)
  claim min(inner, outer) <= oval.lift(distance, bearing) <= max(inner, outer)

  (along, around) = (area.along(oval), area.around(oval))
  here = (
    patch.remoteness(distance - oval.distance, oval.length),
    patch.remoteness(patch.bearing_offset(oval.bearing, bearing), oval.width),
  )
  along_is_between(oval, area, distance)
  around_is_between(oval, area, bearing)
  patch.lift_fades(oval, (along.near, around.near), here)
  patch.lift_fades(oval, here, (along.far, around.far))
}

proof fn along_is_between(oval: Patch, area: Area, distance: Distance) {
  require area.span.first <= distance <= area.span.last

  claim area.along(oval).near
    <= patch.remoteness(distance - oval.distance, oval.length)
    <= area.along(oval).far
}

proof fn around_is_between(oval: Patch, area: Area, bearing: Bearing) {
  require area.from <= bearing <= area.to

  spec here = patch.bearing_offset(oval.bearing, bearing)
  claim area.around(oval).near <= patch.remoteness(here, oval.width) <= area.around(oval).far

  middle = (area.from + area.to) / 2
  offset = patch.bearing_offset(oval.bearing, middle).abs()
  patch.remoteness_grows(max(offset - (area.to - middle), 0), here, oval.width)
  patch.remoteness_grows(here, offset + (area.to - middle), oval.width)
}
