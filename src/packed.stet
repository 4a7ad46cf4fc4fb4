// A packed log, and the slices through it.
import ./cap { Band, Cap }
import ./gauge { Stretch }
import ./patch { Patch }
import ./record { Record, Station }
import ./shape { Bearing, Section }
import ./units { Diameter, Distance, Span, Tolerance }

// The sections and the stretches are in order of distance, from the first ring to the last.
pub data Log {
  record: Record,
  tolerance: Tolerance,
  sections: List<Section>,
  patches: List<Patch>,
  caps: List<Cap>,
  stretches: List<Stretch>,
} where sections.size > 0, stretches.size > 0

// The surface at one distance.
pub data Slice { section: Section, patches: List<Patch>, band: Band }

pub spec fn Log.is_ordered(self) -> Bool {
  shape.is_ordered(@sections) and gauge.is_ordered(@stretches)
}

// Returns the distance itself, unless it's beyond the first or the last ring.
pub fn Log.nearest_scanned(self, distance: Distance) -> Distance {
  distance.clamp(@stretches[0].first, @stretches[@stretches.size - 1].last)
}

// The first ring, the stations and the last ring, in order of distance.
pub fn Log.landmarks(self) -> List<Station> {
  var places = copy @record.stations
  for distance in [@nearest_scanned(0), @nearest_scanned(@record.length)] {
    if not places.any(place => place.distance == distance) {
      places.push(Station { distance, name: "" })
    }
  }

  places.sorted_by(place => place.distance)
}

// The cautious minimum diameter. Beyond the first or the last ring, it's that ring's.
pub fn Log.diameter(self, distance: Distance) -> Diameter {
  gauge.diameter_at(@stretches, distance)
    else gauge.diameter_at(@stretches, @nearest_scanned(distance))
    else panic("the stretches are in order")
}

// Whether this is the log's slice at a distance.
pub spec fn Log.has_slice(self, distance: Distance, slice: Slice) -> Bool {
  slice.section == shape.section_at(@sections, distance)
    and slice.section.distance == distance
    and slice.patches == @patches.filter(oval => oval.touches(Span.at(distance)))
    and slice.band == cap.band_at(@caps, distance)
}

pub fn Log.slice(self, distance: Distance) -> Slice {
  claim @has_slice(distance, result)

  @slices([distance])[0]
}

// The distances have to be sorted.
pub fn Log.slices(self, distances: [Distance]) -> List<Slice> {
  claim result.size == distances.size
  claim if distances.is_sorted() {
    every i in 0..distances.size { @has_slice(distances[i], result[i]) }
  }

  bands = cap.bands(@caps, distances)
  var slices = List<Slice>()
  for i, patches in take patch.by_span(@patches, distances.map(distance => Span.at(distance))) {
    invariant slices.size == i
    invariant if distances.is_sorted() {
      every k in 0..i { @has_slice(distances[k], slices[k]) }
    }

    slices.push(Slice {
      section: shape.section_at(@sections, distances[i]),
      patches,
      band: bands[i],
    })
  }

  slices
}

// How far the surface is from the center, as FORMAT.md defines it.
pub spec fn Log.radius(self, distance: Distance, bearing: Bearing) -> Int {
  waves = shape.section_at(@sections, distance).radius_at(bearing)
  capped_radius(waves, patch.total_lift(@patches, distance, bearing), cap.band_at(@caps, distance))
}

pub spec fn capped_radius(waves: Int, lift: Int, band: Band) -> Int {
  min(max(max(waves + lift, 0), max(waves, 0) + band.low), max(waves, 0) + band.high)
}

// Returns how far the surface is from the center at each bearing. They have to be sorted.
pub fn Slice.radii(self, bearings: [Bearing]) -> List<Int> {
  claim result.size == bearings.size

  claim if bearings.is_sorted() {
    every i in 0..bearings.size {
      lift = patch.total_lift(@patches, @section.distance, bearings[i])
      result[i] == capped_radius(@section.radius_at(bearings[i]), lift, @band)
    }
  }

  // The surface is in the band, and no farther from the waves than the patches take it.
  claim if bearings.is_sorted() {
    every i in 0..bearings.size {
      lift = patch.total_lift(@patches, @section.distance, bearings[i])
      height = result[i] - max(@section.radius_at(bearings[i]), 0)
      @band.low <= height <= @band.high and min(lift, 0) <= height <= max(lift, 0)
    }
  }

  var radii = patch.lifts(@patches, @section.distance, bearings)
  for i, edit radius in radii {
    waves = @section.radius_at(bearings[i])
    bare = max(waves, 0)
    radius = bare + (max(waves + radius, 0) - bare).clamp(@band.low, @band.high)
  }

  radii
}

// A slice shows the log's own surface, whether it was taken alone or with others.
pub proof fn slice_shows_surface(log: Log, distance: Distance, slice: Slice, bearing: Bearing) {
  require log.has_slice(distance, slice)

  spec lift = patch.total_lift(slice.patches, distance, bearing)
  claim capped_radius(slice.section.radius_at(bearing), lift, slice.band)
    == log.radius(distance, bearing)

  patch.others_lift_nothing(log.patches, Span.at(distance), distance, bearing)
}
