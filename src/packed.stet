// A packed log, and the cuts through it.
import ./gauge { Stretch }
import ./patch { Patch }
import ./record { Record }
import ./shape { Bearing, Section }
import ./units { Distance, Tolerance }

// The sections and the stretches are in order of distance, from the first ring to the last.
pub data Log {
  record: Record,
  tolerance: Tolerance,
  sections: List<Section>,
  patches: List<Patch>,
  stretches: List<Stretch>,
} where sections.size > 0, stretches.size > 0

// The surface at one distance.
pub data Cut { section: Section, patches: List<Patch> }

// The distances have to be sorted.
pub fn Log.cuts(self, distances: [Distance]) -> List<Cut> {
  var cuts = List<Cut>()
  for i, patches in take patch.by_distance(@patches, distances) {
    cuts.push(Cut { section: shape.section_at(@sections, distances[i]), patches })
  }

  cuts
}

// Returns how far the surface is from the center at each bearing. They have to be sorted.
pub fn Cut.radii(self, bearings: [Bearing]) -> List<Int> {
  var radii = patch.lifts(@patches, @section.distance, bearings)
  for i, edit radius in radii { radius = max(radius + @section.radius_at(bearings[i]), 0) }
  radii
}
