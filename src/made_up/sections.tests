// Made-up sections, for tests that need no scan. Their lengths are in micrometers.
import ../shape { Section, Wave, wave_count }
import ../units { Coordinate, Distance, Point }

pub const origin = Point { x: 0, y: 0 }

// A section with no waves.
pub fn circle(distance: Distance, radius: Coordinate, center: Point = origin) -> Section {
  Section { distance, center, radius, waves: [Wave { cosine: 0, sine: 0 }; wave_count] }
}
