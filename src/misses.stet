// How far the scanned points are from the surface so far, as patches are added to it.
import parallel
import ./patch { Patch }
import ./scan { Ring }
import ./shape { Bearing, Section }
import ./units { Distance, Tolerance }

// One ring's points in order of bearing. A miss is positive if its point is outside the surface.
pub data Row { bearings: List<Bearing>, misses: List<Int> }

pub data Misses { distances: List<Distance>, rows: List<Row>, tolerance: Tolerance }

pub fn Misses.new(rings: [Ring], sections: [Section], tolerance: Tolerance) -> Misses {
  Misses {
    distances: rings.map(ring => ring.distance),
    rows: parallel.map(rings, ring => survey(ring, shape.section_at(sections, ring.distance))),
    tolerance,
  }
}

// Misses are rounded to whole micrometers, so the last one of the tolerance isn't used.
pub inline fn Misses.is_allowed(self, miss: Int) -> Bool { miss.abs() < @tolerance }

// Returns the indexes of the rings that have an overhang.
pub fn Misses.rings_with_overhangs(self) -> List<Int> {
  var rings = List<Int>()
  for ring, row in @rows {
    if @has_overhang(row) { rings.push(ring) }
  }

  rings
}

// Whether two points at one bearing of a ring are too far apart for any one radius to suit both.
// Patches move both alike, so only another center can change that.
fn Misses.has_overhang(self, row: Row) -> Bool {
  var low = 0, high = 0
  for i, miss in row.misses {
    if i == 0 or row.bearings[i] != row.bearings[i - 1] {
      (low, high) = (miss, miss)
      continue
    }

    (low, high) = (min(low, miss), max(high, miss))
    if not @is_allowed((high - low).ceil_div(2)) { return true }
  }

  false
}

// Heights are multiples of this where they can be, since those take fewer bits.
pub fn Misses.height_step(self) -> Tolerance { max(@tolerance / 4, 1) }

pub fn Misses.apply(edit self, patch: Patch) {
  (start, end) = patch.distance_range(@distances)
  for ring in start..end {
    distance = @distances[ring]
    edit row = @rows[ring]
    patch.each_bearing(row.bearings, i => {
      row.misses[i] -= patch.lift(distance, row.bearings[i])
    })
  }
}

fn survey(ring: Ring, section: Section) -> Row {
  var rays = ring.points.map(point => {
    (x, y) = (point.x - section.center.x, point.y - section.center.y)
    (shape.bearing_of(point, section.center), (x * x + y * y).isqrt())
  })

  rays.sort_by_int(ray => ray.0)
  Row {
    bearings: rays.map(ray => ray.0),
    misses: rays.map(((bearing, radius)) => radius - section.radius_at(bearing)),
  }
}
