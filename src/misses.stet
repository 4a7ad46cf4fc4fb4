// How far the scanned points are from the surface so far, as patches are added to it.
import parallel
import ./cuts { Cuts }
import ./patch { Patch }
import ./scan { Ring }
import ./shape { Bearing, Section }
import ./units { Distance, Point, Tolerance }

const shallow = 6 * units.millimeter

// One ring's points in order of bearing. A miss is positive if its point is outside the surface.
pub data Row { bearings: List<Bearing>, misses: List<Int> }

// Each ring has its cuts too, which are none until they've been looked for.
pub data Misses {
  distances: List<Distance>,
  rows: List<Row>,
  cuts: List<Cuts>,
  tolerance: Tolerance,
}

pub spec fn Row.is_sound(self) -> Bool { @bearings.is_sorted() and @misses.size == @bearings.size }

// The rings are in order, and each has a row.
pub spec fn Misses.is_sound(self) -> Bool {
  @rows.size == @distances.size
    and (every row in @rows { row.is_sound() })
    and every i in 0..@distances.size {
      every k in 0..i { @distances[k] < @distances[i] }
    }
}

// Each point is in the row, with what the waves alone miss it by.
pub spec fn Row.surveys(self, ring: Ring, section: Section) -> Bool {
  @is_sound() and every point in ring.points {
    any k in 0..@bearings.size {
      @bearings[k] == shape.bearing_of(point, section.center)
        and @misses[k] == shape.radius_of(point, section.center) - section.radius_at(@bearings[k])
    }
  }
}

pub spec fn Misses.surveys(self, rings: [Ring], sections: [Section], tolerance: Tolerance) -> Bool {
  @tolerance == tolerance
    and @distances.size == rings.size
    and @rows.size == rings.size
    and sections.size > 0
    and every i in 0..rings.size {
      @distances[i] == rings[i].distance
        and @rows[i].surveys(rings[i], shape.section_at(sections, rings[i].distance))
    }
}

// These are the misses that are left of `before` once the patches are added.
pub spec fn Misses.is_left_by(self, before: Misses, patches: [Patch]) -> Bool {
  @tolerance == before.tolerance
    and @distances == before.distances
    and @rows.size == before.rows.size
    and @rows.size == @distances.size
    and every i in 0..@rows.size { @rows[i].is_left_by(before.rows[i], patches, @distances[i]) }
}

pub spec fn Row.is_left_by(self, before: Row, patches: [Patch], distance: Distance) -> Bool {
  @bearings == before.bearings
    and @misses.size == @bearings.size
    and before.misses.size == @bearings.size
    and every k in 0..@bearings.size {
      @misses[k] == before.misses[k] - patch.total_lift(patches, distance, @bearings[k])
    }
}

// One radius can suit all of the points at each bearing.
pub spec fn Row.is_clear(self, tolerance: Tolerance) -> Bool {
  @is_sound() and every i in 0..@bearings.size {
    every k in 0..i {
      if @bearings[k] == @bearings[i] {
        2 - 2 * tolerance <= @misses[i] - @misses[k] <= 2 * tolerance - 2
      }
    }
  }
}

pub spec fn Misses.is_clear(self) -> Bool {
  every row in @rows { row.is_clear(@tolerance) }
}

pub fn Misses.new(rings: [Ring], sections: [Section], tolerance: Tolerance) -> Misses {
  require sections.size > 0

  claim result.surveys(rings, sections, tolerance)

  Misses {
    distances: rings.map(ring => ring.distance),
    rows: parallel.map(rings, ring => survey(ring, shape.section_at(sections, ring.distance))),
    cuts: List.filled(rings.size, Cuts {}),
    tolerance,
  }
}

// Leaves out the cuts' points, apart from shallow ones, which may be the edge of a hollow.
pub fn Misses.of_bark(self) -> Misses {
  rows = List.filled_by(@rows.size, ring => {
    var bark = Row { bearings: [], misses: [] }
    for i, bearing in @rows[ring].bearings {
      if @cuts[ring].is_bark(bearing) or @rows[ring].misses[i] > -shallow {
        bark.bearings.push(bearing)
        bark.misses.push(@rows[ring].misses[i])
      }
    }

    bark
  })

  Misses { ..self, rows }
}

// Misses are rounded to whole micrometers, so the last one of the tolerance isn't used.
pub inline fn Misses.is_allowed(self, miss: Int) -> Bool { miss.abs() < @tolerance }

// Returns the indexes of the rings that have an overhang.
pub fn Misses.rings_with_overhangs(self) -> List<Int> {
  claim if result.is_empty() and (every row in @rows { row.is_sound() }) { @is_clear() }

  var rings = List<Int>()
  for ring, row in @rows {
    if @has_overhang(row) { rings.push(ring) }
  }

  rings
}

// Whether two points at one bearing of a ring are too far apart for any one radius to suit both.
// Patches move both alike, so only another center can change that.
fn Misses.has_overhang(self, row: Row) -> Bool {
  claim if row.is_sound() and not result { row.is_clear(@tolerance) }

  var low = 0, high = 0
  for i, miss in row.misses {
    invariant if row.is_sound() {
      every k in 0..i {
        if row.bearings[k] == row.bearings[i - 1] { low <= row.misses[k] <= high }
      }
    }

    invariant if row.is_sound() {
      every j in 0..i {
        every k in 0..j {
          if row.bearings[k] == row.bearings[j] {
            2 - 2 * @tolerance <= row.misses[j] - row.misses[k] <= 2 * @tolerance - 2
          }
        }
      }
    }

    if i == 0 or row.bearings[i] != row.bearings[i - 1] {
      (low, high) = (miss, miss)
      continue
    }

    (low, high) = (min(low, miss), max(high, miss))
    if not @is_allowed((high - low).ceil_div(2)) { return true }
  }

  false
}

// Heights are multiples of this where they can be, since those take fewer bits.
pub fn Misses.height_step(self) -> Tolerance { max(@tolerance / 4, 1) }

// How many more points a patch brings within the tolerance, and how many it touches.
//
// Between the points, a patch that raises a cut could stand out of it, and so could the pin for a
// point that's been sunk too far. Caps cut those off, but not beside a real knot, where they're
// risky. The counts stop at the first ring with a risk.
pub data Effect { saved: Int, touched: Int, is_risky: Bool }

pub fn Misses.effect_of(self, oval: Patch, is_in_cut: Bool) -> Effect {
  (start, end) = oval.distance_range(@distances)
  var saved = 0, touched = 0, is_risky = false
  for ring in start..end {
    row = @rows[ring]
    is_by_knot =
      is_in_cut and @cuts[max(ring - 1, 0)..min(ring + 2, @cuts.size)].any(found => found.has_knot)
    oval.each_bearing(row.bearings, i => {
      after = row.misses[i] - oval.lift(@distances[ring], row.bearings[i])
      saved += Int(@is_allowed(after)) - Int(@is_allowed(row.misses[i]))
      touched += 1
      if is_by_knot and (oval.height > 0 or after >= max(@tolerance, row.misses[i] + 1)) {
        is_risky = true
      }
    })

    if is_risky { break }
  }

  Effect { saved, touched, is_risky }
}

pub fn Misses.apply(edit self, oval: Patch) {
  claim if (old self).is_sound() { @is_left_by(old self, [oval]) }

  (start, end) = oval.distance_range(@distances)
  for ring in start..end {
    invariant @tolerance == old @tolerance
      and @distances == old @distances
      and @rows.size == (old @rows).size
    invariant if (old self).is_sound() {
      every i in 0..@rows.size {
        if start <= i < ring {
          @rows[i].is_left_by((old @rows)[i], [oval], @distances[i])
        } else {
          @rows[i] == (old @rows)[i]
        }
      }
    }

    @rows[ring].apply(oval, @distances[ring])
  }
}

fn Row.apply(edit self, oval: Patch, distance: Distance) {
  claim if (old self).is_sound() { @is_left_by(old self, [oval], distance) }

  Patch { ..oval, height: -oval.height }.add_lifts(distance, @bearings, edit @misses)
}

fn survey(ring: Ring, section: Section) -> Row {
  claim result.surveys(ring, section)

  var rays = ring.points.map(
    point => (shape.bearing_of(point, section.center), shape.radius_of(point, section.center))
  )
  rays.sort_by_int(ray => ray.0)
  Row {
    bearings: rays.map(ray => ray.0),
    misses: rays.map(((bearing, radius)) => radius - section.radius_at(bearing)),
  }
}
