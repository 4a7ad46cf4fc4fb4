// Measures one scanned ring, in exact arithmetic and with no reference to the packed log.
import ./arrow { Arrow }
import ./hull { Hull, Jaws }
import ./outline
import ./scan { Ring }
import ./units { Diameter, Point }

// Diameters are rounded down to this many micrometers.
pub const resolution = 100

pub data Measurement { middle: Point, diameter: Diameter }

// No calipers close on less, and no way from a point through the middle is shorter.
pub spec fn is_as_thick(ring: Ring, middle: Point, diameter: Int) -> Bool {
  spokes = ring.points.map(point => Arrow(middle, point))
  (every jaws: Jaws { jaws.open_to(ring.points, diameter) })
    and (diameter == 0 or every near in spokes { outline.has_way_of(spokes, near, diameter) })
}

// Some calipers close on less, or some way is shorter, or the outline doesn't go round the middle.
pub spec fn is_thinner(ring: Ring, middle: Point, diameter: Int) -> Bool {
  spokes = ring.points.map(point => Arrow(middle, point))
  (any jaws: Jaws { jaws.fit_within(ring.points, diameter) })
    or outline.has_way_under(spokes, diameter)
    or outline.misses_middle(spokes)
}

// The minimum diameter is the smaller of what calipers give, which bridge a hollow, and the
// shortest way through the middle, which doesn't. Finding the middle is only tested.
pub fn measure(ring: Ring) -> Measurement {
  claim is_as_thick(ring, result.middle, result.diameter)
  claim is_thinner(ring, result.middle, result.diameter + resolution)

  Hull { width, centroid, .. } = Hull.around(ring.points)
  middle = centroid else ring.points[0]
  exact = outline.shortest_way_through(ring.points.map(point => Arrow(middle, point)), width)
  diameter = exact.round_down(resolution)
  prove every jaws: Jaws { jaws.open_to(ring.points, exact) } by {
    hull.opens_to_less(jaws, ring.points, width, exact)
  }

  proof is_as_thick_as_less(ring, middle, exact, diameter)
  proof is_thinner_than_more(ring, middle, exact + 1, diameter + resolution)
  Measurement { middle, diameter }
}

pub proof fn is_as_thick_as_less(ring: Ring, middle: Point, diameter: Int, less: Int) {
  require 0 <= less <= diameter and is_as_thick(ring, middle, diameter)

  claim is_as_thick(ring, middle, less)

  spokes = ring.points.map(point => Arrow(middle, point))
  prove every jaws: Jaws { jaws.open_to(ring.points, less) } by {
    hull.opens_to_less(jaws, ring.points, diameter, less)
  }

  if less > 0 {
    prove every near in spokes { outline.has_way_of(spokes, near, less) } by {
      outline.has_shorter_way(spokes, near, diameter, less)
    }
  }
}

pub proof fn is_thinner_than_more(ring: Ring, middle: Point, diameter: Int, more: Int) {
  require 0 <= diameter <= more and is_thinner(ring, middle, diameter)

  claim is_thinner(ring, middle, more)

  outline.is_under_more(ring.points.map(point => Arrow(middle, point)), diameter, more)
  prove every jaws: Jaws {
    if jaws.fit_within(ring.points, diameter) { jaws.fit_within(ring.points, more) }
  } by {
    hull.fits_within_more(jaws, ring.points, diameter, more)
  }
}
