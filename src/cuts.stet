// Tells the points in a ring's kerfs and cracks from those of its bark.
//
// Like the fitting, this only proposes. A point that's taken for the wrong kind is still kept
// within the tolerance.
import math { tau }
import ./fit_waves { Fitted, Polar }
import ./hull { Hull }
import ./misses
import ./patch
import ./scan { Ring }
import ./shape { Bearing, Section, turn }
import ./units { Point, Tolerance, millimeter }

// Anything wider is a hollow. This has room for a kerf of 20 mm that's seen a little from the side.
const widest_cut = 30.0 * F64(millimeter)

// A cut's lips are its points that are at most this much more than sunken.
const lip_depth = 7 * millimeter

// Each of its other points is at most this far from one that's farther out.
const longest_hop = 12 * millimeter

// A mouth goes this far beyond the lips.
const margin = 5 * millimeter

// With more bearings than this in its mouths, a ring is rough, or isn't the outline of a log.
const most_in_mouths = turn / 4

// Bark that's rough has no dent that's this many times its roughness.
const roughnesses_deep = 8

const most_passes = 5

// Where a cut opens: the bearings that are less than `reach` from `middle`.
pub data Mouth { middle: Bearing, reach: Int }

// A deep cut's points needn't be in its mouth, since from the center they can be in front of bark.
pub data Cuts { mouths: List<Mouth> = [], points: List<Point> = [] }

// A point as it's seen from a section's center. Its depth is below the waves.
data Ray { point: Point, bearing: Bearing, radius: Int, depth: Int }

// Fits the bark alone if the ring has a cut, and otherwise all of its points.
pub fn fit(ring: Ring, middle: Point, tolerance: Tolerance) -> Fitted {
  whole = fit_waves.fit(ring, middle, tolerance)
  if not has_notch(ring, Section { ..whole.section, center: middle }, tolerance) { return whole }
  fit_bark(ring, middle, tolerance) else whole
}

// Returns none if the ring has no cut.
fn fit_bark(ring: Ring, middle: Point, tolerance: Tolerance) -> Fitted? {
  // A cut is found by the waves, and the waves by leaving it out. The hull makes a start, since no
  // cut pulls it in. Where a knot holds it off the bark, the later passes close in on the cut.
  corners = Hull.around(ring.points).corners
  if corners.size < 3 { return none }
  var fitted = fit_waves.fit(Ring { ..ring, points: corners }, middle, tolerance)
  var bark = List<Point>()
  for _ in 0..most_passes {
    left = find(ring, fitted.section, tolerance).bark(ring, fitted.section.center)
    if left.is_empty() { return none }
    fitted = fit_waves.refit(left, fitted.section)
    if left == bark { break }
    bark = left
  }

  if bark.size < ring.points.size { fitted } else { none }
}

// The section's waves have to be on the bark.
pub fn find(ring: Ring, section: Section, tolerance: Tolerance) -> Cuts {
  var rays = rays_of(ring, section)
  least = sunken_depth(tolerance)
  start = rays.find_where(ray => ray.depth < least) else return Cuts {}
  sunken = max(least, roughnesses_deep * roughness(rays.filter(ray => ray.depth < least)))
  rays.rotate_left(start)
  var narrow = List<Ray>()
  for run in rays.split_where(ray => ray.depth < sunken) {
    if not run.is_empty() and width_of(run, section.center) <= widest_cut { narrow.extend(run) }
  }

  mouths = mouths_of(narrow.filter(ray => ray.depth <= sunken + lip_depth))
  if mouths.is_empty() or mouths.sum(mouth => 2 * mouth.reach) > most_in_mouths { return Cuts {} }
  var points = List<Point>()
  for ray in narrow.sorted_by(ray => -ray.radius) {
    if ray.depth <= sunken + lip_depth
        or points.find_last_where(other => misses.radius_of(ray.point, other) <= longest_hop)
          is not none {
      points.push(ray.point)
    }
  }

  Cuts { mouths, points }
}

// How far a bearing is inside the mouth, which is 0 or less if it's outside.
pub fn Mouth.room_at(self, bearing: Bearing) -> Int {
  @reach - patch.bearing_offset(@middle, bearing).abs()
}

// The tops of the walls aren't sunken, so all of the points in a mouth are left out.
fn Cuts.bark(self, ring: Ring, center: Point) -> List<Point> {
  if @mouths.is_empty() { return ring.points }
  inside = Set.of(@points)
  ring.points.filter(point => {
    bearing = shape.bearing_of(point, center)
    not inside.has(point) and @mouths.all(mouth => mouth.room_at(bearing) <= 0)
  })
}

fn rays_of(ring: Ring, section: Section) -> List<Ray> {
  var rays = ring.points.map(point => {
    (bearing, radius) =
      (shape.bearing_of(point, section.center), misses.radius_of(point, section.center))
    Ray { point, bearing, radius, depth: section.radius_at(bearing) - radius }
  })

  rays.sort_by_int(ray => ray.bearing)
  rays
}

// A point is sunken if it's this far below the waves. Less could be the bark's own roughness, and
// by much more a kerf's walls have gone under the bark beside it.
fn sunken_depth(tolerance: Tolerance) -> Int { tolerance.clamp(2 * millimeter, 6 * millimeter) }

// How far half of the points are from the usual depth. A knot makes little difference to that.
fn roughness(rays: [Ray]) -> Int {
  usual = median(rays.map(ray => ray.depth))
  median(rays.map(ray => (ray.depth - usual).abs()))
}

fn median(take numbers: List<Int>) -> Int {
  numbers.sort_by_int(number => number)
  numbers[numbers.size / 2]
}

// A quick look for any sign of a cut: a sudden fall, and soon after it a sudden rise. Each is from
// one point to the next, or over several that are steeper than 2 to 1.
fn has_notch(ring: Ring, near: Section, tolerance: Tolerance) -> Bool {
  var places = fit_waves.made_round(ring.points, near)
  places.sort_by_int(place => place.bearing)
  sudden = F64(sunken_depth(tolerance))
  var climb = 0.0, foot: Polar? = none, before = places[places.size - 1]
  for _ in 0..2 {
    for place in places {
      step = place.radius - before.radius
      climb = if step * climb > 0.0 and step.abs() > 2.0 * way(before, place) {
        climb + step
      } else {
        step
      }

      if climb >= sudden and foot is some(left) and way(left, before) <= widest_cut { return true }
      if climb <= -sudden { foot = place }
      before = place
    }

    if foot is none { break }
  }

  false
}

// The way round counterclockwise, at the smaller radius.
fn way(from: Polar, to: Polar) -> F64 {
  arc((to.bearing - from.bearing).floor_mod(turn), min(from.radius, to.radius))
}

// Measures across the direction that the points have on the whole.
fn width_of(run: [Ray], center: Point) -> F64 {
  offsets = run.map(ray => (F64(ray.point.x - center.x), F64(ray.point.y - center.y)))
  angle = offsets.sum(offset => offset.1).atan2(offsets.sum(offset => offset.0))
  (cosine, sine) = (angle.cos(), angle.sin())
  var low = F64.infinity(), high = -F64.infinity()
  for (x, y) in offsets {
    (low, high) = (min(low, y * cosine - x * sine), max(high, y * cosine - x * sine))
  }

  high - low
}

// The lips are in order round the ring. Those that are near enough to be one cut's share a mouth.
fn mouths_of(lips: [Ray]) -> List<Mouth> {
  var firsts = List<Int>()
  for i, lip in lips {
    gap = (lip.bearing - lips[(i + lips.size - 1) % lips.size].bearing).floor_mod(turn)
    if gap == 0 and i == 0 or arc(gap, F64(lip.radius)) > widest_cut { firsts.push(i) }
  }

  List.filled_by(firsts.size, i => {
    (first, last) =
      (lips[firsts[i]], lips[(firsts[(i + 1) % firsts.size] + lips.size - 1) % lips.size])
    half = (last.bearing - first.bearing).floor_mod(turn) / 2
    beyond = F64(margin) / arc(1, F64(max(first.radius + first.depth, 1)))
    Mouth { middle: (first.bearing + half) % turn, reach: half + beyond.to_int_clamped(1, turn) }
  })
}

fn arc(bearings: Int, radius: F64) -> F64 { F64(bearings) * radius * (tau / F64(turn)) }
