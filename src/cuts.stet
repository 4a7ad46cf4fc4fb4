// Tells the points in a ring's kerfs and cracks from those of its bark.
//
// Like the fitting, this only proposes. A point that's taken for the wrong kind is still kept
// within the tolerance.
import math { tau }
import ./arrow { Arrow }
import ./fit_waves { Fitted, Polar }
import ./hull { Hull }
import ./patch
import ./scan { Ring }
import ./shape { Bearing, Section, turn }
import ./units { Point, Tolerance, millimeter }

// This has room for rough walls.
const widest_kerf = 21.0 * F64(millimeter)

// Anything wider is a hollow. A kerf can measure half as much again, as it's seen from
// one of its lips.
const widest_cut = 1.5 * widest_kerf

// On smooth bark, a point is sunken if it's this far below the waves. On rougher bark it has to be
// deeper, by this many times the extra roughness.
const least_sunken = 1500
const roughnesses_deeper = 9

// No measure of smooth bark's roughness comes to more than this.
const smooth_bark = 450

// A cut that's any deeper has a second point on its wall.
const deepest_nick = 3500

// A cut's lips are its points that are at most this much more than sunken.
const lip_depth = 7 * millimeter

// Each of its other points is at most this far from one that's farther out.
const longest_hop = 12 * millimeter

// A mouth goes this far beyond the lips.
const margin = 5 * millimeter

// With more bearings than this in its mouths, a ring is rough, or isn't the outline of a log.
const most_in_mouths = turn / 4

// With fewer points than this, the bark rises or falls between two as much as a nick does.
const too_few_to_tell = 40

const most_passes = 5

// Where a cut opens: the bearings that are less than `reach` from `middle`.
pub data Mouth { middle: Bearing, reach: Int }

// A deep cut's points needn't be in its mouth, since from the center they can be in front of bark.
// `has_knot` is whether anything stands out of the ring that they're in.
pub data Cuts {
  mouths: List<Mouth> = [],
  points: List<Point> = [],
  bearings: Set<Bearing> = Set(),
  has_knot: Bool = false,
}

// A point as it's seen from a section's center. Its depth is below the waves.
data Ray { point: Point, bearing: Bearing, radius: Int, depth: Int }

// Fits the bark alone if the ring has a cut, and otherwise all of its points.
pub fn fit(ring: Ring, middle: Point, tolerance: Tolerance) -> Fitted {
  whole = fit_waves.fit(ring, middle, tolerance)
  var places = fit_waves.made_round(ring.points, Section { ..whole.section, center: middle })
  places.sort_by_int(place => place.bearing)
  is_suspect = places.size < too_few_to_tell or has_notch(places, tolerance)
  if is_suspect and fit_bark(ring, middle, tolerance) is some(fitted) { return fitted }

  if has_gap(places) { fit_waves.refit(ring.points, whole.section) } else { whole }
}

// Returns none if the ring has no cut.
fn fit_bark(ring: Ring, middle: Point, tolerance: Tolerance) -> Fitted? {
  // A cut is found by the waves, and the waves by leaving it out. The hull makes a start, since no
  // cut pulls it in. Where a knot holds it off the bark, the later passes close in on the cut.
  var fitted = try fit_hull(ring, middle, tolerance)
  var bark = List<Point>(), found = Cuts {}
  for _ in 0..most_passes {
    center = fitted.section.center
    found = find(ring, fitted.section, center)
    left = ring.points.filter(point => found.is_bark(shape.bearing_of(point, center)))
    fitted = fit_waves.refit(left, fitted.section)
    if left == bark { break }
    bark = left
  }

  if found.points.all(point => is_lone(point, ring, fitted.section)) { return none }

  // With no wall, it could be the bottom of a hollow or the foot of a knot that's bent the waves.
  if not found.has_wall(middle) and fitted.roughness > F64(smooth_bark) { return none }
  Fitted { ..fitted, has_cut: true }
}

// Among points that are far apart, a nick can be a corner of the hull. But then it's well below
// another corner that's close by.
fn fit_hull(ring: Ring, middle: Point, tolerance: Tolerance) -> Fitted? {
  corners = Hull.around(ring.points).corners
  if corners.size < 3 { return none }
  tape = Ring { ..ring, points: corners }
  section = fit_waves.fit(tape, middle, tolerance).section
  rays = rays_of(tape, section, section.center)
  var high = List<Point>()
  for i, ray in rays {
    is_nick = [-2, -1, 1, 2].any(step => {
      other = rays[(i + step).floor_mod(rays.size)]
      ray.depth - other.depth >= least_sunken
        and F64(Arrow(ray.point, other.point).length()) <= widest_cut
    })

    if not is_nick { high.push(ray.point) }
  }

  fit_waves.refit(high, section)
}

// Whether one of the points is steeply below another.
fn Cuts.has_wall(self, center: Point) -> Bool {
  @points.any(upper => @points.any(lower => {
    drop = shape.radius_of(upper, center) - shape.radius_of(lower, center)
    drop >= least_sunken and 10 * drop >= 9 * Arrow(upper, lower).length()
  }))
}

// The section's waves have to be on the bark. Bearings are taken from `center`, which is near its
// own.
pub fn find(ring: Ring, section: Section, center: Point) -> Cuts {
  var rays = rays_of(ring, section, center)
  start = rays.find_where(ray => ray.depth < least_sunken) else return Cuts {}
  rays.rotate_left(start)
  rough = roughness(rays.filter(ray => ray.depth < least_sunken))
  sunken = least_sunken + roughnesses_deeper * max(rough - smooth_bark, 0)
  var narrow = List<Ray>()
  for run in rays.split_where(ray => ray.depth < sunken) {
    if run is [only] and only.depth > deepest_nick and is_lone(only.point, ring, section) {
      continue
    }

    if width_of(run) <= widest_cut { narrow.extend(run) }
  }

  mouths = mouths_of(narrow.filter(ray => ray.depth <= sunken + lip_depth))
  if mouths.is_empty() or mouths.sum(mouth => 2 * mouth.reach) > most_in_mouths { return Cuts {} }
  var found = Cuts { mouths, has_knot: rays.any(ray => ray.depth <= -sunken) }
  for ray in narrow.sorted_by(ray => -ray.radius) {
    if ray.depth <= sunken + lip_depth or found.is_a_hop_from(ray.point) {
      found.points.push(ray.point)
      found.bearings.add(ray.bearing)
    }
  }

  if rays.any(ray => found.is_bark(ray.bearing)) { found } else { Cuts {} }
}

// Where points are far apart, a whole hollow may show at just one. A cut's point would be an extra
// one, with its other wall or the bark close by.
fn is_lone(point: Point, ring: Ring, section: Section) -> Bool {
  spacing = arc(turn / ring.points.size, F64(section.radius))
  near = max(widest_kerf, 0.6 * spacing)
  spacing > widest_kerf
    and ring.points.count(other => F64(Arrow(point, other).length()) <= near) == 1
}

fn Cuts.is_a_hop_from(self, point: Point) -> Bool {
  @points.find_last_where(other => Arrow(point, other).length() <= longest_hop) is not none
}

// How far a bearing is inside a mouth, which is 0 if it isn't in one.
pub fn Cuts.room_at(self, bearing: Bearing) -> Int {
  var room = 0
  for mouth in @mouths {
    room = max(room, mouth.reach - patch.bearing_offset(mouth.middle, bearing).abs())
  }

  room
}

// The tops of the walls aren't sunken, so no point in a mouth counts as bark.
pub fn Cuts.is_bark(self, bearing: Bearing) -> Bool {
  @room_at(bearing) == 0 and not @bearings.has(bearing)
}

fn rays_of(ring: Ring, section: Section, center: Point) -> List<Ray> {
  var rays = ring.points.map(point => {
    radius = shape.radius_of(point, section.center)
    depth = section.radius_at(shape.bearing_of(point, section.center)) - radius
    Ray { point, bearing: shape.bearing_of(point, center), radius, depth }
  })

  rays.sort_by_int(ray => ray.bearing)
  rays
}

// The median step from one point to the next, which a knot makes little difference to.
fn roughness(rays: [Ray]) -> Int {
  var steps =
    List.filled_by(rays.size, i => (rays[i].depth - rays[(i + 1) % rays.size].depth).abs())
  steps.sort_by_int(step => step)
  steps[steps.size / 2]
}

// A quick look for any sign of a cut: a sudden fall, and soon after it a sudden rise. Each is from
// one point to the next, or over a stretch that's steeper than 2 to 1 and the steps beside it.
fn has_notch(places: [Polar], tolerance: Tolerance) -> Bool {
  sudden = F64(tolerance.clamp(2 * millimeter, 6 * millimeter))
  var climb = 0.0, was_steep = false, foot: Polar? = none, before = places[places.size - 1]
  for _ in 0..2 {
    for place in places {
      step = place.radius - before.radius
      is_steep = step.abs() > 2.0 * way(before, place)
      climb = if (is_steep or was_steep) and step * climb > 0.0 { climb + step } else { step }
      if climb >= sudden and foot is some(left) and way(left, before) <= widest_cut { return true }
      if climb <= -sudden { foot = place }
      (before, was_steep) = (place, is_steep)
    }

    if foot is none { break }
  }

  false
}

// A cut that's too shallow to find may still have taken the place of a point or two. That only
// bends the waves if the points are far apart.
fn has_gap(places: [Polar]) -> Bool {
  var widest = turn + places[0].bearing - places[places.size - 1].bearing
  for i in 1..places.size {
    widest = max(widest, places[i].bearing - places[i - 1].bearing)
  }

  max(turn / 24, turn * 3 / 2 / places.size) < widest < turn / 6
}

// The way round counterclockwise, at the smaller radius.
fn way(from: Polar, to: Polar) -> F64 {
  arc((to.bearing - from.bearing).floor_mod(turn), min(from.radius, to.radius))
}

// Measures square to the direction of the outermost point.
fn width_of(run: [Ray]) -> F64 {
  outermost = run.max_by(ray => ray.radius) else return 0.0
  var low = 0.0, high = 0.0
  for ray in run {
    aside = F64(ray.radius) * arc(ray.bearing - outermost.bearing, 1.0).sin()
    (low, high) = (min(low, aside), max(high, aside))
  }

  high - low
}

// The lips are in order round the ring. Those that are near enough to be one cut's share a mouth.
fn mouths_of(lips: [Ray]) -> List<Mouth> {
  var firsts = List<Int>()
  for i, lip in lips {
    gap = (lip.bearing - lips[(i + lips.size - 1) % lips.size].bearing).floor_mod(turn)
    if gap == 0 and i == 0 or arc(gap, F64(lip.radius)) > widest_cut { firsts.push(i) }
  }

  List.filled_by(firsts.size, i => {
    (first, last) =
      (lips[firsts[i]], lips[(firsts[(i + 1) % firsts.size] + lips.size - 1) % lips.size])
    half = (last.bearing - first.bearing).floor_mod(turn) / 2
    beyond = F64(margin) / arc(1, F64(max(first.radius + first.depth, 1)))
    Mouth { middle: (first.bearing + half) % turn, reach: half + beyond.to_int_clamped(1, turn) }
  })
}

fn arc(bearings: Int, radius: F64) -> F64 { F64(bearings) * radius * (tau / F64(turn)) }
