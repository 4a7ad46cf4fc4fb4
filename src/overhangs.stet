// Steers the center line around overhangs.
//
// No surface suits two points of a ring that are at one bearing and far apart. They have to line up
// exactly with the center for that, so moving the center a little usually parts them. A ring that
// has such a pair is *blocked*. There are two ways to move its center:
// - A *nudge* moves the whole line by a step, which is an eighth of the tolerance. It adds no
//   sections, but has to suit every ring at once.
// - A *sidestep* moves one ring's center, by up to half the tolerance. A *coarse* one goes by whole
//   steps. A *fine* one has many more places to try, and is only for a ring with a cut or a split.
//
// `steer` goes from the cheapest to the dearest:
// 1. It nudges the line.
// 2. Failing that, it gives each blocked ring a *detour*, a section of its own. `detour_by_line`
//    looks for one beside the line.
// 3. Failing that, `detour_alone` forgets the line, and tries every center that the ring would get
//    in a log of its own. So no log is refused for a ring that packs alone, which is rule 7.
//
// The last two try their moves in different orders, and each says why. A change to either order
// changes the bytes that are packed.
import ./cuts
import ./fit_waves
import ./measure
import ./misses { Misses }
import ./scan { Ring }
import ./shape { Bearing, Section }
import ./splits
import ./units { Coordinate, Distance, Point, Tolerance }

// This ring has an overhang from every center that it would be given alone.
pub data Overhang { distance: Distance }

// Sections that are ready to store, and what they miss the rings by. No ring has an overhang.
pub data Course { sections: List<Section>, left: Misses }

pub spec fn Course.suits(self, rings: [Ring], tolerance: Tolerance) -> Bool {
  @left.surveys(rings, @sections, tolerance) and @left.is_clear()
}

// The whole line only takes a step each way. Any more would take its waves off the sound rings,
// which would then be drawn with a knot on one side and a hollow on the other.
const line_nudges = 2

// A ring that's alone has no sound rings to spoil.
const ring_nudges = 8

// The places that a ring's center may step aside to, in section steps and nearest first. It takes
// this many since a very rough ring is blocked at most of them, and a log has hundreds of rings.
const widest_coarse = 4
const coarse_sidesteps = places_within(widest_coarse)

// A fine sidestep goes at most half the tolerance in any direction, which leaves the waves on the
// bark.
const fine_per_step = 5
const widest_fine = 4 * fine_per_step

const fine_sidesteps =
  places_within(widest_fine).filter(((right, up)) => right * right + up * up <= widest_fine.pow(2))

// How crowded a point is goes by this many others on each side.
const crowd = 8

// `line` is the sections that would do if there were no overhangs. If moving all of them doesn't
// clear every ring, each ring that's blocked gets a section of its own.
pub fn steer(rings: [Ring], line: [Section], tolerance: Tolerance) -> Course fails Overhang {
  require line.size > 0

  claim if succeeds { result.suits(rings, tolerance) }

  claim if fails Overhang { distance } {
    any ring in rings {
      ring.distance == distance and detour_alone(ring, tolerance) fails
    }
  }

  // A log of one ring is given no center that `detour_alone` doesn't try.
  claim if rings.size == 1
      and own_section(rings[0], tolerance) returns own
      and line == [own]
      and detour_alone(rings[0], tolerance) fails {
    fails
  }

  var sections = rounded(line, tolerance)
  if nudge_whole_line(rings, sections, line_nudges, tolerance) is some(course) { return course }

  // A new section moves the center at the rings near it, so they have to be looked at again. But
  // its own ring stays clear, so there's at most one round for each ring.
  loop {
    invariant if rings.size == 1
        and own_section(rings[0], tolerance) returns own
        and line == [own]
        and detour_alone(rings[0], tolerance) fails {
      sections == rounded(line, tolerance)
    }

    left = Misses.new(rings, sections, tolerance)
    blocked = left.rings_with_overhangs()
    if blocked.is_empty() { return Course { sections, left } }
    var detours = List<Section>(), anchors = List<Section>()
    for i in blocked {
      detour = detour_by_line(line, rings[i], tolerance) else detour_alone(rings[i], tolerance)
      detours.push(detour)

      // A wide detour would drag the line along with it, unless the rings beside it hold that back.
      if is_by_the_line(detour, line, tolerance) { continue }
      for beside in [i - 1, i + 1] {
        if rings.get(beside) is some(ring) {
          anchors.push(planned_at(ring.distance, line, tolerance))
        }
      }
    }

    // A detour replaces any section that's at its distance, and an anchor replaces none.
    sections = (detours + sections + anchors).sorted_by(section => section.distance)
    sections.dedup_by(section => section.distance)
  }
}

fn planned_at(distance: Distance, line: [Section], tolerance: Tolerance) -> Section {
  fit_waves.rounded(shape.section_at(line, distance), section_step(tolerance))
}

// Whether a section is the line's own, apart from a step each way.
fn is_by_the_line(section: Section, line: [Section], tolerance: Tolerance) -> Bool {
  planned = planned_at(section.distance, line, tolerance)
  (right, up) = (section.center.x - planned.center.x, section.center.y - planned.center.y)
  section == Section { ..planned, center: section.center }
    and max(right.abs(), up.abs()) <= section_step(tolerance)
}

// The last resort, which tries every center that a log of just this ring would be given.
pub fn detour_alone(ring: Ring, tolerance: Tolerance) -> Section fails Overhang {
  detour_near(ring, own_section(ring, tolerance), tolerance)
    else detour_near(ring, pulled_section(ring, tolerance), tolerance)
    else fail Overhang { distance: ring.distance }
}

// Here there's no line to stay by, so the finest moves go first, which keep the waves nearest to
// the bark. The nudges have to be tried, since `steer` gives the first of them to a log of one
// ring.
fn detour_near(ring: Ring, start: Section, tolerance: Tolerance) -> Section? {
  if fine_sidestep(ring, [start], tolerance) is some(section) { return section }
  if nudge_whole_line([ring], rounded([start], tolerance), ring_nudges, tolerance) is some(course) {
    return course.sections[0]
  }

  coarse_sidestep(ring, [start], tolerance)
}

fn own_section(ring: Ring, tolerance: Tolerance) -> Section {
  cuts.fit(ring, measure.measure(ring).middle, tolerance).section
}

// A cut pulls this section off the bark. But its walls point at the heart, so their points may only
// part from here.
fn pulled_section(ring: Ring, tolerance: Tolerance) -> Section {
  fit_waves.fit(ring, measure.measure(ring).middle, tolerance).section
}

// This adds no sections, but it has to suit all of the rings at once.
fn nudge_whole_line(rings: [Ring], line: [Section], most: Size, tolerance: Tolerance) -> Course? {
  claim if result is some(course) { course.suits(rings, tolerance) }

  claim (result is none) == every nudges in 0..most + 1 {
    is_blocked(rings, nudged_line(line, nudges, tolerance), tolerance)
  }

  for nudges in 0..most + 1 {
    sections = nudged_line(line, nudges, tolerance)
    left = Misses.new(rings, sections, tolerance)
    if left.rings_with_overhangs().is_empty() { return Course { sections, left } }
  }

  none
}

fn is_blocked(rings: [Ring], sections: [Section], tolerance: Tolerance) -> Bool {
  not Misses.new(rings, sections, tolerance).rings_with_overhangs().is_empty()
}

fn nudged_line(line: [Section], nudges: Int, tolerance: Tolerance) -> List<Section> {
  claim result.size == line.size and (nudges > 0 or result == line)

  var sections = copy line
  for done in 0..nudges {
    for edit section in sections { section.center = nudged(section.center, done, tolerance) }
  }

  sections
}

// Takes a step in x or in y by turns, inward so that it stays in range. The steps grow, so that a
// center near zero doesn't just go back and forth.
fn nudged(center: Point, nudges: Int, tolerance: Tolerance) -> Point {
  step = min(section_step(tolerance) * (nudges / 2 + 1), units.limit)
  if nudges % 2 == 0 {
    Point { ..center, x: if center.x > 0 { center.x - step } else { center.x + step } }
  } else {
    Point { ..center, y: if center.y > 0 { center.y - step } else { center.y + step } }
  }
}

// One coarse step goes first, since it takes the fewest bytes. More could take the waves off the
// bark beside a cut, so the fine sidesteps come before those.
fn detour_by_line(line: [Section], ring: Ring, tolerance: Tolerance) -> Section? {
  aside = coarse_sidestep(ring, line, tolerance)
  if aside is some(section) and is_by_the_line(section, line, tolerance) { return section }
  fine_sidestep(ring, line, tolerance) else aside
}

// Returns a section for this ring that leaves it no overhang, as near to the line as it can be.
fn coarse_sidestep(ring: Ring, line: [Section], tolerance: Tolerance) -> Section? {
  planned = planned_at(ring.distance, line, tolerance)
  first_clear(ring, planned, coarse_sidesteps, section_step(tolerance), tolerance)
}

// The same in finer steps. Returns none for a ring with no cut or split.
fn fine_sidestep(ring: Ring, line: [Section], tolerance: Tolerance) -> Section? {
  planned = planned_at(ring.distance, line, tolerance)
  if cuts.find(ring, planned, planned.center).points.is_empty()
      and not splits.is_split(ring, planned.center) {
    return none
  }

  step = max(section_step(tolerance) / fine_per_step, 1)
  first_clear(ring, planned, fine_sidesteps, step, tolerance)
}

fn first_clear(
  ring: Ring,
  planned: Section,
  places: [(Int, Int)],
  step: Tolerance,
  tolerance: Tolerance,
) -> Section? {
  (rings, suspects) = ([ring], most_crowded_first(ring.points, planned.center))
  for place in places {
    section = moved(planned, place, step) else continue
    if lines_up(suspects, section.center, tolerance) { continue }
    if not is_blocked(rings, [section], tolerance) { return section }
  }

  none
}

// Those that have the most others in nearly their direction are the likeliest to line up.
fn most_crowded_first(points: [Point], center: Point) -> List<Point> {
  var rays = points.map(point => (shape.bearing_of(point, center), point))
  rays.sort_by_int(ray => ray.0)
  var spreads = List.filled_by(rays.size, i => {
    (before, after) = (rays[(i - crowd).floor_mod(rays.size)], rays[(i + crowd) % rays.size])
    ((after.0 - before.0).floor_mod(shape.turn), rays[i].1)
  })

  spreads.sort_by_int(spread => spread.0)
  spreads.map(spread => spread.1)
}

// Rules out most centers quickly, by stopping at the first overhang.
fn lines_up(points: [Point], center: Point, tolerance: Tolerance) -> Bool {
  var seen = Map<Bearing, Point>()
  for point in points {
    other = seen.get_or_insert(shape.bearing_of(point, center), point)
    if other == point { continue }
    if (shape.radius_of(point, center) - shape.radius_of(other, center)).abs() > 2 * tolerance {
      return true
    }
  }

  false
}

fn moved(section: Section, steps: (Int, Int), step: Tolerance) -> Section? {
  x = try Coordinate.of(section.center.x + steps.0 * step)
  y = try Coordinate.of(section.center.y + steps.1 * step)
  Section { ..section, center: Point { x, y } }
}

fn places_within(steps: Int) -> List<(Int, Int)> {
  var places = List<(Int, Int)>()
  for right in -steps..=steps {
    for up in -steps..=steps { places.push((right, up)) }
  }

  places.sorted_by(((right, up)) => right * right + up * up)
}

fn rounded(line: [Section], tolerance: Tolerance) -> List<Section> {
  line.map(section => fit_waves.rounded(section, section_step(tolerance)))
}

// Rounding a section to these steps uses up about a tenth of the tolerance.
fn section_step(tolerance: Tolerance) -> Tolerance { max(tolerance / 8, 1) }
