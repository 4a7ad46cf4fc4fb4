// Draws a sheet as SVG: the log from two sides, and below that its sections, all at one scale.
part proofs/drawing

import markup
import math { tau }
import ./capping
import ./coder
import ./packed { Slice, Log }
import ./patch { Patch }
import ./record { Station }
import ./reports
import ./scan { Scan }
import ./shape { Bearing, Section, turn }
import ./units { Distance, Tolerance }

// The sheet's layout, in pixels.
const sheet_width = 960.0
const margin = 30.0
const cell_width = 300.0
const cell_height = 350.0
const cells_across = 3
const tallest_view = 130.0

const outline_points = 720
const view_steps = 300
const probes_each_way = 16

// This many bearings are far less than a pixel.
const widest_hairline = 16

// Each slice has its own copy of the patches that it crosses, so they aren't all taken at once.
const slices_at_once = 32

const style: Html = """
  <style>
  text \{ font: 14px sans-serif; fill: #33261a }
  .title \{ font-size: 22px }
  .middle \{ text-anchor: middle }
  .small \{ font-size: 11px }
  .wood \{ fill: #ecd3a4; stroke: #5b3d1e; stroke-linejoin: round }
  .guide \{ fill: none; stroke: #5b3d1e; stroke-width: 0.7; stroke-dasharray: 5 3 }
  .mark \{ fill: none; stroke: #33261a }
  .knot \{ fill: #b5471d }
  .hollow \{ fill: #7fb2d6 }
  </style>
  """

// A place in micrometers or in pixels.
data Spot { x: F64, y: F64 }

// A slice's outline about its center, with and without its patches.
data Outline {
  bearings: List<Bearing>,
  surface: List<Spot>,
  waves: List<Spot>,
  lifts: List<Int>,
  dots: List<Spot> = [],
}

data ViewSlice { section: Section, surface: List<Spot> }

spec fn Spot.is_at(self, log: Log, distance: Distance, bearing: Bearing) -> Bool {
  radius = log.radius(distance, bearing)
  0 <= radius <= Int.max_value() and identical(self, spot_at(bearing, radius))
}

spec fn is_scanned(log: Log, distance: Distance) -> Bool {
  log.stretches[0].first <= distance <= log.stretches[log.stretches.size - 1].last
}

// Whether there's an outline at a scanned distance, whose every corner is on the log's surface.
spec fn is_on_surface(corners: [Spot], log: Log, distance: Distance) -> Bool {
  corners.size > 0 and is_scanned(log, distance) and every corner in corners {
    any bearing: Bearing { corner.is_at(log, distance, bearing) }
  }
}

spec fn is_within_limit(corners: [Spot], log: Log, scan: Scan, distance: Distance) -> Bool {
  every corner in corners {
    any bearing: Bearing {
      corner.is_at(log, distance, bearing) and capping.keeps_limit(log, scan, distance, bearing)
    }
  }
}

// Rule 8 holds of every slice that the side views are made from, and of the section at any
// distance. Turning those outlines into SVG is only tested.
pub proof fn no_false_knot_is_traced(scan: Scan, tolerance: Tolerance, distance: Distance) {
  claim if coder.pack(scan, tolerance) returns log and view_slices(log) returns slices {
    every slice in slices {
      is_within_limit(slice.surface, log, scan, slice.section.distance)
    }
  }

  claim if coder.pack(scan, tolerance) returns log
      and detailed_outline(log, distance) returns section {
    is_within_limit(section.surface, log, scan, log.nearest_scanned(distance))
  }

  if coder.pack(scan, tolerance) returns log and view_slices(log) returns slices {
    prove every slice in slices {
      is_within_limit(slice.surface, log, scan, slice.section.distance)
    } by {
      corners_keep_limit(slice.surface, log, scan, slice.section.distance)
    }
  }
}

pub fn sheet(log: Log, places: [Station]) -> Text {
  var parts = List<Html>(), top = 60.0
  slices = view_slices(log)
  for axis in Axis.all {
    (view, height) = side_view(log, slices, axis, places)
    parts.push(placed(view, margin, top))
    top += height + 40.0
  }

  sections = places.map(place => detailed_outline(log, place.distance))

  var widest = 1.0
  for section in sections {
    for spot in section.surface + section.waves {
      widest = max(widest, max(spot.x.abs(), spot.y.abs()))
    }
  }

  scale = (cell_width / 2.0 - 15.0) / widest
  for i, place in places {
    cell = section_cell(log, place, sections[i], scale)
    x = margin + cell_width * (F64(i % cells_across) + 0.5)
    parts.push(placed(cell, x, top + cell_height * F64(i / cells_across) + cell_width / 2.0))
  }

  top += cell_height * F64(places.size.ceil_div(cells_across)) + 30.0
  parts.push(placed(legend(log, scale), margin, top))
  height = pixels(top + margin)
  page: Html = """
    <svg xmlns="http://www.w3.org/2000/svg" viewBox="0 0 {sheet_width} {height}">
    {style}
    <rect width="100%" height="100%" fill="#fffdf8"/>
    <text class="title" x="{margin}" y="36">{log.record.label} · {units.text(log.record.length)} mm</text>
    {parts}</svg>

    """

  // A name may hold these two characters, but XML can't, even escaped.
  page.text().replace("\u{fffe}", "\u{fffd}").replace("\u{ffff}", "\u{fffd}")
}

table Axis | caption: Str {
  y        | "Side view (y)"
  x        | "Top view (x)"
}

fn Spot.on(self, axis: Axis) -> F64 {
  if axis is :x { @x } else { @y }
}

// Returns the view and its height. Only the scanned part of the log is drawn.
fn side_view(log: Log, slices: [ViewSlice], axis: Axis, places: [Station]) -> (Html, F64) {
  var upper = List<Spot>(), lower = List<Spot>(), center_line = List<Spot>()
  var highest = -F64.infinity(), lowest = F64.infinity()
  for slice in slices {
    center = Spot { x: F64(slice.section.center.x), y: F64(slice.section.center.y) }.on(axis)
    var high = center, low = center
    for spot in slice.surface {
      (high, low) = (max(high, center + spot.on(axis)), min(low, center + spot.on(axis)))
    }

    upper.push(Spot { x: F64(slice.section.distance), y: high })
    lower.push(Spot { x: F64(slice.section.distance), y: low })
    center_line.push(Spot { x: F64(slice.section.distance), y: center })
    (highest, lowest) = (max(highest, high), min(lowest, low))
  }

  scale = min(
    (sheet_width - 2.0 * margin) / F64(max(log.record.length, 1)),
    tallest_view / max(highest - lowest, 1.0),
  )

  height = (highest - lowest) * scale + 16.0
  marks = places.map(place => mark(place.distance, scale, height))
  body: Html = """
    <polygon class="wood" points="{points(upper + lower.reversed(), scale)}"/>
    <polyline class="guide" points="{points(center_line, scale)}"/>
    """

  view: Html = """
    <text class="small">{axis.caption}</text>
    {placed(body, 0.0, highest * scale + 10.0)}{marks}
    """

  (view, height)
}

fn mark(distance: Distance, scale: F64, height: F64) -> Html {
  x = pixels(F64(distance) * scale)
  """
    <line class="mark" x1="{x}" x2="{x}" y1="5" y2="{pixels(height)}"/>
    <text class="small middle" x="{x}" y="{pixels(height + 12.0)}">{units.text(distance)}</text>

    """
}

// Drawn about the section's center, with y upward.
fn section_cell(log: Log, place: Station, section: Outline, scale: F64) -> Html {
  warning = reports.unscanned_warning(log, place.distance) else ""
  """
    <polygon class="wood" points="{points(section.surface, scale)}"/>
    {shading(section, log.tolerance, scale)}
    <polygon class="guide" points="{points(section.waves, scale)}"/>{dots(section.dots, scale)}
    <path class="mark" d="M-6 0H6M0 -6V6"/>
    <text class="middle" y="158">{units.text(place.distance)} {place.name}</text>
    <text class="middle" y="177">cautious diameter {units.text(log.diameter(place.distance))} mm</text>
    <text class="small middle" y="193">{warning}</text>
    """
}

// Fills in the space between the waves and the surface, where that's more than the tolerance. A
// hairline isn't shaded, since it only leads to a cut's wall from the sound bark over it.
fn shading(section: Outline, tolerance: Int, scale: F64) -> List<Html> {
  var shapes = List<Html>(), start = 0
  for run in section.lifts.chunks_by(lift => if lift.abs() > tolerance { lift.sign() } else { 0 }) {
    (from, to) = (max(start - 1, 0), min(start + run.size + 1, section.lifts.size))
    if run[0].abs() > tolerance
        and section.bearings[to - 1] - section.bearings[from] > widest_hairline {
      edge = section.surface[from..to] + section.waves[from..to].reversed()
      kind = if run[0] > 0 { "knot" } else { "hollow" }
      shapes.push("<polygon class=\"{kind}\" points=\"{points(edge, scale)}\"/>")
    }

    start += run.size
  }

  shapes
}

fn dots(spots: [Spot], scale: F64) -> List<Html> {
  spots.map<Html>(spot => {
    "<circle r=\"0.7\" cx=\"{pixels(spot.x * scale)}\" cy=\"{pixels(-spot.y * scale)}\"/>"
  })
}

fn legend(log: Log, scale: F64) -> Html {
  var bar = 1
  while F64(10 * bar) * scale <= 200.0 { bar *= 10 }
  """
    <path class="mark" d="M0 -8V0H{pixels(F64(bar) * scale)}V-8"/>
    <text x="{pixels(F64(bar) * scale + 8.0)}">{units.text(bar)} mm</text>
    <rect class="knot" x="320" y="-11" width="12" height="12"/><text x="338">knot</text>
    <rect class="hollow" x="400" y="-11" width="12" height="12"/><text x="418">hollow</text>
    <text x="620">within {units.text(log.tolerance)} mm of each scanned point</text>
    """
}

spec fn ViewSlice.shows(self, log: Log) -> Bool {
  @section == shape.section_at(log.sections, @section.distance)
    and is_on_surface(@surface, log, @section.distance)
}

fn view_slices(log: Log) -> List<ViewSlice> {
  claim result.size > view_steps
  claim every slice in result { slice.shows(log) }

  peaks = peaks_of(log)
  distances = view_distances(log, peaks)
  var slices = List<ViewSlice>()
  while slices.size < distances.size {
    invariant every slice in slices { slice.shows(log) }

    batch = distances[slices.size..min(slices.size + slices_at_once, distances.size)]
    for slice in log.slices(batch) { slices.push(view_slice_of(slice, peaks, proof_only(log))) }
  }

  slices
}

// Evenly spaced distances, and those of the peaks, which could otherwise fall between them.
fn view_distances(log: Log, peaks: [Patch]) -> List<Distance> {
  claim result.size > view_steps and result.is_sorted()
  claim every distance in result { is_scanned(log, distance) }

  (first, last) = (log.nearest_scanned(0), log.nearest_scanned(log.record.length))
  even = List.filled_by<Distance>(view_steps + 1, i => first + (last - first) * i / view_steps)
  more = Set.of(peaks.map(peak => peak.distance)).keys()
  (even + more).map(distance => log.nearest_scanned(distance)).sorted()
}

fn view_slice_of(slice: Slice, peaks: [Patch], log: ProofOnly<Log>) -> ViewSlice {
  proved require log.has_slice(slice.section.distance, slice)
    and is_scanned(log, slice.section.distance)

  claim result.shows(log)

  crossed =
    peaks.filter(peak => (peak.distance - slice.section.distance).abs() < patch.reach(peak.length))
  bearings = evenly_spaced(outline_points / 8) + crossed.map(peak => peak.bearing)
  ViewSlice { section: slice.section, surface: outline(slice, bearings.sorted(), log).surface }
}

// The tallest knot and the deepest hollow on each of the log's four sides, in each of `view_cuts`
// parts of its length. Rough bark has far too many patches to slice through them all.
fn peaks_of(log: Log) -> List<Patch> {
  var peaks = Map<(Int, Int, Int), Patch>()
  for oval in log.patches {
    part = oval.distance * view_steps / max(log.record.length, 1)
    side = (oval.bearing + turn / 8) % turn / (turn / 4)
    edit peak = peaks.get_or_insert((part, side, oval.height.sign()), oval)
    if oval.height.abs() > peak.height.abs() { peak = oval }
  }

  peaks.values()
}

// Includes the middle of each patch, so that even the narrowest one is drawn. But hairlines would
// blacken the bark over a kerf's walls, so each gets a dot instead. The deepest place is always a
// corner.
fn detailed_outline(log: Log, distance: Distance) -> Outline {
  claim is_on_surface(result.surface, log, log.nearest_scanned(distance))

  slice = log.slice(log.nearest_scanned(distance))
  hairlines = slice.patches.filter(oval => is_hairline(oval)).map(oval => oval.bearing).sorted()
  tips = outline(slice, hairlines, proof_only(log))
  middles = slice.patches.filter(oval => not is_hairline(oval)).map(oval => oval.bearing)
  var bearings = evenly_spaced(outline_points) + middles
  if deepest_bearing(slice) is some(deepest) { bearings.push(deepest) }

  // A corner on a hairline would be drawn as a notch, without the bearings beside it.
  crossed = Set.of(hairlines)
  beside = bearings.filter(bearing => crossed.has(bearing)).flat_map(bearing => {
    [next_clear(bearing, -1, crossed), next_clear(bearing, 1, crossed)]
  })

  Outline { ..outline(slice, (bearings + beside).sorted(), proof_only(log)), dots: tips.surface }
}

// Where the patches in a cut overlap, it's deepest between their middles.
fn deepest_bearing(slice: Slice) -> Bearing? {
  bearings = slice.patches
    .filter(oval => oval.height < 0)
    .flat_map(oval => {
      List.filled_by<Bearing>(2 * probes_each_way - 1, i => {
        (
          oval.bearing + patch.reach(oval.width) * (i + 1 - probes_each_way) / probes_each_way
        ).floor_mod(turn)
      })
    })
    .sorted()
  radii = slice.radii(bearings)
  indexes = List.filled_by(bearings.size, i => i)
  bearings[try indexes.find_min_by(i => radii[i] - slice.section.radius_at(bearings[i]))]
}

fn is_hairline(oval: Patch) -> Bool { patch.reach(oval.width) == 1 and oval.height < 0 }

fn next_clear(from: Bearing, direction: Int, hairlines: Set<Bearing>) -> Bearing {
  var bearing = from
  for _ in 0..widest_hairline / 2 {
    if hairlines.has(bearing) { bearing = (bearing + direction).floor_mod(turn) }
  }

  bearing
}

// The first bearing comes again, as nearly as it can, so that shading goes all the way round.
fn evenly_spaced(count: Int) -> List<Bearing> {
  require count > 0

  claim result.is_sorted() and result.size == count + 1

  List.filled_by<Bearing>(count + 1, i => min(i * turn / count, turn - 1))
}

fn outline(slice: Slice, bearings: [Bearing], log: ProofOnly<Log>) -> Outline {
  spec distance = slice.section.distance
  proved require bearings.is_sorted() and log.has_slice(distance, slice)

  claim result.surface.size == bearings.size
  claim every i, bearing in bearings { result.surface[i].is_at(log, distance, bearing) }

  var traced = Outline { bearings: copy bearings, surface: [], waves: [], lifts: [] }
  for i, radius in slice.radii(bearings) {
    invariant traced.surface.size == i

    proof packed.slice_shows_surface(log, distance, slice, bearings[i])
    smooth = max(slice.section.radius_at(bearings[i]), 0)
    traced.surface.push(spot_at(bearings[i], radius))
    traced.waves.push(spot_at(bearings[i], smooth))
    traced.lifts.push(radius - smooth)
  }

  traced
}

fn spot_at(bearing: Bearing, radius: Int) -> Spot {
  angle = tau * F64(bearing) / F64(turn)
  Spot { x: F64(radius) * angle.cos(), y: F64(radius) * angle.sin() }
}

fn placed(content: Html, x: F64, y: F64) -> Html {
  "<g transform=\"translate({pixels(x)} {pixels(y)})\">\n{content}\n</g>\n"
}

// SVG's y runs downward.
fn points(spots: [Spot], scale: F64) -> Text {
  spots.map(spot => "{pixels(spot.x * scale)},{pixels(-spot.y * scale)}").join(" ")
}

fn pixels(value: F64) -> Text { value.to_fixed(1) }
