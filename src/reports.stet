// The text that the commands print.
import ./audit { Breach }
import ./packed { Log }
import ./record { Station }
import ./search { Offer }
import ./units { Distance }

pub fn listing(logs: [Log]) -> Text {
  var out = ""
  for log in logs {
    out.add("log {log.record.label}\n")
    out.add("  length {units.text(log.record.length)}\n")
    for station in log.record.stations {
      name = if station.name.is_empty() { "" } else { " {station.name}" }
      out.add("  station {units.text(station.distance)}{name}\n")
    }

    out.add("  # {log.sections.size.with_noun("section")} and ")
    out.add("{log.patches.size.with_noun("patch", "patches")}, ")
    out.add("within {units.text(log.tolerance)} mm\n")
  }

  out
}

// A line for each place: its distance, its diameter and any remarks, with tabs between.
pub fn diameters(log: Log, places: [Station]) -> Text {
  var out = ""
  for place in places {
    out.add("{units.text(place.distance)}\t{units.text(log.diameter(place.distance))}")
    if not place.name.is_empty() { out.add("\t{place.name}") }
    if unscanned_warning(log, place.distance) is some(warning) { out.add("\t({warning})") }
    out.add("\n")
  }

  out
}

// A line for each log that has a piece, with tabs between the fields.
pub fn offers(found: [Offer]) -> Text {
  var out = ""
  for offer in found {
    piece = offer.piece
    out.add("{offer.label}\t{units.text(piece.span.first)} to {units.text(piece.span.last)}")
    out.add("\tdiameter {units.text(piece.diameter)}")
    out.add("\trise {units.text(piece.bend.rise)}\twander {units.text(piece.bend.wander)}\n")
  }

  out
}

pub fn unscanned_warning(log: Log, distance: Distance) -> Text? {
  nearest = log.nearest_scanned(distance)
  if nearest == distance { none } else { "not scanned; this is the ring at {units.text(nearest)}" }
}

pub fn off_the_log(log: Log, distance: Int) -> Text {
  "{units.text(distance)} isn't on log {log.record.label}, "
    + "which runs from 0 to {units.text(log.record.length)}"
}

pub fn verdict(breach: Breach?) -> Text {
  found = breach else return "ok"
  match found {
    :missing => "it isn't in the stock file"
    :record => "its length or stations differ"
    :point(stray) => "the point {units.text(stray.point.x)} {units.text(stray.point.y)} "
      + "of the ring at {units.text(stray.distance)} is out of tolerance"
    :diameter(distance) => "the ring at {units.text(distance)} is thinner than reported"
  }
}

pub fn pack_summary(logs: Int, points: Int, bytes: Int) -> Text {
  "packed {logs.with_noun("log")} of {points.with_commas()} points in {bytes.with_commas()} bytes"
}

pub fn overhang(label: Str, distance: Distance) -> Text {
  "log {label}: the ring at {units.text(distance)} has two points in one direction from the center, "
    + "too far apart for this tolerance"
}

pub fn cut_short(file: Str) -> Text {
  "{file}: the last line has no line break, so the scan may be cut short"
}
