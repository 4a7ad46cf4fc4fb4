// The text that the commands print.
import ./packed { Log }
import ./units { Distance }

pub fn listing(logs: [Log]) -> Text {
  var out = ""
  for log in logs {
    out.add("log {log.record.label}\n")
    out.add("  length {units.text(log.record.length)}\n")
    for station in log.record.stations {
      name = if station.name.is_empty() { "" } else { " {station.name}" }
      out.add("  station {units.text(station.distance)}{name}\n")
    }

    out.add("  # {log.sections.size.with_noun("section")} and ")
    out.add("{log.patches.size.with_noun("patch", "patches")}, ")
    out.add("within {units.text(log.tolerance)} mm\n")
  }

  out
}

pub fn pack_summary(logs: Int, points: Int, bytes: Int) -> Text {
  "packed {logs.with_noun("log")} of {points.with_commas()} points in {bytes.with_commas()} bytes"
}

pub fn overhang(label: Str, distance: Distance) -> Text {
  "log {label}: the ring at {units.text(distance)} has two points in one direction from the center, "
    + "too far apart for this tolerance"
}
