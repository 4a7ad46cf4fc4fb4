// Writes and reads the text of a scan.
import ../scan { Scan }
import ../units { Millimeters }

pub fn spelled(micrometers: Int) -> Text { Millimeters.units(micrometers).text() }

// Leaves out any stations.
pub fn text_of(label: Str, scanned: Scan) -> Text {
  var text = "log {label}\nlength {spelled(scanned.record.length)}\n"
  for ring in scanned.rings {
    text.add("ring {spelled(ring.distance)}\n")
    for point in ring.points { text.add("{spelled(point.x)} {spelled(point.y)}\n") }
  }

  text
}

pub fn parsed(text: Str) -> Scan {
  var reader = scan.Reader.new()
  for line in text.lines() { _ = reader.add_line(line) }
  reader.finish() else panic("it has a log")
}

// A ring with eight sides, whose middle is at x and y. These are in millimeters. Its top, its
// bottom and its two upright sides are each `face_percent` of its width.
pub fn octagon(
  distance: F64,
  width: F64,
  x: F64 = 0.0,
  y: F64 = 0.0,
  face_percent: F64 = 40.0,
) -> Text {
  (half, side) = (width / 2.0, width * face_percent / 200.0)
  corners = [(half, side), (side, half), (-side, half), (-half, side)]
  "ring {distance}\n" + corners.map(((a, b)) => "{x + a} {y + b}\n{x - a} {y - b}\n").join("")
}
