// Bounds what overlapping patches add up to, at every place in a part of a log.
import ./cap { Band }
import ./patch { Patch }
import ./units { Span }

// A true answer is sure. A false one may just mean that this couldn't tell.
pub fn stays_within(patches: [Patch], span: Span, band: Band) -> Bool {
  var low = 0, high = 0
  for oval in patches {
    peak = oval.lift(oval.distance.clamp(span.first, span.last), oval.bearing)
    (low, high) = (low + min(peak, 0), high + max(peak, 0))
  }

  band.low <= low and high <= band.high
}
