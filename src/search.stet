// Finds the pieces of the stock that will give a beam.
import ./bend { Bend }
import ./coder
import ./gauge
import ./measure
import ./packed { Log }
import ./record { Label }
import ./scan { Scan }
import ./shape
import ./units { Diameter, Distance, Span, Tolerance }

// Starts are tried this far apart, from a log's first ring on.
const step = 10 * units.millimeter

// What the carpenter asks for. The numbers may be larger than any log's.
pub data Beam {
  length: Int where it > 0,
  diameter: Int,
  min_rise: Int? = none,
  max_rise: Int? = none,
  max_wander: Int? = none,
}

pub data Piece { span: Span, diameter: Diameter, bend: Bend }
pub data Offer { label: Label, piece: Piece }

// The best piece of each log that has one, thinnest first. Equals keep the order of the logs.
pub fn offers(logs: [Log], beam: Beam) -> List<Offer> {
  claim every offer in result {
    any log in logs {
      log.record.label == offer.label and best_piece(log, beam) == offer.piece
    }
  }

  claim every log in logs {
    if best_piece(log, beam) is some(piece) { result.has(Offer { label: log.record.label, piece }) }
  }

  claim result.size == logs.count(log => best_piece(log, beam) is not none)
  claim every i in 1..result.size { result[i - 1].piece.diameter <= result[i].piece.diameter }

  logs
    .filter_map(log => Offer { label: log.record.label, piece: try best_piece(log, beam) })
    .sorted_by(offer => offer.piece.diameter)
}

// Of the pieces that fit, the first that leaves the longest offcut.
fn best_piece(log: Log, beam: Beam) -> Piece? {
  claim if result is some(piece) {
    is_tried(log, beam, piece.span) and is_measured(log, piece) and keeps_limits(piece, beam)
  }

  // No piece that fits is passed over for a worse one, or for none.
  claim every span: Span {
    if is_tried(log, beam, span)
        and piece_at(log, span) returns other
        and keeps_limits(other, beam) {
      result is some(piece) and is_as_good(log, piece.span, span)
    }
  }

  (first_ring, last_ring) = (log.stretches[0].first, log.stretches[log.stretches.size - 1].last)
  var best: Piece? = none, start: Int = first_ring
  while beam.length <= last_ring - start {
    invariant start >= first_ring and (start - first_ring) % step == 0
    invariant if best is some(piece) {
      piece.span.first < start
        and is_tried(log, beam, piece.span)
        and is_measured(log, piece)
        and keeps_limits(piece, beam)
    }

    // No start so far has given a better piece.
    invariant every span: Span {
      if span.first < start
          and is_tried(log, beam, span)
          and piece_at(log, span) returns other
          and keeps_limits(other, beam) {
        best is some(piece) and is_as_good(log, piece.span, span)
      }
    }

    span = Span { first: start, last: start + beam.length }
    if best is not some(earlier) or offcut(log, span) > offcut(log, earlier.span) {
      piece = piece_at(log, span)
      if piece.fits(beam) { best = piece }
    }

    start += step
  }

  best
}

fn piece_at(log: Log, span: Span) -> Piece {
  claim result.span == span and is_measured(log, result)

  diameter = gauge.least_diameter(log.stretches, span) else panic("the span was scanned")
  Piece { span, diameter, bend: bend.along(log.sections, span) }
}

fn Piece.fits(self, beam: Beam) -> Bool {
  @diameter >= beam.diameter
    and not (beam.min_rise is some(least) and @bend.rise < least)
    and not (beam.max_rise is some(most) and @bend.rise > most)
    and not (beam.max_wander is some(most) and @bend.wander > most)
}

// The longer of the two parts that are left. Wood that wasn't scanned counts.
fn offcut(log: Log, span: Span) -> Distance { max(span.first, log.record.length - span.last) }

// Whether a span is as long as the beam, is within the scanned rings, and has one of the starts.
spec fn is_tried(log: Log, beam: Beam, span: Span) -> Bool {
  span.last - span.first == beam.length
    and log.stretches[0].first <= span.first
    and span.last <= log.stretches[log.stretches.size - 1].last
    and (span.first - log.stretches[0].first) % 10_000 == 0
}

// Whether a piece's numbers are true of the log. Every log that's read from a file is in order.
spec fn is_measured(log: Log, piece: Piece) -> Bool {
  (if gauge.is_ordered(log.stretches) { gauge.is_least(log.stretches, piece.span, piece.diameter) })
    and if shape.is_ordered(log.sections) {
      bend.is_bend_along(log.sections, piece.span, piece.bend)
    }
}

spec fn keeps_limits(piece: Piece, beam: Beam) -> Bool {
  Bend { rise, wander } = piece.bend
  beam.diameter <= piece.diameter
    and (beam.min_rise else rise) <= rise <= (beam.max_rise else rise)
    and wander <= (beam.max_wander else wander)
}

// Whether a span leaves a longer offcut than another, or as long a one and starts no later.
spec fn is_as_good(log: Log, span: Span, other: Span) -> Bool {
  left = max(span.first, log.record.length - span.last)
  left_by_other = max(other.first, log.record.length - other.last)
  left > left_by_other or (left == left_by_other and span.first <= other.first)
}

// A piece lies within its scan's rings, and none of them in it measured thinner than it's said to
// be.
pub proof fn no_ring_is_thinner(scan: Scan, tolerance: Tolerance, beam: Beam) {
  claim if coder.pack(scan, tolerance) returns log and best_piece(log, beam) returns some(piece) {
    scan.rings[0].distance <= piece.span.first
      and piece.span.last <= scan.rings[scan.rings.size - 1].distance
      and every ring in scan.rings {
        if piece.span.first <= ring.distance <= piece.span.last {
          beam.diameter <= piece.diameter <= measure.measure(ring).diameter
        }
      }
  }
}
