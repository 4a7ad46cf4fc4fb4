// Finds the pieces of the stock that will give a beam.
import ./bend { Bend }
import ./gauge
import ./packed { Log }
import ./record { Label }
import ./units { Diameter, Distance, Span }

// Starts are tried this far apart, from a log's first ring on.
const step = 10 * units.millimeter

// What the carpenter asks for. The numbers may be larger than any log's.
pub data Beam {
  length: Int where it > 0,
  diameter: Int,
  min_rise: Int? = none,
  max_rise: Int? = none,
  max_wander: Int? = none,
}

pub data Piece { span: Span, diameter: Diameter, bend: Bend }
pub data Offer { label: Label, piece: Piece }

// The best piece of each log that has one, thinnest first. Equals keep the order of the logs.
pub fn offers(logs: [Log], beam: Beam) -> List<Offer> {
  logs
    .filter_map(log => Offer { label: log.record.label, piece: try best_piece(log, beam) })
    .sorted_by(offer => offer.piece.diameter)
}

// Of the pieces that fit, the first that leaves the longest offcut.
fn best_piece(log: Log, beam: Beam) -> Piece? {
  (first_ring, last_ring) = (log.stretches[0].first, log.stretches[log.stretches.size - 1].last)
  var best: Piece? = none, start: Int = first_ring
  while beam.length <= last_ring - start {
    span = Span { first: start, last: start + beam.length }
    if best is not some(earlier) or offcut(log, span) > offcut(log, earlier.span) {
      piece = piece_at(log, span)
      if piece.fits(beam) { best = piece }
    }

    start += step
  }

  best
}

fn piece_at(log: Log, span: Span) -> Piece {
  diameter = gauge.least_diameter(log.stretches, span) else panic("the span was scanned")
  Piece { span, diameter, bend: bend.along(log.sections, span) }
}

fn Piece.fits(self, beam: Beam) -> Bool {
  @diameter >= beam.diameter
    and not (beam.min_rise is some(least) and @bend.rise < least)
    and not (beam.max_rise is some(most) and @bend.rise > most)
    and not (beam.max_wander is some(most) and @bend.wander > most)
}

// The longer of the two parts that are left. Wood that wasn't scanned counts.
fn offcut(log: Log, span: Span) -> Distance { max(span.first, log.record.length - span.last) }
