// A cap cuts off the patches over part of a log, where they'd add up to more than was scanned.
import ./units { Distance, Span }

// The heights above the waves that the surface may have. The waves themselves are always in it.
pub data Band { low: Int, high: Int } where low <= 0 <= high

const unbounded = Band { low: Int.min_value(), high: Int.max_value() }

// The smallest band that has both the waves and these heights.
pub fn Band.around(low: Int, high: Int) -> Band { Band { low: min(low, 0), high: max(high, 0) } }

pub fn Band.holds(self, other: Band) -> Bool { @low <= other.low and other.high <= @high }

pub fn Band.union(self, other: Band) -> Band {
  Band { low: min(@low, other.low), high: max(@high, other.high) }
}

pub fn Band.intersection(self, other: Band) -> Band {
  Band { low: max(@low, other.low), high: min(@high, other.high) }
}

pub data Cap { span: Span, band: Band }

// Returns the band that the caps leave at each of the sorted distances.
pub fn bands(caps: [Cap], distances: [Distance]) -> List<Band> {
  claim result.size == distances.size
  claim if distances.is_sorted() {
    every cap in caps {
      every i in 0..distances.size {
        if cap.span.first <= distances[i] <= cap.span.last { cap.band.holds(result[i]) }
      }
    }
  }

  var left = List.filled(distances.size, unbounded)
  for cap in caps {
    start = distances.partition_point(distance => distance < cap.span.first)
    end = distances.partition_point(distance => distance <= cap.span.last)
    for i in start..end { left[i] = left[i].intersection(cap.band) }
  }

  left
}
