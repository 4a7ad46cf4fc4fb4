// A cap cuts off the patches over part of a log, where they'd add up to more than was scanned.
import ./units { Distance, Span }

// The heights above the waves that the surface may have. The waves themselves are always in it.
pub data Band { low: Int, high: Int } where low <= 0 <= high

const unbounded = Band { low: Int.min_value(), high: Int.max_value() }

// The smallest band that has both the waves and these heights.
pub fn Band.around(low: Int, high: Int) -> Band { Band { low: min(low, 0), high: max(high, 0) } }

pub fn Band.holds(self, other: Band) -> Bool { @low <= other.low and other.high <= @high }

pub fn Band.union(self, other: Band) -> Band {
  Band { low: min(@low, other.low), high: max(@high, other.high) }
}

pub fn Band.intersection(self, other: Band) -> Band {
  Band { low: max(@low, other.low), high: min(@high, other.high) }
}

pub data Cap { span: Span, band: Band }

// The band that the caps leave at one distance.
pub spec fn band_at(caps: [Cap], distance: Distance) -> Band {
  claim every cap in caps {
    if cap.span.first <= distance <= cap.span.last { cap.band.holds(result) }
  }

  claim every height: Int {
    if every cap in caps {
      if cap.span.first <= distance <= cap.span.last { cap.band.low <= height <= cap.band.high }
    } {
      result.low <= height <= result.high
    }
  }

  cap = caps.last() else return unbounded
  others = band_at(caps[..caps.size - 1], distance)
  if not (cap.span.first <= distance <= cap.span.last) { return others }
  Band { low: max(others.low, cap.band.low), high: min(others.high, cap.band.high) }
}

// Returns the band that the caps leave at each of the sorted distances.
pub fn bands(caps: [Cap], distances: [Distance]) -> List<Band> {
  claim result.size == distances.size
  claim if distances.is_sorted() {
    every i in 0..distances.size { result[i] == band_at(caps, distances[i]) }
  }

  var left = List.filled(distances.size, unbounded)
  for at, cap in caps {
    invariant if distances.is_sorted() {
      every i in 0..distances.size { left[i] == band_at(caps[..at], distances[i]) }
    }

    start = distances.partition_point(distance => distance < cap.span.first)
    end = distances.partition_point(distance => distance <= cap.span.last)
    spec before = left
    for i in start..end { left[i] = left[i].intersection(cap.band) }

    // The prover needs a long search to find this by itself.
    prove every i in 0..distances.size {
      if distances.is_sorted() { left[i] == band_at(caps[..at + 1], distances[i]) }
    } by {
      prove (start <= i < end) == (cap.span.first <= distances[i] <= cap.span.last)
      prove before[i] == band_at(caps[..at], distances[i])
      prove left[i] == if start <= i < end { before[i].intersection(cap.band) } else { before[i] }
      one_more_cap(caps, at, distances[i])
    }
  }

  left
}

proof fn one_more_cap(caps: [Cap], at: Int, distance: Distance) {
  require 0 <= at < caps.size

  spec (cap, others) = (caps[at], band_at(caps[..at], distance))
  claim band_at(caps[..at + 1], distance)
    == if cap.span.first <= distance <= cap.span.last {
      others.intersection(cap.band)
    } else {
      others
    }
}
