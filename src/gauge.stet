// The cautious diameters that a packed log carries.
//
// They come from the scan and not from the packed surface, which may be a tolerance too wide on
// each side. Neighboring rings that measured nearly the same share a stretch, which keeps the
// smallest of their diameters.
must not panic

import ./units { Diameter, Distance, Span }

// What one ring measured.
pub data Reading { distance: Distance, diameter: Diameter }

// `first` and `last` are the distances of its first and last rings.
pub data Stretch { first: Distance, last: Distance, diameter: Diameter }

// Groups the rings so that no stretch gives away more than `slack` at any of them.
pub fn summarize(rings: [Reading], slack: Size) -> List<Stretch> {
  claim result.is_empty() == rings.is_empty()
  claim if is_rising(rings) { is_ordered(result) }
  claim if rings.size > 0 {
    result[0].first == rings[0].distance
      and result[result.size - 1].last == rings[rings.size - 1].distance
  }

  // At a ring, the report is never more than was measured, and never needlessly less.
  claim if is_rising(rings) {
    every ring in rings {
      diameter_at(result, ring.distance) is some(reported)
        and ring.diameter - slack <= reported <= ring.diameter
    }
  }

  // Between two rings, it's never more than either of them.
  claim if is_rising(rings) {
    every i in 1..rings.size {
      every distance in rings[i - 1].distance..=rings[i].distance {
        if rings[i - 1].distance < distance < rings[i].distance {
          diameter_at(result, distance) is some(reported)
            and reported <= min(rings[i - 1].diameter, rings[i].diameter)
        }
      }
    }
  }

  var stretches = List<Stretch>(), widest: Diameter = 0
  spec var owners = List<Int>()  // The index of each ring's stretch.
  for at, ring in rings {
    invariant every i in 0..at { 0 <= owners[i] < stretches.size }
    invariant if at > 0 {
      owners[at - 1] == stretches.size - 1
        and stretches[0].first == rings[0].distance
        and stretches[stretches.size - 1].last == rings[at - 1].distance
        and widest <= stretches[stretches.size - 1].diameter + slack
    }

    invariant every i in 0..at {
      if owners[i] == stretches.size - 1 { rings[i].diameter <= widest }
    }

    invariant if is_rising(rings) { is_ordered(stretches) }
    invariant if is_rising(rings) {
      every i in 0..at { covers(stretches[owners[i]], rings[i], slack) }
    }

    invariant every i in 1..at {
      owners[i] == owners[i - 1]
        or (owners[i] == owners[i - 1] + 1
          and stretches[owners[i - 1]].last == rings[i - 1].distance
          and stretches[owners[i]].first == rings[i].distance)
    }

    if stretches.last() is some(open)
        and max(widest, ring.diameter) - min(open.diameter, ring.diameter) <= slack {
      widest = max(widest, ring.diameter)
      stretches[stretches.size - 1] = Stretch {
        first: open.first,
        last: ring.distance,
        diameter: min(open.diameter, ring.diameter),
      }
    } else {
      widest = ring.diameter
      stretches.push(Stretch { first: ring.distance, last: ring.distance, diameter: ring.diameter })
    }

    spec owners = owners + [stretches.size - 1]
  }

  stretches
}

// Returns none before the first ring and after the last, where nothing was measured.
pub fn diameter_at(stretches: [Stretch], distance: Int) -> Diameter? {
  claim if is_ordered(stretches) {
    every stretch in stretches {
      if stretch.first <= distance <= stretch.last { result == stretch.diameter }
    }
  }

  claim if is_ordered(stretches) {
    every i in 1..stretches.size {
      if stretches[i - 1].last < distance < stretches[i].first {
        result == min(stretches[i - 1].diameter, stretches[i].diameter)
      }
    }
  }

  index = stretches.partition_point(stretch => stretch.last < distance)
  stretch = try stretches.get(index)
  if stretch.first <= distance { return stretch.diameter }
  min((try stretches.get(index - 1)).diameter, stretch.diameter)
}

// The least diameter anywhere in a span. Returns none if it goes beyond the first or the last ring.
pub fn least_diameter(stretches: [Stretch], span: Span) -> Diameter? {
  claim if is_ordered(stretches) and result is some(least) { is_least(stretches, span, least) }

  var least = min(try diameter_at(stretches, span.first), try diameter_at(stretches, span.last))

  // A stretch that an end is in, or next to, has been counted.
  var at = stretches.partition_point(stretch => stretch.first <= span.first)
  spec var thinnest = if diameter_at(stretches, span.first) == least {
    span.first
  } else {
    span.last
  }

  while at < stretches.size and stretches[at].first <= span.last {
    invariant if is_ordered(stretches) {
      span.first <= thinnest <= span.last and diameter_at(stretches, thinnest) == least
    }

    spec thinnest = if stretches[at].diameter < least { stretches[at].first } else { thinnest }
    least = min(least, stretches[at].diameter)
    at += 1
  }

  prove every distance in span.first..=span.last {
    if is_ordered(stretches) { is_at_least(stretches, distance, least) }
  } by {
    nowhere_thinner(stretches, span, least, distance)
  }

  least
}

// Whether this is the least diameter that's told at any distance in a span.
pub spec fn is_least(stretches: [Stretch], span: Span, least: Int) -> Bool {
  (every distance in span.first..=span.last { is_at_least(stretches, distance, least) })
    and any distance in span.first..=span.last { diameter_at(stretches, distance) == least }
}

spec fn is_at_least(stretches: [Stretch], distance: Int, least: Int) -> Bool {
  diameter_at(stretches, distance) is some(told) and least <= told
}

proof fn nowhere_thinner(stretches: [Stretch], span: Span, least: Int, distance: Int) {
  require is_ordered(stretches) and span.first <= distance <= span.last
  require is_at_least(stretches, span.first, least) and is_at_least(stretches, span.last, least)
  require every stretch in stretches {
    if span.first < stretch.first <= span.last { least <= stretch.diameter }
  }

  claim is_at_least(stretches, distance, least)
}

spec fn is_rising(rings: [Reading]) -> Bool {
  every i in 1..rings.size { rings[i - 1].distance < rings[i].distance }
}

pub spec fn is_ordered(stretches: [Stretch]) -> Bool {
  every i in 0..stretches.size {
    stretches[i].first <= stretches[i].last
      and every earlier in 0..i { stretches[earlier].last < stretches[i].first }
  }
}

spec fn covers(stretch: Stretch, ring: Reading, slack: Int) -> Bool {
  stretch.first <= ring.distance <= stretch.last
    and ring.diameter - slack <= stretch.diameter <= ring.diameter
}
