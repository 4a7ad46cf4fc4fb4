import ./made_up/sections { circle }

fn askew(distance: Distance, x: Coordinate, radius: Coordinate) -> Section {
  circle(distance, radius, Point { x, y: -x })
}

test "a section between two stored ones is in proportion" {
  var far = askew(500, 800, 1400)
  far.waves[3] = Wave { cosine: 40, sine: -80 }
  var expected = askew(200, 200, 1100)
  expected.waves[3] = Wave { cosine: 10, sine: -20 }
  expect section_at([askew(100, 0, 1000), far], 200) == expected
}

test "a stored section comes back as it is, and goes on past the ends" {
  sections = [askew(100, 0, 1000), askew(200, 7, 1100), askew(300, 3, 900)]
  for section in sections { expect section_at(sections, section.distance) == section }
  expect section_at(sections, 0) == askew(0, 0, 1000)
  expect section_at(sections, 999) == askew(999, 3, 900)
}

test "the waves add up to a Fourier series" (section: Section, bearing: Bearing) {
  angle = tau * F64(bearing) / F64(turn)
  var exact = F64(section.radius), amplitudes = 0.0
  for i, wave in section.waves {
    crests = F64(i + 2)
    exact += F64(wave.cosine) * (crests * angle).cos() + F64(wave.sine) * (crests * angle).sin()
    amplitudes += F64(wave.cosine.abs() + wave.sine.abs())
  }

  // The table's angles are up to half of a 4096th of a turn away.
  expect (F64(section.radius_at(bearing)) - exact).abs() <= 0.5 + amplitudes * 0.0008
}

test "bearings go counterclockwise from the x axis" {
  center = Point { x: 10, y: 10 }
  places = [(20, 10), (20, 20), (10, 20), (0, 10), (10, 0), (10, 10)]
  expect places.map(((x, y)) => bearing_of(Point { x, y }, center))
    == [0, turn / 8, turn / 4, turn / 2, 3 * turn / 4, 0]
}
