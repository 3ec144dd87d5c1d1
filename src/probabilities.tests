fn are_near(found: [F64], expected: [F64]) -> Bool {
  found.size == expected.size
    and List
      .filled_by(found.size, i => found[i] / expected[i])
      .all(ratio => ratio.is_near(1.0, 1e-6))
}

test "normal probabilities are those of the printed tables" {
  found = Probabilities.normal(Zones.by_sigma(50.0, 2.0), 50.0, 2.0)
  expect are_near(found.above, [0.3413447, 0.1359051, 0.02140023, 0.001349898])
  expect found.below == found.above and found.on_center == 0.0
}

test "a mean that has moved up makes the zones above likelier" {
  found = Probabilities.normal(Zones.new(0.0, [-1.0], [1.0]), 1.0, 1.0)
  expect are_near(found.above, [0.3413447, 0.5]) and are_near(found.below, [0.1359051, 0.02275013])
}

test "zones far from the mean keep their precision" {
  found = Probabilities.normal(Zones.new(0.0, [], [10.0, 20.0]), 10.0, 1.0)
  expect are_near(found.below + found.above, [7.619853e-24, 0.5, 0.5, 7.619853e-24])
}

test "a normal distribution needs a finite mean and a positive sigma" {
  (mean, sigma) = each((F64.nan(), 1.0), (0.0, 0.0), (0.0, -1.0), (0.0, F64.infinity()))
  expect Probabilities.normal(Zones.new(0.0, [], []), mean, sigma) fails :not_a_normal_distribution
}

test "each zone that can occur is listed by a value in it" {
  given = Probabilities { below: [0.125, 0.125], on_center: 0.25, above: [0.25, 0.0, 0.25] }
  expect chances(Zones.new(5.0, [4.0], [6.0, 7.0]), given).map(c => (c.value, c.probability))
    == [(4.0, 0.125), (-F64.infinity(), 0.125), (5.0, 0.25), (6.0, 0.25), (F64.infinity(), 0.25)]
}

fn halves(below: F64, above: F64) -> List<Chance> {
  chances(Zones.new(0.0, [], []), Probabilities { below: [below], above: [above] })
}

test "probabilities have to fit the zones and add up to 1" {
  expect chances(Zones.new(0.0, [], [1.0]), Probabilities {
    below: [0.5, 0.25],
    above: [0.25],
  }) fails :wrong_zone_count(1, 2)

  expect halves(each(-0.5, F64.nan()), 1.5) fails :not_a_probability(_)
  expect halves(0.5, each(0.4999, 0.5001, F64.infinity())) fails :total_is_not_one(_)
}

test "a total that's only off by rounding is scaled to 1" {
  expect halves(0.4999999, 0.4999999).all(chance => chance.probability == 0.5)
}

// The expected areas were worked out to 700 digits with Python's mpmath.
test "a zone keeps its precision however narrow, far out or vast it is" {
  (inner, outer, mean, sigma, expected) = each(
    (0.0, 1.0, 0.0, 1000000000.0, 3.989422804014e-10),
    (0.0, 1.0, 0.0, 1e17, 3.989422804014e-18),
    (0.0, 1.0, 1e17, 1e17, 2.419707245191e-18),
    (0.0, 1.0, 0.5, 1000000000000.0, 3.989422804014e-13),
    (1.0, 1.0000000001, 0.0, 1.0, 2.419707445278e-11),
    (1.0, 1.0029, 0.0, 1.0, 0.0007006976156342),
    (1.0, 1.0031, 0.0, 1.0, 0.0007489465785391),
    (30.0, 30.00009, 0.0, 1.0, 1.324492649897e-200),
    (30.0, 30.00011, 0.0, 1.0, 1.618339017071e-200),
    (30.0, 30.002, 0.0, 1.0, 2.860613788017e-199),
    (37.0, 38.0, 0.0, 1.0, 5.725571222525e-300),
    (1e308, 1.5e308, -1e308, 1e308, 0.0165404666224),
    (-1e308, 1e308, 0.0, 1.5e308, 0.4950149249062),
  )

  above = Probabilities.normal(Zones.new(inner, [], [outer]), mean, sigma).above[0]
  below = Probabilities.normal(Zones.new(-inner, [-outer], []), -mean, sigma).below[0]
  expect (above / expected).is_near(1.0, 1e-10) and below == above
}

test "normal probabilities are always accepted for their zones" (
  a: F64,
  b: F64,
  mean: F64,
  sigma: F64,
) {
  zones = Zones.new(min(a, b), [], [max(a, b)]) catch _ { return }
  normal = Probabilities.normal(zones, mean, sigma.abs()) catch _ { return }
  expect chances(zones, normal).size == 3
}
