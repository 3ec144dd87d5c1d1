fn refusal(center: F64, below: [F64], above: [F64]) -> InvalidZones? {
  _ = Zones.new(center, below, above) catch problem { return problem }
  none
}

test "boundaries have to move outward from the center" {
  expect refusal(10.0, [9.0, 9.0], []) == :out_of_order(9.0)
  expect refusal(10.0, [7.0, 8.0], []) == :out_of_order(8.0)
  expect refusal(10.0, [], [10.0]) == :out_of_order(10.0)
  expect refusal(10.0, [11.0], [9.0]) == :out_of_order(11.0)
}

test "the center, the boundaries and sigma have to be finite" {
  bad = each(F64.nan(), F64.infinity())
  expect Zones.new(bad, [], []) fails :not_finite(_)
  expect Zones.new(0.0, [-bad], []) fails :not_finite(_)
  expect Zones.new(0.0, [], [1.0, bad]) fails :not_finite(_)
  expect Zones.by_sigma(0.0, bad) fails :not_finite(_)
}

test "sigma has to be large enough to tell the boundaries apart" {
  expect Zones.by_sigma(5.0, each(0.0, -1.0)) fails :sigma_not_positive(_)
  expect Zones.by_sigma(1e20, 1.0) fails :out_of_order(_)
}

test "sigma's boundaries are the decimals that a person would work out" {
  zones = Zones.by_sigma(0.1, 0.7)
  expect zones.above == [0.8, 1.5, 2.2] and zones.below == [-0.6, -1.3, -2.0]
  expect Zones.by_sigma(0.0, 1e-30).above == [1e-30, 2e-30, 3e-30]
}

test "a center of 0 has decimal boundaries, however large sigma is" {
  expect Zones.by_sigma(0.0, 8.84e22).above == [8.84e22, 1.768e23, 2.652e23]
}

test "sigma's boundaries have the same digits in any unit" (digits: i32, step: u16, scale: i8) {
  (center, sigma, exponent) = (each(Int(digits), 0), Int(step) + 1, Int(scale) * 2)
  zones = Zones.by_sigma(F64.from_decimal(center, exponent), F64.from_decimal(sigma, exponent))
  expected = [-1, -2, -3, 1, 2, 3].map(n => F64.from_decimal(center + sigma * n, exponent))
  expect zones.below + zones.above == expected
}

test "sigma's boundaries are still right when their digits don't fit in an Int" {
  zones = Zones.by_sigma(1e-30, 2.0)
  expect zones.above == [2.0, 4.0, 6.0] and zones.below == [-2.0, -4.0, -6.0]
}

fn values_in(zones: Zones, region: Region) -> List<F64> {
  [7.0, 8.0, 9.0, 10.0, 11.0, 12.0, 13.0].filter(value => zones.is_in(region, value))
}

test "a value on a line isn't beyond it" {
  zones = Zones.new(10.0, [9.0, 8.0], [11.0, 12.0])
  expect values_in(zones, :above(0)) == [11.0, 12.0, 13.0]
  expect values_in(zones, :below(0)) == [7.0, 8.0, 9.0]
  expect values_in(zones, :above(2)) == [13.0]
  expect values_in(zones, :below(2)) == [7.0]
  expect values_in(zones, :either_side(1)) == [7.0, 8.0, 12.0, 13.0]
  expect values_in(zones, :within(1)) == [9.0, 10.0, 11.0]
  expect values_in(zones, :within(0)) == [10.0]
}

test "nothing is beyond a line that one side lacks" {
  zones = Zones.new(10.0, [], [12.0])
  expect values_in(zones, :same_side(1)) == [13.0]
  expect values_in(zones, :within(1)) == [7.0, 8.0, 9.0, 10.0, 11.0, 12.0]
  expect not zones.has_line_for(:same_side(1))
  expect zones.has_line_for(:above(1)) and zones.has_line_for(:below(0))
  expect not zones.has_line_for(:below(1)) and not zones.has_line_for(:within(2))
}
