// A center, the boundaries on each side of it, and the regions that they mark out.

// Each side lists its boundaries from the center outward. A side may have any number of them.
pub type Zones {
  pub readonly center: F64,
  pub readonly below: List<F64>,
  pub readonly above: List<F64>,
}
  claim are_in_order(@center, @below, @above)

pub type InvalidZones = not_finite(F64) | out_of_order(F64) | sigma_not_positive(F64)

pub InvalidZones is Shown {
  fn text(self) -> Text {
    match self {
      :not_finite(number) => "zones need finite numbers, and got {number}"
      :out_of_order(boundary) => "the boundary {boundary} isn't farther out than the line before it"
      :sigma_not_positive(sigma) => "sigma has to be more than 0, and is {sigma}"
    }
  }
}

// Where a rule looks for readings. Line 0 is the center, line 1 is the first boundary out from it,
// and so on. A reading that's exactly on a line isn't beyond it.
pub type Region =
  | above(line: Size)
  | below(line: Size)
  | same_side(line: Size)    // Beyond the line, all above it or all below it.
  | either_side(line: Size)  // Beyond the line, in any mix of above and below.
  | within(line: Size)       // Beyond the line on neither side.

pub fn Zones.new(center: F64, below: [F64], above: [F64]) -> Zones fails InvalidZones {
  claim succeeds == are_in_order(center, below, above)
  claim if succeeds {
    result.center == center and identical(result.below, below) and identical(result.above, above)
  }

  if not center.is_finite() { fail :not_finite(center) }
  check_side(center, below, (inner, outer) => outer < inner)
  check_side(center, above, (inner, outer) => outer > inner)
  Zones { center, below, above }
}

fn check_side(center: F64, boundaries: [F64], is_farther: fn(F64, F64) -> Bool) fails InvalidZones {
  var inner = center
  for boundary in boundaries {
    if not boundary.is_finite() { fail :not_finite(boundary) }
    if not is_farther(inner, boundary) { fail :out_of_order(boundary) }
    inner = boundary
  }
}

// The usual zones, with boundaries at 1, 2 and 3 standard deviations on each side.
pub fn Zones.by_sigma(center: F64, sigma: F64) -> Zones fails InvalidZones {
  if sigma <= 0.0 { fail :sigma_not_positive(sigma) }
  line = [-1, -2, -3, 1, 2, 3].map(n => {
    decimal_offset(center, sigma, n) else { center + sigma * F64(n) }
  })

  Zones.new(center, line[..3], line[3..])
}

// Works out center + sigma * n in decimal, as a person would. In floats 0.1 + 0.7 is less than 0.8,
// so a reading of 0.8 would be beyond the boundary that it's on. Returns none if the exact answer
// has too many digits for an Int.
fn decimal_offset(center: F64, sigma: F64, n: Int) -> F64? {
  (center_digits, center_exponent) = try center.decimal_digits()
  (sigma_digits, sigma_exponent) = try sigma.decimal_digits()

  // A center of 0 has no last digit for sigma's to line up with.
  if center_digits == 0 {
    return F64.from_decimal(try sigma_digits.checked_mul(n), sigma_exponent)
  }

  exponent = min(center_exponent, sigma_exponent)
  start = try with_zeros(center_digits, center_exponent - exponent)
  step = try with_zeros(sigma_digits, sigma_exponent - exponent)
  F64.from_decimal(try start.checked_add(try step.checked_mul(n)), exponent)
}

fn with_zeros(digits: Int, zeros: Size) -> Int? {
  digits.checked_mul(try Int(10).checked_pow(zeros))
}

// Whether the region's line exists on every side that it looks at.
pub fn Zones.has_line_for(self, region: Region) -> Bool {
  // A side has the line just if some value is beyond it there.
  claim result == match region {
    :above(line) => @is_over(line, F64.infinity())
    :below(line) => @is_under(line, -F64.infinity())
    :same_side(line) | :either_side(line) | :within(line) => {
      @is_over(line, F64.infinity()) and @is_under(line, -F64.infinity())
    }
  }

  match region {
    :above(line) => line <= @above.size
    :below(line) => line <= @below.size
    :same_side(line) | :either_side(line) | :within(line) => line <= min(@above.size, @below.size)
  }
}

// Whether one value, taken alone, is in the region. Nothing is beyond a line that a side lacks.
pub fn Zones.is_in(self, region: Region, value: F64) -> Bool {
  claim result == match region {
    :above(line) => @is_over(line, value)
    :below(line) => @is_under(line, value)
    :same_side(line) | :either_side(line) => @is_over(line, value) or @is_under(line, value)
    :within(line) => not (@is_over(line, value) or @is_under(line, value))
  }

  // No value is on both sides of the center.
  claim if result and region is :above(_) { value > @center }
  claim if result and region is :below(_) { value < @center }

  match region {
    :above(line) => @is_above(line, value)
    :below(line) => @is_below(line, value)
    :same_side(line) | :either_side(line) => @is_above(line, value) or @is_below(line, value)
    :within(line) => not @is_above(line, value) and not @is_below(line, value)
  }
}

fn Zones.is_above(self, line: Size, value: F64) -> Bool {
  if line == 0 { value > @center } else { line <= @above.size and value > @above[line - 1] }
}

fn Zones.is_below(self, line: Size, value: F64) -> Bool {
  if line == 0 { value < @center } else { line <= @below.size and value < @below[line - 1] }
}

// Whether the lines are all finite, and each is farther out than every one before it.
spec fn are_in_order(center: F64, below: [F64], above: [F64]) -> Bool {
  center.is_finite()
    and (every i, boundary in below {
      boundary.is_finite() and boundary < center and every inner in below[..i] { boundary < inner }
    })
    and every i, boundary in above {
      boundary.is_finite() and boundary > center and every inner in above[..i] { boundary > inner }
    }
}

// Whether, on each side that the region looks at, it tells the wildest reading from one on the
// center. If it didn't, no drift to that side would ever be noticed.
pub spec fn Zones.watches_its_sides(self, region: Region) -> Bool {
  has_center = @is_in(region, @center)
  (region is :below(_) or @is_in(region, F64.infinity()) != has_center)
    and (region is :above(_) or @is_in(region, -F64.infinity()) != has_center)
}

spec fn Zones.is_over(self, line: Int, value: F64) -> Bool {
  ([@center] + @above).get(line) is some(limit) and value > limit
}

spec fn Zones.is_under(self, line: Int, value: F64) -> Bool {
  ([@center] + @below).get(line) is some(limit) and value < limit
}

// Numbers the zones outward, from 1 above the center and from -1 below it. The center itself is 0.
pub spec fn Zones.zone_of(self, value: F64) -> Int {
  claim -@below.size - 1 <= result <= @above.size + 1

  ([@center] + @above).count(line => value > line)
    - ([@center] + @below).count(line => value < line)
}

// No region splits a zone.
pub proof fn zone_decides(zones: Zones, region: Region, a: F64, b: F64) {
  require zones.zone_of(a) == zones.zone_of(b)

  claim zones.is_in(region, a) == zones.is_in(region, b)

  line = match region {
    :above(n) | :below(n) | :same_side(n) | :either_side(n) | :within(n) => n
  }

  beyond_by_zone(zones, line, a)
  beyond_by_zone(zones, line, b)
}

// A boundary is in the zone on its inner side.
pub proof fn zones_of_lines(zones: Zones) {
  claim zones.zone_of(zones.center) == 0
  claim every i, boundary in zones.above { zones.zone_of(boundary) == i + 1 }
  claim every i, boundary in zones.below { zones.zone_of(boundary) == -i - 1 }
  claim zones.zone_of(F64.infinity()) == zones.above.size + 1
  claim zones.zone_of(-F64.infinity()) == -zones.below.size - 1

  beyond_by_zone(zones, 0, zones.center)
  prove every i, boundary in zones.above { zones.zone_of(boundary) == i + 1 } by {
    beyond_by_zone(zones, i, boundary)
    beyond_by_zone(zones, i + 1, boundary)
  }

  prove every i, boundary in zones.below { zones.zone_of(boundary) == -i - 1 } by {
    beyond_by_zone(zones, i, boundary)
    beyond_by_zone(zones, i + 1, boundary)
  }

  beyond_by_zone(zones, zones.above.size, F64.infinity())
  beyond_by_zone(zones, zones.below.size, -F64.infinity())
}

proof fn beyond_by_zone(zones: Zones, line: Int, value: F64) {
  require line >= 0

  claim zones.is_over(line, value) == (zones.zone_of(value) > line)
  claim zones.is_under(line, value) == (zones.zone_of(value) < -line)

  (above, below) = ([zones.center] + zones.above, [zones.center] + zones.below)
  passed_in_order(above, each => value > each)
  passed_in_order(below, each => value < each)
}

// If a line is only passed after those before it, then the count of those passed says which they
// are.
proof fn passed_in_order(lines: [F64], is_passed: fn(F64) -> Bool) {
  require every i in 1..lines.size {
    if is_passed(lines[i]) { is_passed(lines[i - 1]) }
  }

  claim every i, line in lines { is_passed(line) == (i < lines.count(is_passed)) }

  if lines.size > 0 { passed_in_order(lines[..lines.size - 1], is_passed) }
}
