// How likely a reading is to fall in each zone.

import math
import ./zones { Zones, zones_of_lines }

// Decimals may add up to a millionth more or less than 1. The little extra is for their becoming
// floats, which moves the total by less than 1e-15, however many there are.
const total_tolerance = 1e-6 + 1e-12

// The smallest F64 above 0. Adding it to a zone's probability makes no difference to any wait
// that's short enough to be returned.
const least_probability = 5e-324

// Each side lists its zones from the center outward, so it has one more zone than boundaries.
// on_center is for readings that equal the center, as counts and rounded measurements can.
pub data Probabilities { below: List<F64>, above: List<F64>, on_center: F64 = 0.0 }

pub type InvalidProbabilities =
  | wrong_zone_count(expected_below: Size, expected_above: Size)
  | not_a_probability(F64)
  | total_is_not_one(F64)
  | not_a_normal_distribution

pub InvalidProbabilities is Shown {
  fn text(self) -> Text {
    match self {
      :wrong_zone_count(below, above) => {
        "the zones need {below} probabilities below the center and {above} above it"
      }
      :not_a_probability(number) => "{number} isn't a probability"
      :total_is_not_one(total) => "the zones' probabilities add up to {total}, and not to 1"
      :not_a_normal_distribution => "the mean and sigma have to be finite, and sigma more than 0"
    }
  }
}

// The probabilities for normally distributed readings, whose mean needn't be the zones' center.
pub fn Probabilities.normal(zones: Zones, mean: F64, sigma: F64) -> Probabilities
    fails InvalidProbabilities {
  claim succeeds == (mean.is_finite() and sigma.is_finite() and sigma > 0.0)
  claim if succeeds {
    result.below.size == zones.below.size + 1 and result.above.size == zones.above.size + 1
  }

  // A reading can fall in any zone, however far out. A 0 would say that it can't.
  claim if succeeds {
    every probability in result.below + result.above { probability != 0.0 }
  }

  if not (mean.is_finite() and sigma.is_finite() and sigma > 0.0) {
    fail :not_a_normal_distribution
  }

  // The side below is worked out as its mirror image.
  Probabilities {
    below: normal_side(-zones.center, zones.below.map(boundary => -boundary), -mean, sigma),
    above: normal_side(zones.center, zones.above, mean, sigma),
  }
}

fn normal_side(center: F64, boundaries: [F64], mean: F64, sigma: F64) -> List<F64> {
  edges = [center] + boundaries + [F64.infinity()]
  List.filled_by(edges.size - 1, zone => {
    max(normal_area(edges[zone], edges[zone + 1], mean, sigma), least_probability)
  })
}

fn normal_area(start: F64, end: F64, mean: F64, sigma: F64) -> F64 {
  (low, high) = (sigmas_from(mean, start, sigma), sigmas_from(mean, end, sigma))

  // A narrow zone's two tails are so alike that subtracting them would leave only their rounding.
  // Simpson's rule is good to 13 digits at this width.
  width = sigmas_from(start, end, sigma)
  if width * max(low.abs(), 1.0) < 0.003 {
    return width * (density(low) + 4.0 * density(low + width / 2.0) + density(high)) / 6.0
  }

  // Subtracts the smaller pair of tails, so that a zone far from the mean keeps its precision.
  if low >= 0.0 { upper_tail(low) - upper_tail(high) } else { upper_tail(-high) - upper_tail(-low) }
}

// How many standard deviations `end` is above `start`. Halving keeps a vast distance finite.
fn sigmas_from(start: F64, end: F64, sigma: F64) -> F64 {
  distance = end - start
  if distance.is_finite() { distance / sigma } else { (end / 2.0 - start / 2.0) / sigma * 2.0 }
}

fn density(score: F64) -> F64 { (-score * score / 2.0).exp() / math.tau.sqrt() }

fn upper_tail(score: F64) -> F64 { (score / F64(2).sqrt()).erfc() / 2.0 }

// A zone, as one of the values in it. No region splits a zone, so that value stands for them all.
pub data Chance { value: F64, probability: F64 }

// Lists the zones that a reading can fall in, with probabilities that are scaled to add up to 1.
pub fn chances(zones: Zones, given: Probabilities) -> List<Chance> fails InvalidProbabilities {
  claim if succeeds { stand_for(result, zones, given) }

  // Each has its own zone's probability.
  claim if succeeds {
    any total: F64 {
      total.is_near(1.0, 1.001e-6) and every chance in result {
        identical(chance.probability, given.of_zone(zones.zone_of(chance.value)) / total)
      }
    }
  }

  if given.below.size != zones.below.size + 1 or given.above.size != zones.above.size + 1 {
    fail :wrong_zone_count(zones.below.size + 1, zones.above.size + 1)
  }

  // A boundary belongs to the zone on its inner side.
  values = zones.below + [-F64.infinity(), zones.center] + zones.above + [F64.infinity()]
  weights = given.below + [given.on_center] + given.above
  if weights.first_where(weight => not (weight >= 0.0)) is some(bad) {
    fail :not_a_probability(bad)
  }

  total = math.exact_sum(weights)
  if not total.is_near(1.0, total_tolerance) { fail :total_is_not_one(total) }

  proof zones_of_lines(zones)
  prove every i, value in values {
    zones.zone_of(value) == if i <= zones.below.size { -i - 1 } else { i - zones.below.size - 1 }
  }

  var found = List<Chance>()
  for zone, weight in weights {
    invariant every chance in found {
      any i in 0..zone { identical(chance.value, values[i]) }
    }

    invariant every chance in found {
      given.allows(zones, chance.value)
        and identical(chance.probability, given.of_zone(zones.zone_of(chance.value)) / total)
    }

    invariant every i in 0..zone {
      if weights[i] != 0.0 {
        any chance in found { identical(chance.value, values[i]) }
      }
    }

    if weight > 0.0 {
      found.push(Chance { value: values[zone], probability: weight / total })
    }
  }

  found
}

// The claims are written in terms of these definitions, which are never compiled.

spec fn Probabilities.of_zone(self, zone: Int) -> F64 {
  if zone == 0 { return @on_center }
  (if zone > 0 { @above.get(zone - 1) } else { @below.get(-zone - 1) }) else 0.0
}

// Whether a reading can have the value.
pub spec fn Probabilities.allows(self, zones: Zones, value: F64) -> Bool {
  @of_zone(zones.zone_of(value)) != 0.0
}

pub spec fn Probabilities.allows_all(self, zones: Zones, history: [F64]) -> Bool {
  every value in history { @allows(zones, value) }
}

// Whether there's one chance for each zone that a reading can fall in, and none for any other.
pub spec fn stand_for(chances: [Chance], zones: Zones, given: Probabilities) -> Bool {
  (every value: F64 {
    given.allows(zones, value)
      == any chance in chances { zones.zone_of(chance.value) == zones.zone_of(value) }
  })
    and every j in 0..chances.size {
      every i in 0..j {
        zones.zone_of(chances[i].value) != zones.zone_of(chances[j].value)
      }
    }
}
