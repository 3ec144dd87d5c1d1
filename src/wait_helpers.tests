// Helpers for the tests that draw rules and probabilities, and ask for their wait.

import random
import ./helpers { is_close, some_region }
import ./markov { Stage, expected_wait }
import ./patterns { Pattern }
import ./probabilities { Probabilities }
import ./waits { windows_to_settle }

// The weights, scaled to add up to 1.
pub fn scaled(weights: [F64]) -> List<F64> {
  total = weights.sum()
  weights.map(weight => weight / total)
}

// The same, once any one of them has had 1 added, so that they're never all 0 or tiny.
pub fn scaled_with_one_likely(edit rng: random.Rng, take weights: List<F64>) -> List<F64> {
  weights[rng.below(weights.size)] += 1.0
  scaled(weights)
}

// Chances for this many zones, of which any `in_use` can occur, and are about as likely.
pub fn some_chances(edit rng: random.Rng, zones: Size, in_use: Size) -> List<F64> {
  var weights = List.filled_by(zones, i => if i < in_use { 1.0 + rng.float() } else { 0.0 })
  rng.shuffle(edit weights)
  scaled(weights)
}

// The chances are listed from the lowest zone up, and `center` is the center's place among them.
pub fn as_probabilities(chances: [F64], center: Size) -> Probabilities {
  Probabilities {
    below: chances[..center].reversed(),
    on_center: chances[center],
    above: chances[center + 1..],
  }
}

// How many powers of ten the rarest zone may be below the likeliest.
pub fn some_rarity(edit rng: random.Rng) -> F64 { [1.0, 5.0, 330.0][rng.below(3)] }

// Probabilities for three boundaries a side, where about half of the zones can't occur.
pub fn some_probabilities(edit rng: random.Rng, rarity: F64) -> Probabilities {
  weights = List.filled_by(9, _ => F64(rng.below(2)) * F64(10).pow(-rarity * rng.float()))
  as_probabilities(scaled_with_one_likely(edit rng, weights), 4)
}

pub fn some_longest_window(edit rng: random.Rng) -> Size { [2, 4, 12][rng.below(3)] }

pub fn some_zone_pattern(edit rng: random.Rng, longest_window: Size) -> Pattern {
  window = rng.between(1, longest_window)
  :zone(rng.between(1, window), window, some_region(edit rng, rng.below(4)))
}

pub fn expect_to_settle_early(stages: [Stage], reach: Size) {
  step_limit = windows_to_settle * reach / 20
  expect (expected_wait(stages, step_limit) catch :too_long { 1.0 }) >= 1.0 - 1e-9
}

// In a very long window, rounding adds up to more than the usual tolerance. A tolerance of 0 puts a
// short window in the same position.
pub fn expect_to_settle_despite_rounding(stages: [Stage], reach: Size) {
  step_limit = windows_to_settle * reach
  usual = expected_wait(stages, step_limit) catch :too_long { return }
  expect is_close(expected_wait(stages, step_limit, tolerance: 0.0), usual)
}
