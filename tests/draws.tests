// Random inputs, which are the same on every run.

import headroom { Step }
import random
import ./model { names, step }

// In half of the rounds the amounts are tiny, so that ranks often tie.
pub fn random_steps(count: Size, round: Int, edit rng: random.Rng) -> List<Step> {
  limit = if round % 2 == 0 { 3 } else { 30 }
  List.filled_by(count, at => step("{at}", rng.below(2 * limit), rng.below(2 * limit + 1) - limit))
}

// Tries many sets of up to eight steps, and passes their names in a random order.
pub fn for_random_steps<E>(check: fn([Step], [Text], edit random.Rng) fails E) fails E {
  var rng = random.new(1)
  for round in 0..4000 {
    steps = random_steps(1 + rng.below(8), round, edit rng)
    var shuffled = names(steps)
    rng.shuffle(edit shuffled)
    check(steps, shuffled, edit rng)
  }
}
