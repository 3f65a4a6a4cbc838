// The proof that the rest of an order is still good, once its first steps have run.

import ../leaving { steps_left }
import ../links { has_an_order, has_name, keeps_chains, names_are_valid }
import ../progress { is_real_progress, is_too_soon }
import ../stock { Step, fits_in_ints, is_enough, level_after, levels_fit }

pub proof fn rest_still_runs(order: [Step], count: Int, space: Int, level: Int) {
  require 0 < count <= order.size, is_enough(order, space), levels_fit(order, space)
  require level == level_after(order[..count], space)
  claim is_enough(order[count..], level) and fits_in_ints(order[count..])

  prove every at in 0..=order.size - count {
    level_after(order[count..][..at], level) == level_after(order[..count + at], space)
  }

  prove 0 <= level <= Int.max_value()
}

// Listing the steps another way brings in no fault.
pub proof fn listing_is_ignored(steps: [Step], relisted: [Step], chains: [List<Text>]) {
  require is_permutation(relisted, steps),
    names_are_valid(steps, chains),
    has_an_order(steps, chains)
  claim names_are_valid(relisted, chains) and has_an_order(relisted, chains)
  claim every name: Text { has_name(relisted, name) == has_name(steps, name) }
}

// Nor does running the start of an order that keeps the chains.
pub proof fn none_ran_too_soon(
  name: Text,
  waits_for: Text,
  order: [Step],
  count: Int,
  steps: [Step],
  chains: [List<Text>],
  done: [Text],
  relisted: [Step],
  now_done: [Text],
) {
  require names_are_valid(steps, chains), is_real_progress(steps, chains, done)
  require is_permutation(order, steps_left(steps, done)), keeps_chains(order, chains)
  require is_permutation(relisted, steps)
  require 0 <= count <= order.size, steps_left(relisted, now_done) == order[count..]
  claim not is_too_soon(name, waits_for, chains, now_done)

  if is_too_soon(name, waits_for, chains, now_done) {
    prove has_name(order[count..], waits_for) and not has_name(order[count..], name)
  }
}
