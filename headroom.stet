// Orders steps that take from one stock and give back to it, so that they need as small a starting
// reserve as possible.
//
// The claims here are promises about a caller's own steps and chains. src/proofs/answers.stet has
// those that say just which order is returned, and so when its amounts are too large.

pub module

import ./src/ending
import ./src/floor { is_floor }
import ./src/input
import ./src/last_step { can_be_last }
import ./src/leaving { steps_left }
import ./src/links {
  any_links, are_known, chains_join, chains_only_branch, has_an_order, has_name, is_cycle, is_known,
  is_repeated, is_unknown, keeps_chains, names_are_valid,
}
import ./src/ordering { best_orders_fit, needs_least }
import ./src/problem
import ./src/progress { is_real_progress, is_too_soon }
import ./src/proofs/answers
import ./src/proofs/resuming
import ./src/report
import ./src/stock {
  fits_in_ints, is_enough, keeps_ties, levels_fit, puts_helpful_first, runs_last,
}
import ./src/verdict

pub type Need = stock.Need
pub type Step = stock.Step
pub type Plan = report.Plan
pub type Problem = problem.Problem
pub type Space = verdict.Space
pub type Verdict = verdict.Verdict

// A plan for the steps that are left, and whether it can start now.
pub data Assessment {
  plan: Plan,
  // No order that keeps the chains can run with less than this.
  floor: Int,
  verdict: Verdict,
}

// Reports on the steps in the order that they're given, without moving any.
pub fn measure(order: [Step]) -> Plan fails Problem {
  claim if succeeds { result.order == order and result.is_accurate() }
  claim if succeeds { not result.is_known_smallest }
  claim if fits_in_ints(order) { succeeds } else { fails :too_large }
  claim never panics
  claim terminates

  report.measure(order)
}

// Orders the steps so that they need a small reserve, and reports on that order. Each chain is the
// names of some steps that have to run in that order, though other steps may run between them.
// The plan says whether its reserve is known to be the smallest, and README.md says when it is.
// `last` names a step that has to end the order.
pub fn plan(steps: [Step], chains: [List<Text>] = [], last: Str? = none) -> Plan fails Problem {
  spec before_last = steps.filter(step => step.name != last)

  // The order: each step runs once, and each chain keeps its order.
  claim if succeeds {
    is_permutation(result.order, steps) and keeps_chains(result.order, chains)
  }

  // If I name a last step, it ends the order, and no step runs after it.
  claim if succeeds and last is some(name) {
    result.order.last() is some(step) and step.name == name and runs_last(result.order, last)
  }

  // With no chains, helpful steps go first, and equally good steps stay in the order given.
  claim if succeeds and chains.is_empty() and last is none { puts_helpful_first(result.order) }
  claim if succeeds and chains.is_empty() and last is none { keeps_ties(result.order, steps) }

  // The reserve: it's just enough for the order, and the levels and the tightest step are right.
  claim if succeeds { result.is_accurate() }

  // With no chains, no other order needs a smaller reserve. Here and below, only orders that end
  // with the last step count, if one is named.
  claim every other: List<Step> {
    every reserve: Int {
      if succeeds
          and chains.is_empty()
          and is_permutation(other, steps)
          and runs_last(other, last)
          and is_enough(other, reserve) {
        result.reserve <= reserve
      }
    }
  }

  // Nor does any that keeps the chains, unless they join.
  claim every other: List<Step> {
    every reserve: Int {
      if succeeds
          and not chains_join(steps, chains)
          and is_permutation(other, steps)
          and keeps_chains(other, chains)
          and runs_last(other, last)
          and is_enough(other, reserve) {
        result.reserve <= reserve
      }
    }
  }

  // With at most 20 steps besides the last, that's so even if they join, unless a best order is too
  // large for Ints.
  claim if before_last.size <= 20 and best_orders_fit(steps, chains, last) {
    if succeeds { needs_least(result.order, steps, chains, last) } else { never fails :too_large }
  }

  // At any size, planning never makes things worse than running the steps as given.
  claim every reserve: Int {
    if succeeds
        and keeps_chains(steps, chains)
        and runs_last(steps, last)
        and fits_in_ints(steps)
        and is_enough(steps, reserve) {
      result.reserve <= reserve
    }
  }

  // Knowing that it's the smallest: a plan that says so is right.
  claim if succeeds and result.is_known_smallest { needs_least(result.order, steps, chains, last) }

  // It says so whenever that's true of at most 20 steps, and at any size if the chains only branch.
  claim if succeeds and before_last.size <= 20 and needs_least(result.order, steps, chains, last) {
    result.is_known_smallest
  }

  claim if succeeds and chains_only_branch(steps, chains) { result.is_known_smallest }

  // Refusals: names are refused exactly when one is repeated or unknown, and the problem has it.
  claim (fails :duplicate_name(_) or fails :unknown_step(_))
    == not (names_are_valid(steps, chains) and is_known(last, steps))
  claim if fails :duplicate_name(name) { is_repeated(steps, name) }
  claim if fails :unknown_step(name) {
    is_unknown(steps, chains, name) or (name == last and not has_name(steps, name))
  }

  // A cycle is only reported if no order keeps the chains, and its names do form one.
  claim if fails :cycle(names) { is_cycle(names, chains) }
  claim every other: List<Step> {
    if fails :cycle(_) and is_permutation(other, steps) { not keeps_chains(other, chains) }
  }

  // A step is only refused as the last if a chain has another just after it.
  claim if fails :cannot_be_last(name, next) { name == last and any_links(chains, name, next) }

  claim never fails :done_too_soon(_, _)
  claim never panics
  claim terminates

  if last is some(name) {
    (left, step) = input.split(steps, chains, name)
    prove left.steps == before_last
    proof ending.carries_over(steps, chains, left, step)
    proof leaving.chains_are_alike(left, [name], steps, chains)
    proof leaving.adds_no_join([name], steps, chains)
    return ending.plan(left.steps, left.chains, step)
  }

  prove before_last == steps
  choice = ordering.choose(steps, chains)
  Plan { ..report.measure(choice.order()), is_known_smallest: choice.is_known_smallest }
}

// Tells whether the steps can run in the space that there is now, and if not, how much to free.
// `done` names the steps that have already run, whose amounts `space` already shows. The plan and
// the floor don't depend on `space`. `last` names a step that has to end the order.
pub fn assess(
  steps: [Step],
  chains: [List<Text>] = [],
  space: Space,
  done: [Text] = [],
  last: Str? = none,
) -> Assessment fails Problem {
  spec to_run = steps_left(steps, done)
  spec before_last = to_run.filter(step => step.name != last)

  // The plan: each step that's left runs once, each chain keeps its order, and the report is right.
  claim if succeeds {
    is_permutation(result.plan.order, to_run)
      and keeps_chains(result.plan.order, chains)
      and result.plan.is_accurate()
  }

  // If I name a last step, it ends the order unless no step is left, and no step runs after it.
  claim if succeeds and last is some(name) {
    runs_last(result.plan.order, last)
      and if result.plan.order.last() is some(step) { step.name == name }
  }

  // The floor: no order runs below it, and the plan says that it's the smallest exactly if it's
  // reached.
  claim if succeeds {
    is_floor(result.floor, to_run, chains, last)
      and result.floor <= result.plan.reserve
      and result.plan.is_known_smallest == (result.plan.reserve == result.floor)
  }

  // Unless the chains of the steps that are left join before any last step, I'm never left
  // guessing.
  claim if succeeds and not chains_join(before_last, chains) {
    result.floor == result.plan.reserve and result.verdict is not :not_known(_)
  }

  // They never join unless my whole chains do.
  claim if succeeds and not chains_join(steps, chains) { not chains_join(before_last, chains) }

  // The verdict: it follows from the reserve, the floor and the space, and so do its amounts.
  claim if succeeds { result.verdict.is_right(result.plan, result.floor, space) }

  // If I'm told that it fits, I never run short.
  claim if succeeds and result.verdict is :fits(_, _) { is_enough(result.plan.order, space) }

  // If I'm told that it can't fit, no order that keeps my chains and my last step runs in my space.
  claim every other: List<Step> {
    if succeeds
        and result.verdict is :cannot_fit(_)
        and is_permutation(other, to_run)
        and keeps_chains(other, chains)
        and runs_last(other, last) {
      not is_enough(other, space)
    }
  }

  // If the steps that are left can run in my space as I've listed them, I'm told that it fits.
  claim if succeeds
      and keeps_chains(to_run, chains)
      and runs_last(to_run, last)
      and fits_in_ints(to_run)
      and is_enough(to_run, space) {
    result.verdict is :fits(_, _)
  }

  // Refusals: bad names, cycles and steps done too soon are all refused, and each problem is real.
  claim if succeeds { is_real_progress(steps, chains, done) }
  claim if succeeds and last is some(name) { can_be_last(name, steps, chains, done) }
  claim (fails :duplicate_name(_) or fails :unknown_step(_))
    == not (names_are_valid(steps, chains) and are_known(done, steps) and is_known(last, steps))
  claim if fails :duplicate_name(name) { is_repeated(steps, name) }
  claim if fails :unknown_step(name) {
    is_unknown(steps, chains, name)
      or ((done.has(name) or name == last) and not has_name(steps, name))
  }

  claim if fails :cycle(names) { is_cycle(names, chains) and not has_an_order(steps, chains) }
  claim if fails :done_too_soon(name, waits_for) {
    if last is some(given) and done.has(given) and to_run.first() is some(first) {
      name == given and waits_for == first.name
    } else {
      is_too_soon(name, waits_for, chains, done)
    }
  }

  claim if fails :cannot_be_last(name, next) { name == last and any_links(chains, name, next) }

  claim never panics
  claim terminates

  (left, last_to_run) = input.left_after(steps, chains, done, last)
  prove left.steps == before_last
  proof if last_to_run is some(step) {
    ending.carries_over(to_run, chains, left, step)
    leaving.chains_are_alike(left, [step.name], to_run, chains)
    input.both_are_at_ends(steps, chains, done, step.name)
    leaving.adds_no_join(done + [step.name], steps, chains)
  } else {
    leaving.chains_are_alike(left, done, steps, chains)
    leaving.adds_no_join(done, steps, chains)
    prove keeps_chains(left.steps, left.chains) == keeps_chains(to_run, chains)
  }

  found = ending.outlook_for(left, last_to_run)
  answer = Verdict.of(found.plan, found.floor, space)
  Assessment { plan: found.plan, floor: found.floor, verdict: answer }
}

// If I free what I'm told to, it fits. The levels are then the plan's own, so none is too large.
pub proof fn freeing_is_enough(
  steps: [Step],
  chains: [List<Text>],
  space: Space,
  done: [Text],
  last: Str?,
  more: Space,
) {
  claim if assess(steps, chains, space, done, last) returns first {
    if first.verdict is :cannot_fit(to_free) | :not_known(to_free) and more == space + to_free {
      assess(steps, chains, more, done, last) returns second and second.verdict is :fits(0, _)
    }
  }

  if assess(steps, chains, space, done, last) returns first {
    prove levels_fit(first.plan.order, first.plan.reserve)
    answers.space_only_gives_the_verdict(steps, chains, space, done, last)
    answers.space_only_gives_the_verdict(steps, chains, more, done, last)
  }
}

// If it fits, and I run the first `count` steps of that order, it still fits in the level that I
// was told to expect, so long as I list the rest in that order. Only a level that's too large for
// an Int can get that second call refused.
pub proof fn going_on_fits(
  steps: [Step],
  chains: [List<Text>],
  space: Space,
  done: [Text],
  last: Str?,
  count: Size,
  relisted: [Step],
  now_done: [Text],
  level: Space,
) {
  require is_permutation(relisted, steps), are_known(now_done, steps)
  claim if assess(steps, chains, space, done, last) returns first
      and first.verdict is :fits(_, levels)
      and 0 < count <= levels.size
      and level == levels[count - 1]
      and steps_left(relisted, now_done) == first.plan.order[count..] {
    if assess(relisted, chains, level, now_done, last) returns second {
      second.verdict is :fits(_, _)
    } else {
      assess(relisted, chains, level, now_done, last) fails :too_large
    }
  }

  if assess(steps, chains, space, done, last) returns first
      and first.verdict is :fits(_, levels)
      and 0 < count <= levels.size
      and level == levels[count - 1]
      and steps_left(relisted, now_done) == first.plan.order[count..] {
    spec order = first.plan.order
    prove levels_fit(order, space)
    resuming.rest_still_runs(order, count, space, level)
    resuming.listing_is_ignored(steps, relisted, chains)
    prove keeps_chains(order[count..], chains) and runs_last(order[count..], last)
    prove are_known(now_done, relisted) and is_known(last, relisted)
    if assess(relisted, chains, level, now_done, last) fails :done_too_soon(name, waits_for) {
      resuming.none_ran_too_soon(
        name, waits_for, order, count, steps, chains, done, relisted, now_done,
      )
    }
  }
}
