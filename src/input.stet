// Checks a caller's input, and works out which steps have to be ordered. The checks are in the
// order in which faults are reported, and cover the done steps too.

part proofs/input

import ./cycle
import ./last_step { can_be_last, comes_before }
import ./leaving { Left, are_at_ends, steps_left }
import ./links {
  Links, any_links, are_known, ends_its_chains, has_an_order, has_name, is_cycle, is_known,
  is_repeated, is_unknown, known_names, names_are_valid, step_named,
}
import ./problem { Problem }
import ./progress { is_real_progress, is_too_soon }
import ./stock { Step }

// For `plan`, the steps that run before the last, and that step.
pub fn split(steps: [Step], chains: [List<Text>], last: Str) -> (Left, Step) fails Problem {
  claim if succeeds {
    result.1.name == last and comes_before(result.0, result.1, steps, chains)
  }

  claim if succeeds {
    has_an_order(steps, chains) and has_an_order(result.0.steps, result.0.chains)
  }

  claim (fails :duplicate_name(_) or fails :unknown_step(_))
    == not (names_are_valid(steps, chains) and has_name(steps, last))
  claim if fails :duplicate_name(name) { is_repeated(steps, name) }
  claim if fails :unknown_step(name) {
    is_unknown(steps, chains, name) or (name == last and not has_name(steps, name))
  }

  claim if fails :cycle(names) { is_cycle(names, chains) and not has_an_order(steps, chains) }
  claim if fails :cannot_be_last(name, next) { name == last and any_links(chains, name, next) }
  claim never fails :done_too_soon(_, _)
  claim never fails :too_large
  claim never panics
  claim terminates

  links = Links.of(steps, chains)
  step = step_named(last, steps)
  cycle.refuse(steps, chains, links)
  last_step.refuse_follower(last, chains)
  all = Left { steps, chains: chains.filter(chain => chain.size > 1) }
  (last_step.set_aside(last, all), step)
}

// For `assess`, the steps that aren't done, with any last step apart from the others.
pub fn left_after(
  steps: [Step],
  chains: [List<Text>],
  done: [Text],
  last: Str? = none,
) -> (Left, Step?) fails Problem {
  spec to_run = steps_left(steps, done)

  claim if succeeds {
    match result.1 {
      some(step) => step.name == last and comes_before(result.0, step, to_run, chains)
      none => result.0.is_without(done, steps, chains) and (last is none or to_run.is_empty())
    }
  }

  claim if succeeds and result.1 is none and last is some(name) { done.has(name) }
  claim if succeeds { has_an_order(result.0.steps, result.0.chains) }
  claim if succeeds { is_real_progress(steps, chains, done) }
  claim if succeeds and last is some(name) { can_be_last(name, steps, chains, done) }

  claim (fails :duplicate_name(_) or fails :unknown_step(_))
    == not (names_are_valid(steps, chains) and are_known(done, steps) and is_known(last, steps))
  claim if fails :duplicate_name(name) { is_repeated(steps, name) }
  claim if fails :unknown_step(name) {
    is_unknown(steps, chains, name)
      or ((done.has(name) or name == last) and not has_name(steps, name))
  }

  claim if fails :cycle(names) { is_cycle(names, chains) and not has_an_order(steps, chains) }
  claim if fails :done_too_soon(name, waits_for) {
    if last is some(given) and done.has(given) and to_run.first() is some(first) {
      name == given and waits_for == first.name
    } else {
      is_too_soon(name, waits_for, chains, done)
    }
  }

  claim if fails :cannot_be_last(name, next) { name == last and any_links(chains, name, next) }
  claim if last is some(name) and done.has(name) and not to_run.is_empty() {
    fails and not fails :cannot_be_last(_, _)
  }

  claim never fails :too_large
  claim never panics
  claim terminates

  links = Links.of(steps, chains)
  finished = known_names(done, steps)
  ending: Step? = if last is some(name) { step_named(name, steps) } else { none }
  cycle.refuse(steps, chains, links)
  step = ending else return (progress.drop_done(finished, proof_only(done), steps, chains), none)

  last_step.refuse_done_early(step.name, steps, finished)
  left = progress.drop_done(finished, proof_only(done), steps, chains)
  last_step.refuse_follower(step.name, chains)
  if finished.has(step.name) { return (left, none) }
  (last_step.set_aside(step.name, left), step)
}
