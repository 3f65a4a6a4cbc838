// Chooses the order of the steps, before any level is worked out.

import ./cycle
import ./fuse
import ./joins
import ./links {
  Links, chains_join, chains_only_branch, is_cycle, is_repeated, is_unknown, keeps_chains,
  names_are_valid,
}
import ./problem { Problem }
import ./proofs/least
import ./proofs/naming
import ./report
import ./schedule { is_complete }
import ./search { is_lower_bound, runs_from }
import ./stock { Step, fits_in_ints, is_enough, keeps_ties, puts_helpful_first, runs_last }

// `numbers` and `links` are the quick order's, for a caller that goes on to look further.
pub data Choice { order: List<Step>, is_known_smallest: Bool, numbers: List<Size>, links: Links }

// An order that's found without a search. `numbers` is some order that keeps `links`.
pub data Quick { order: List<Step>, numbers: List<Size>, links: Links }

// Takes the quick order, unless there are few enough steps to search and that finds a better one.
pub fn choose(steps: [Step], chains: [List<Text>]) -> Choice fails Problem {
  claim if succeeds {
    is_permutation(result.order, steps) and keeps_chains(result.order, chains)
  }

  claim if succeeds {
    result.links.matches(steps, chains) and is_complete(result.numbers, result.links)
  }

  claim if succeeds and (result.is_known_smallest or not chains_join(steps, chains)) {
    needs_least(result.order, steps, chains, none)
  }

  claim if succeeds and chains_only_branch(steps, chains) { result.is_known_smallest }
  claim if succeeds and steps.size <= 20 and not result.is_known_smallest {
    not best_orders_fit(steps, chains, none)
      and not (fits_in_ints(result.order) and needs_least(result.order, steps, chains, none))
  }

  claim if succeeds { quick(steps, chains) returns _ }
  claim if quick(steps, chains) returns first {
    succeeds
      and (result.order == first.order
        or (steps.size <= 20
          and result.is_known_smallest
          and report.improves_on(result.order, first.order)))
  }

  claim never panics
  claim terminates

  Quick { order, numbers, links } = quick(steps, chains)
  proof naming.branches_are_seen(steps, chains, links)
  if joins.only_branch(links) {
    proof naming.branches_never_join(steps, chains)
    return Choice { order, is_known_smallest: true, numbers, links }
  }

  if steps.size > search.max_steps {
    return Choice { order, is_known_smallest: false, numbers, links }
  }

  if not joins.exist(links, numbers) {
    proof naming.joins_are_seen(steps, chains, links)
    return Choice { order, is_known_smallest: true, numbers, links }
  }

  found = search.best_order(steps, links)
  best = found.map(number => steps[number])
  proof naming.complete_order_is_valid(best, found, steps, chains, links)
  prove every bound: i128 {
    if runs_from(bound, found, steps) and is_lower_bound(bound, steps, links) {
      needs_least(best, steps, chains, none)
    }
  } by {
    naming.bound_is_a_floor(bound, steps, chains, links)
    search.numbers_run_alike(bound, best, found, steps)
  }

  if report.improves_on(best, order) {
    return Choice { order: best, is_known_smallest: true, numbers, links }
  }

  // Either the quick order is as good, or the best one is too large for a Plan.
  is_known_smallest = not report.needs_less(best, order)
  prove is_known_smallest or not fits_in_ints(best)
  Choice { order, is_known_smallest, numbers, links }
}

// Orders any number of steps by their ranks. `plan` in headroom.stet says what these claims mean.
pub fn quick(steps: [Step], chains: [List<Text>]) -> Quick fails Problem {
  claim if succeeds {
    is_permutation(result.order, steps) and keeps_chains(result.order, chains)
  }

  claim if succeeds {
    result.links.matches(steps, chains) and is_complete(result.numbers, result.links)
  }

  claim if succeeds and not chains_join(steps, chains) {
    needs_least(result.order, steps, chains, none)
  }

  claim every reserve: Int {
    if succeeds
        and keeps_chains(steps, chains)
        and fits_in_ints(steps)
        and is_enough(steps, reserve) {
      is_enough(result.order, reserve)
    }
  }

  claim if succeeds and chains.is_empty() {
    puts_helpful_first(result.order) and keeps_ties(result.order, steps)
  }

  claim (fails :duplicate_name(_) or fails :unknown_step(_)) == not names_are_valid(steps, chains)
  claim if fails :duplicate_name(name) { is_repeated(steps, name) }
  claim if fails :unknown_step(name) { is_unknown(steps, chains, name) }
  claim if fails :cycle(names) { is_cycle(names, chains) }
  claim every other: List<Step> {
    if fails :cycle(_) and is_permutation(other, steps) { not keeps_chains(other, chains) }
  }

  claim never fails :too_large
  claim never panics
  claim terminates

  links = Links.of(steps, chains)
  ranks = fuse.ranks(steps, links)
  numbers = schedule.best_first(links, ranks)
  cycle.refuse_any(steps, chains, links, numbers)

  order = numbers.map(number => steps[number])
  proof naming.has_every_step(order, numbers, steps)
  proof if chains.is_empty() {
    naming.no_chains_make_no_links(steps, chains, links)
    naming.free_steps_go_by_rank(order, numbers, steps, links, ranks)
  }

  proof if not chains_join(steps, chains) {
    spec reserve = report.reserve_of(order)
    naming.joins_are_seen(steps, chains, links)
    least.ranking_needs_least(order, numbers, reserve, ranks, steps, links)
    naming.bound_is_a_floor(reserve, steps, chains, links)
    prove needs_least(order, steps, chains, none)
  }

  // Where chains join, fusing can miss the best order, and the caller may have given a better one.
  if links.all_go_forward() and report.improves_on(steps, order) {
    return Quick { order: steps, numbers, links }
  }

  Quick { order, numbers, links }
}

// Whether a reserve that's enough for any order that keeps the chains is enough for this one. Here
// and below, only orders that end with the last step count, if one is named.
pub spec fn needs_least(order: [Step], steps: [Step], chains: [List<Text>], last: Str?) -> Bool {
  every other: List<Step> {
    every reserve: Int {
      if is_permutation(other, steps)
          and keeps_chains(other, chains)
          and runs_last(other, last)
          and is_enough(other, reserve) {
        is_enough(order, reserve)
      }
    }
  }
}

// Whether the orders that keep the chains with the least reserve all have amounts that fit in Ints.
pub spec fn best_orders_fit(steps: [Step], chains: [List<Text>], last: Str?) -> Bool {
  every order: List<Step> {
    if is_permutation(order, steps)
        and keeps_chains(order, chains)
        and runs_last(order, last)
        and needs_least(order, steps, chains, last) {
      fits_in_ints(order)
    }
  }
}
