// Chooses the order of the steps, before any level is worked out.

part proofs/ordering

import ./cycle
import ./fuse
import ./joins
import ./links {
  Links, chains_join, chains_only_branch, is_cycle, is_repeated, is_unknown, keeps_chains,
  names_are_valid,
}
import ./problem { Problem }
import ./proofs/least
import ./proofs/naming
import ./report
import ./schedule { is_complete }
import ./search { is_lower_bound, runs_from }
import ./stock {
  Step, fits_in_ints, is_enough, keeps_ties, needs_no_more, puts_helpful_first, runs_last,
}

// An order that's found without a search.
pub data Quick {
  order: List<Step>,
  // The steps' numbers as ranking ordered them, which keeps `links`. It's another order than
  // `order` if the one given was better.
  ranked: List<Size>,
  links: Links,
}

// The quick order, and any that a search found to need less.
pub data Choice { quick: Quick, better: List<Step>?, is_known_smallest: Bool }

pub fn Choice.order(self) -> [Step] {
  if @better is some(found) { found } else { @quick.order }
}

// When to work out exactly whether chains join. Otherwise they're taken to, unless they only
// branch. `plan` only does it to save a search, and `assess` always does, to be sure of its floor.
pub type JoinCheck = before_a_search | always

// Takes the quick order, unless there are few enough steps to search and that finds a better one.
pub fn choose(steps: [Step], chains: [List<Text>], check: JoinCheck = :before_a_search) -> Choice
    fails Problem {
  claim if succeeds {
    is_permutation(result.order(), steps) and keeps_chains(result.order(), chains)
  }

  claim if succeeds and (result.is_known_smallest or not chains_join(steps, chains)) {
    needs_least(result.order(), steps, chains, none)
  }

  claim if succeeds and chains_only_branch(steps, chains) { result.is_known_smallest }
  claim if succeeds and check == :always and not chains_join(steps, chains) {
    result.is_known_smallest
  }

  claim if succeeds and steps.size <= 20 and not result.is_known_smallest {
    not best_orders_fit(steps, chains, none)
      and not (fits_in_ints(result.order()) and needs_least(result.order(), steps, chains, none))
  }

  claim if Quick.of(steps, chains) returns quick { succeeds and identical(result.quick, quick) }

  claim if Quick.of(steps, chains) fails problem { fails same and same == problem }
  claim if succeeds { Quick.of(steps, chains) returns _ }
  claim if succeeds and result.better is some(order) {
    steps.size <= 20
      and result.is_known_smallest
      and fits_in_ints(order)
      and not needs_no_more(result.quick.order, order)
  }

  claim never panics
  claim terminates

  quick = Quick.of(steps, chains)
  can_search = steps.size <= search.max_steps
  may_join = not joins.only_branch(quick.links)
    and (not (can_search or check == :always) or joins.exist(quick.links, quick.ranked))
  proof naming.branches_are_seen(steps, chains, quick.links)
  proof naming.joins_are_seen(steps, chains, quick.links)
  if not (may_join and can_search) {
    return Choice { quick, better: none, is_known_smallest: not may_join }
  }

  best = best_order(steps, chains, quick.links)
  is_better = report.improves_on(best, quick.order)

  // If the best order needs less and isn't better, it's too large for a Plan.
  is_known_smallest = is_better or not report.needs_less(best, quick.order)
  prove is_known_smallest or not fits_in_ints(best)
  Choice { quick, better: if is_better { best } else { none }, is_known_smallest }
}

// Searches all the orders of a few steps.
fn best_order(steps: [Step], chains: [List<Text>], links: Links) -> List<Step> {
  proved require steps.size <= search.max_steps, steps.all_distinct(step => step.name)
  proved require links.matches(steps, chains), any valid: List<Size> { is_complete(valid, links) }
  claim is_permutation(result, steps) and keeps_chains(result, chains)
  claim needs_least(result, steps, chains, none)
  claim never panics
  claim terminates

  numbers = search.best_order(steps, links)
  best = numbers.map(number => steps[number])
  proof naming.complete_order_is_valid(best, numbers, steps, chains, links)
  prove every bound: i128 {
    if runs_from(bound, numbers, steps) and is_lower_bound(bound, steps, links) {
      needs_least(best, steps, chains, none)
    }
  } by {
    naming.bound_is_a_floor(bound, steps, chains, links)
  }

  best
}

// Orders any number of steps by their ranks. `plan` in headroom.stet says what these claims mean.
pub fn Quick.of(steps: [Step], chains: [List<Text>]) -> Quick fails Problem {
  claim if succeeds {
    is_permutation(result.order, steps) and keeps_chains(result.order, chains)
  }

  claim if succeeds {
    result.links.matches(steps, chains) and is_complete(result.ranked, result.links)
  }

  claim if succeeds and not chains_join(steps, chains) {
    needs_least(result.order, steps, chains, none)
  }

  claim every reserve: Int {
    if succeeds
        and keeps_chains(steps, chains)
        and fits_in_ints(steps)
        and is_enough(steps, reserve) {
      is_enough(result.order, reserve)
    }
  }

  claim if succeeds and chains.is_empty() {
    puts_helpful_first(result.order) and keeps_ties(result.order, steps)
  }

  claim (fails :duplicate_name(_) or fails :unknown_step(_)) == not names_are_valid(steps, chains)
  claim if fails :duplicate_name(name) { is_repeated(steps, name) }
  claim if fails :unknown_step(name) { is_unknown(steps, chains, name) }
  claim if fails :cycle(names) { is_cycle(names, chains) }
  claim every other: List<Step> {
    if fails :cycle(_) and is_permutation(other, steps) { not keeps_chains(other, chains) }
  }

  claim never fails :too_large
  claim never panics
  claim terminates

  links = Links.of(steps, chains)
  ranks = fuse.ranks(steps, links)
  ranked = schedule.best_first(links, ranks)
  cycle.refuse_if_short(steps, chains, links, ranked)

  order = ranked.map(number => steps[number])
  proof naming.has_every_step(order, ranked, steps)
  proof if chains.is_empty() {
    naming.no_chains_make_no_links(steps, chains, links)
    naming.free_steps_go_by_rank(order, ranked, steps, links, ranks)
  }

  proof if not chains_join(steps, chains) {
    spec reserve = report.reserve_of(order)
    naming.joins_are_seen(steps, chains, links)
    least.ranking_needs_least(order, ranked, reserve, ranks, steps, links)
    naming.bound_is_a_floor(reserve, steps, chains, links)
    prove needs_least(order, steps, chains, none)
  }

  // Where chains join, fusing can miss the best order, and the caller may have given a better one.
  if links.all_go_forward() and report.improves_on(steps, order) {
    return Quick { order: steps, ranked, links }
  }

  Quick { order, ranked, links }
}

// Whether a reserve that's enough for any order that keeps the chains is enough for this one. Here
// and below, only orders that end with the last step count, if one is named.
pub spec fn needs_least(order: [Step], steps: [Step], chains: [List<Text>], last: Str?) -> Bool {
  every other: List<Step> {
    every reserve: Int {
      if is_permutation(other, steps)
          and keeps_chains(other, chains)
          and runs_last(other, last)
          and is_enough(other, reserve) {
        is_enough(order, reserve)
      }
    }
  }
}

// Whether the orders that keep the chains with the least reserve all have amounts that fit in Ints.
pub spec fn best_orders_fit(steps: [Step], chains: [List<Text>], last: Str?) -> Bool {
  every order: List<Step> {
    if is_permutation(order, steps)
        and keeps_chains(order, chains)
        and runs_last(order, last)
        and needs_least(order, steps, chains, last) {
      fits_in_ints(order)
    }
  }
}
