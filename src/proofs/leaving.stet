// The proofs that leaving steps out changes nothing for the rest.

part of leaving

// The chains that are left ask just what the whole ones do of the steps that are left.
pub proof fn chains_are_alike(left: Left, gone: [Text], steps: [Step], chains: [List<Text>]) {
  require left.is_without(gone, steps, chains)
  claim every order: List<Step> {
    if is_permutation(order, left.steps) {
      keeps_chains(order, left.chains) == keeps_chains(order, chains)
    }
  }

  claim chains_join(left.steps, left.chains) == chains_join(left.steps, chains)
  claim if chains_only_branch(steps, chains) { chains_only_branch(left.steps, left.chains) }

  prove every a in left.steps {
    every b in left.steps {
      if share_a_follower(left.steps, left.chains, a.name, b.name) {
        share_a_follower(steps, chains, a.name, b.name)
      }
    }
  }
}

// An order of all the steps is still one with some taken out.
pub proof fn still_has_an_order(left: Left, gone: [Text], steps: [Step], chains: [List<Text>]) {
  require left.is_without(gone, steps, chains)
  claim if has_an_order(steps, chains) { has_an_order(left.steps, left.chains) }

  prove every whole: List<Step> {
    if is_permutation(whole, steps) and keeps_chains(whole, chains) {
      has_an_order(left.steps, left.chains)
    }
  } by {
    spec rest = steps_left(whole, gone)
    prove is_permutation(rest, left.steps) and keeps_chains(rest, chains)
  }
}

// The steps that are left only join if they did before, since any order of them can be made whole.
pub proof fn adds_no_join(gone: [Text], steps: [Step], chains: [List<Text>]) {
  spec left = steps_left(steps, gone)

  require steps.size <= Size.max_items(), has_an_order(steps, chains), are_at_ends(gone, chains)

  claim if chains_join(left, chains) { chains_join(steps, chains) }

  prove every a in left {
    every b in left {
      if share_a_follower(left, chains, a.name, b.name) {
        share_a_follower(steps, chains, a.name, b.name)
      }
    }
  }

  prove every whole: List<Step> {
    every rest: List<Step> {
      every a: Text {
        every b: Text {
          if is_permutation(whole, steps)
              and keeps_chains(whole, chains)
              and is_permutation(rest, left)
              and keeps_chains(rest, chains)
              and runs_before(rest, a, b) {
            can_run_before(steps, chains, a, b)
          }
        }
      }
    }
  } by {
    spec front = gone_before(whole, gone, chains)
    spec back = gone_after(whole, gone, chains)
    goes_between(rest, whole, gone, steps, chains)
    prove runs_before(front + rest + back, a, b)
  }
}

// Of the steps that were left out, those that others wait for can run first, and the others last.
proof fn goes_between(
  rest: [Step],
  whole: [Step],
  gone: [Text],
  steps: [Step],
  chains: [List<Text>],
) {
  spec front = gone_before(whole, gone, chains)
  spec back = gone_after(whole, gone, chains)

  require are_at_ends(gone, chains), is_permutation(whole, steps), keeps_chains(whole, chains)
  require is_permutation(rest, steps_left(steps, gone)), keeps_chains(rest, chains)

  claim is_permutation(front + rest + back, steps) and keeps_chains(front + rest + back, chains)

  prove keeps_chains(front, chains)
}

spec fn gone_before(whole: [Step], gone: [Text], chains: [List<Text>]) -> [Step] {
  whole.filter(step => gone.has(step.name) and not ends_its_chains(step.name, chains))
}

spec fn gone_after(whole: [Step], gone: [Text], chains: [List<Text>]) -> [Step] {
  whole.filter(step => gone.has(step.name) and ends_its_chains(step.name, chains))
}
