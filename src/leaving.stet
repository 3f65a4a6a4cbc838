// What's left of an upgrade once some steps are left out, because they're done or are to run last.

part proofs/leaving

import ./links {
  any_links, can_run_before, chains_join, chains_only_branch, ends_its_chains, has_an_order,
  keeps_chains, names_are_valid, share_a_follower,
}
import ./stock { Step, runs_before }

// The steps that still have to be ordered, and the chains that hold among them.
pub data Left { steps: List<Step>, chains: List<List<Text>> }

// Whether these are just the steps that aren't named in `gone`, with just the links between them.
pub spec fn Left.is_without(self, gone: [Text], steps: [Step], chains: [List<Text>]) -> Bool {
  @steps == steps_left(steps, gone) and names_are_valid(@steps, @chains) and every a in @steps {
    every b in @steps {
      any_links(@chains, a.name, b.name) == any_links(chains, a.name, b.name)
    }
  }
}

pub spec fn steps_left(steps: [Step], done: [Text]) -> [Step] {
  steps.filter(step => not done.has(step.name))
}

// Whether each of these steps waits only for others of them, or else has none waiting for it.
pub spec fn are_at_ends(gone: [Text], chains: [List<Text>]) -> Bool {
  every earlier: Text {
    every later in gone {
      if any_links(chains, earlier, later) { gone.has(earlier) or ends_its_chains(later, chains) }
    }
  }
}
