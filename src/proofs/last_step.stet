// The proof that cutting a last step off its chains leaves the other links alone.

part of last_step

spec fn cut_off(name: Str, chain: [Text]) -> [Text] {
  if chain.last() == name { chain[..chain.size - 1] } else { chain }
}

proof fn ends_are_cut(name: Text, chains: [List<Text>], rests: [List<Text>]) {
  require ends_its_chains(name, chains), rests.size == chains.size
  require every at, chain in chains { rests[at] == cut_off(name, chain) }
  claim every at, rest in rests {
    every other in rest { other != name and chains[at].has(other) }
  }

  claim every earlier: Text {
    every later: Text {
      if later != name {
        any_links(rests, earlier, later) == any_links(chains, earlier, later)
      }
    }
  }

  prove every chain in chains {
    every at in 0..chain.size - 1 { chain[at] != name }
  } by {
    prove has_link(chain, chain[at], chain[at + 1])
  }
}
