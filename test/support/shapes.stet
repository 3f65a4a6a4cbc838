// Chains in the shapes that could take quadratic time or overflow the stack.

import random

pub type Shape =
  | free
  | short_chains
  | long_chains
  | one_chain
  | fan_out
  | fan_in
  | comb
  | tree
  | tangle
  | shortcuts
  | late_join
  | ring

pub fn chains_for(shape: Shape, names: [Text], edit rng: random.Rng) -> List<List<Text>> {
  links = names.size - 1
  match shape {
    :free => []
    :short_chains => names.chunks(10).map(chunk => copy chunk)
    :long_chains => names.chunks(names.size.ceil_div(40)).map(chunk => copy chunk)
    :one_chain => [names]
    :fan_out => names[1..].map(name => pair(names[0], name))
    :fan_in => names[1..].map(name => pair(name, names[0]))
    :comb => List.filled_by(links, at => pair(names[at - at % 2], names[at + 1]))
    :tree =>
      List.filled_by(links, at => pair(names[at - rng.below(min(at + 1, 20))], names[at + 1]))
    :tangle =>
      List.filled_by(3 * links, at => pair(names[rng.below(at / 3 + 1)], names[at / 3 + 1]))
    :shortcuts => with_shortcuts(names, edit rng)

    // Nothing shows that these join until the end.
    :late_join => with_shortcuts(names[1..], edit rng) + [pair(names[0], names[links])]
    :ring => [names + names[..1]]
  }
}

// One chain, after a link to each of its steps from any earlier one.
fn with_shortcuts(names: [Text], edit rng: random.Rng) -> List<List<Text>> {
  var chains = List<List<Text>>()
  for at in 1..names.size { chains.push(pair(names[rng.below(at)], names[at])) }
  chains + [names]
}

fn pair(earlier: Str, later: Str) -> List<Text> { [earlier, later] }
