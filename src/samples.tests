// Steps for the modules' own tests.

import ./links { Links }
import ./stock { Need, Step }

// Steps that neither need nor change anything.
pub fn named(names: [Text]) -> List<Step> { names.map(name => Step { name, need: 0, change: 0 }) }

// Steps that have these needs and changes, and are named by their numbers.
pub fn numbered(amounts: [(Need, Int)]) -> List<Step> {
  List.filled_by(amounts.size, at => Step {
    name: "{at}",
    need: amounts[at].0,
    change: amounts[at].1,
  })
}

// Steps that neither need nor change anything, and are named by their numbers.
pub fn blank(count: Size) -> List<Step> { numbered(List<(Need, Int)>.filled(count, (0, 0))) }

// The links that these chains make among so many blank steps.
pub fn linked(count: Size, chains: [List<Text>]) -> Links { Links.of(blank(count), chains) }
