// The proof that `assess` starts from the order that `plan` chooses.

part of ordering

// Always checking for joins changes no order. It can only show that one more is the smallest.
pub proof fn checking_keeps_the_order(steps: [Step], chains: [List<Text>]) {
  require steps.size <= Size.max_items()
  claim if choose(steps, chains) returns plain {
    choose(steps, chains, :always) returns checked
      and checked.order() == plain.order()
      and if plain.is_known_smallest { checked.is_known_smallest }
  }
}
