// Why there's no plan.
pub type Problem =
  // Two steps have this name.
  | duplicate_name(Text)
  // This name is in a chain, or is said to be done or to run last, and no step has it.
  | unknown_step(Text)
  // The chains put each of these steps before the next, and the last before the first.
  | cycle(List<Text>)
  // This step is said to be done, and the other isn't, though a chain has that one just before it,
  // or this one is to run last.
  | done_too_soon(step: Text, waits_for: Text)
  // This step is to run last, and a chain has the other just after it.
  | cannot_be_last(step: Text, followed_by: Text)
  // The reserve or a level doesn't fit in an Int.
  | too_large

pub Problem is Shown {
  fn text(self) -> Text {
    match self {
      :duplicate_name(name) => "two steps are named \"{name}\""
      :unknown_step(name) => "no step is named \"{name}\""
      :cycle(names) => "the chains form a cycle: {(names + names.first_items(1)).join(" -> ")}"
      :done_too_soon(step, waits_for) =>
        "\"{step}\" is done, but waits for \"{waits_for}\", which isn't"
      :cannot_be_last(step, followed_by) =>
        "\"{step}\" is to run last, but a chain has \"{followed_by}\" after it"
      :too_large => "the reserve or a level is too large for an Int"
    }
  }
}
