// Why there's no plan.
pub type Problem =
  // Two steps have this name.
  | duplicate_name(Text)
  // A chain has this name, and no step does.
  | unknown_step(Text)
  // The reserve or a level doesn't fit in an Int.
  | too_large

pub Problem is Shown {
  fn text(self) -> Text {
    match self {
      :duplicate_name(name) => "two steps are named \"{name}\""
      :unknown_step(name) => "a chain has \"{name}\", which isn't a step"
      :too_large => "the reserve or a level is too large for an Int"
    }
  }
}
