// Why there's no plan.
pub type Problem = too_large

pub Problem is Shown {
  fn text(self) -> Text {
    match self {
      :too_large => "the reserve or a level is too large for an Int"
    }
  }
}
