// The upgrades that several files of tests use.

import headroom { Step }
import ./model { padded, step }

pub fn upgrade() -> List<Step> {
  [
    step("download", 400, -400),
    step("install", 500, -300),
    step("index", 900, -50),
    step("remove", 0, 1000),
    step("logs", 100, 250),
  ]
}

pub const in_turn: List<List<Text>> = [["download", "install", "remove"]]

// Four steps, and as many idle ones as it takes to have `count`. With `cleanup_waits`, the quick
// order needs 900 and the best needs 20, so the reserve shows whether there was a search.
pub fn downloads(count: Size) -> List<Step> {
  padded(
    [step("index", 900, -50), step("a", 10, -10), step("b", 10, -10), step("cleanup", 0, 1000)],
    count,
  )
}

pub const cleanup_waits: List<List<Text>> = [["a", "cleanup"], ["b", "cleanup"]]
