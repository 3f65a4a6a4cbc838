import headroom { Need, Plan, measure, plan }
import ./model { Amounts, expect_accurate, numbered, step }

test "no steps need no reserve" {
  expect measure([]) == Plan { order: [], levels: [], reserve: 0, tightest: none }
}

test "the reserve covers a step's need on top of what earlier steps left used" {
  order = [step("download", 40, -40), step("unpack", 70, -30), step("tidy", 0, 60)]
  expect measure(order) == Plan { order, levels: [70, 40, 100], reserve: 110, tightest: 1 }
}

test "a step that leaves more used than its need doesn't end below zero" {
  found = measure([step("grow", 2, -9)])
  expect found.reserve == 9 and found.levels == [0]
}

test "the first of several equally tight steps is the tightest" {
  expect measure([step("a", 1, 0), step("b", 5, 0), step("c", 5, 0)]).tightest == 1
}

test "there's a tightest step even if no reserve is needed" {
  found = measure([step("a", 0, 4), step("b", 1, 0)])
  expect found.reserve == 0 and found.tightest == 0
}

test "two steps with one name can be measured, though not planned" {
  steps = [step("a", 5, -3), step("a", 5, -3)]
  found = measure(steps)
  expect found.reserve == 8 and found.levels == [5, 2] and found.tightest == 1
  expect plan(steps) fails :duplicate_name("a")
}

test "a need from outside can be checked" { expect Need.of(-1) is none and Need.of(0) == 0 }

test "a reserve or a level may be the largest Int, but no more" {
  most = Int.max_value()
  expect measure([step("a", most, -most), step("b", 0, most)]).levels == [0, most]
  expect measure([step("a", 0, -1), step("b", most, 0)]) fails :too_large
  expect measure([step("a", 0, Int.min_value())]) fails :too_large
  expect measure([step("a", 1, most)]) fails :too_large
}

test "a report agrees with running the steps" (amounts: List<Amounts>) {
  order = numbered(amounts)
  found = measure(order)
  expect found.order == order
  expect_accurate(found)
}
