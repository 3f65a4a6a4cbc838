import headroom { Plan, measure, plan }
import ./model {
  Amounts, expect_accurate, expect_same_steps, names, numbered, smallest_reserve, step,
}

test "no steps make an empty plan" {
  expect plan([])
    == Plan { order: [], levels: [], reserve: 0, tightest: none, is_known_smallest: true }
}

test "helpful steps go first, from the smallest need" {
  found = plan([step("fill", 3, -3), step("big", 20, 50), step("small", 5, 15)])
  expect names(found.order) == ["small", "big", "fill"]
  expect found.reserve == 5 and found.levels == [20, 70, 67] and found.tightest == 0
}

test "of the steps that drain the stock, the one that gives back most goes first" {
  found = plan([step("keeps most", 12, -11), step("gives back most", 10, -2)])
  expect names(found.order) == ["gives back most", "keeps most"]
  expect found.reserve == 14 and found.tightest == 1
}

test "steps that tie stay in the order that they were given" {
  steps = [step("c", 4, 1), step("a", 4, 0), step("b", 4, 9), step("e", 5, -2), step("d", 4, -1)]
  expect plan(steps).order == steps
}

test "hundreds of steps that tie stay in the order that they were given" {
  // There are four kinds of step, from best to worst, and those of a kind are equally good.
  steps = List.filled_by(600, at => match at % 4 {
    0 => step("{at}", 2, at % 7)
    1 => step("{at}", 3, at % 5)
    2 => step("{at}", 5 + at % 7, -1 - at % 7)
    else => step("{at}", at % 3, -2 - at % 5)
  })

  expected = List.filled_by(600, at => steps[at % 150 * 4 + at / 150])
  expect plan(steps).order == expected
}

test "the largest amounts are ordered without overflow" {
  most = Int.max_value()
  found = plan([step("fill", most, -most), step("free", 0, most)])
  expect found.reserve == 0 and found.levels == [most, 0]
  expect plan([step("a", most, Int.min_value()), step("b", most, most)]) fails :too_large
}

test "amounts may add up to far more than an Int, if every level fits" {
  most = Int.max_value()
  steps = List.filled_by(6, at => step("{at}", 0, if at % 2 == 0 { -most } else { most }))
  found = plan(steps, [names(steps)])
  expect found.reserve == most and found.levels == [0, most, 0, most, 0, most]
}

test "it's the chosen order whose levels have to fit, even if another's would" {
  most = Int.max_value()
  steps = [step("free", 0, most), step("fill", 0, -most), step("free again", 0, most)]
  expect measure(steps).levels == [most, 0, most]
  expect plan(steps) fails :too_large
}

test "with no chains, no order needs less" (amounts: List<Amounts>) {
  steps = numbered(amounts.first_items(9))
  found = plan(steps)
  expect_accurate(found)
  expect_same_steps(found.order, steps)
  expect found.reserve == smallest_reserve(steps) and found.is_known_smallest
}
