import ./samples { blank, linked }

test "a step that's pulled takes along those that it waits for, however indirectly" {
  links = linked(6, [["0", "2", "4", "5"], ["2", "3"]])
  var order: List<Size> = [0, 1, 2, 3, 4, 5]
  pull_last(edit order[1..], View.forward(blank(6), links))
  expect order == [0, 2, 4, 5, 1, 3]
}

test "an order is scheduled as it is, unless it breaks a link" {
  links = linked(6, [["4", "1"]])
  expect scheduled_like([5, 4, 0, 1, 3, 2], links) == [5, 4, 0, 1, 3, 2]
  expect scheduled_like([5, 1, 0, 4, 3, 2], links) == [5, 0, 4, 1, 3, 2]
}
