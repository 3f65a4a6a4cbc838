import random
import ./report
import ./samples { numbered }

fn swept(view: View, order: [Size], units: Size = 1_000_000) -> List<Size> {
  var budget = Budget { left: units }
  view.sweep(order, edit budget)
}

test "a helpful step takes along all those that it waits for, and no others" {
  steps = numbered([(900, -50), (10, -10), (10, -10), (10, -10), (0, 1000)])
  view = View.forward(steps, Links.of(steps, [["1", "4"], ["3", "4"]]))
  expect swept(view, [0, 1, 2, 3, 4]) == [1, 3, 4, 0, 2]
}

test "backward, a draining step is put off along with all that wait for it" {
  steps = numbered([(1000, -1000), (0, 10), (0, 10), (850, 50)])
  view = View.backward(steps, Links.of(steps, [["0", "1"], ["0", "2"]]))
  expect swept(view, [3, 2, 1, 0]).reversed() == [3, 0, 1, 2]
}

test "with no budget, nothing moves" {
  steps = numbered([(9, -9), (0, 9)])
  expect swept(View.forward(steps, Links.of(steps, [])), [0, 1], 0) == [0, 1]
}

test "a sweep keeps every step and link, and never needs more, wherever its budget runs out" {
  var rng = random.new(1)
  for _ in 0..3000 {
    steps = numbered(List.filled_by(1 + rng.below(12), _ => (rng.below(9), rng.between(-6, 6))))
    given = List<Size>.filled_by(steps.size, at => at)
    chains = List.filled_by(4, _ => steps.filter(_ => rng.below(3) == 0).map(step => step.name))
    links = Links.of(steps, chains)
    units = rng.below(600)
    forward = swept(View.forward(steps, links), given, units)
    backward = swept(View.backward(steps, links), given.reversed(), units).reversed()
    for order in [forward, backward] {
      expect order.sorted() == given
      for at, step in order {
        expect links.before[step].all(earlier => order[..at].has(earlier))
      }

      expect not report.needs_less(steps, order.map(step => steps[step]))
    }
  }
}
