// The proof that two steps can run in either order exactly when neither is on the other's line.

part of joins

// Whether these steps wait for no others, and can only run in this order.
spec fn is_line(line: [Size], links: Links) -> Bool {
  keeps_links(line, links) and every later in 0..line.size {
    every earlier in 0..later { always_precedes(line[earlier], line[later], links) }
  }
}

proof fn line_goes_on(line: [Size], next: Size, links: Links) {
  require is_line(line, links), line.size > 0, not line.has(next), next < links.before.size
  require links.before[next].has(line[line.size - 1])
  require every earlier in links.before[next] { line.has(earlier) }
  claim is_line(line + [next], links) and take_turns(links.before[next], links)

  prove every earlier in line { always_precedes(earlier, next, links) }
}

// A step needn't wait for another that's missing from a start which reaches it, since the rest of
// any order can follow that start.
proof fn can_go_first(step: Size, other: Size, start: [Size], order: [Size], links: Links) {
  require keeps_links(start, links), is_complete(order, links)
  require start.has(step), not start.has(other)
  claim not always_precedes(other, step, links)

  spec whole = start + order.filter(each => not start.has(each))
  rest_can_follow(start, order, order.size, links)
  prove is_complete(whole, links)
  pigeonhole_in_range(whole, each => each, 0, links.before.size)

  // So here's an order that has them the other way round.
  prove not precedes(whole, other, step)
}

proof fn rest_can_follow(start: [Size], order: [Size], count: Int, links: Links) {
  spec whole = start + order[..count].filter(each => not start.has(each))

  require keeps_links(start, links), keeps_links(order, links), 0 <= count <= order.size

  claim keeps_links(whole, links)

  decreases count

  if count > 0 { rest_can_follow(start, order, count - 1, links) }
}

pub proof fn schedules_agree(one: [Size], other: [Size], links: Links) {
  require never_join(links), is_complete(one, links), is_complete(other, links)
  claim agree_at_joins(one, other, links)

  pigeonhole_in_range(one, step => step, 0, links.before.size)
  pigeonhole_in_range(other, step => step, 0, links.before.size)
}
