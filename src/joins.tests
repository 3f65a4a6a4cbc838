import ./samples { linked }

test "chains that are separate, repeated or forked only branch" {
  expect only_branch(linked(5, []))
  expect only_branch(linked(5, [["0", "1", "2"], ["0", "1", "2"], ["1", "3"], ["4"]]))
}

test "two different steps just before one are more than a branch, even if they don't join" {
  expect not only_branch(linked(5, [["0", "2"], ["0", "2"], ["1", "2"]]))
  expect not only_branch(linked(5, [["0", "1", "2"], ["0", "2"]]))
}

test "a join is found exactly when two steps just before one have no path between them" {
  // Each choice of links that go from a higher number to a lower one.
  var chains = List<List<Text>>()
  for earlier in 0..5 {
    for later in 0..earlier {
      if each(false, true) { chains.push(["{earlier}", "{later}"]) }
    }
  }

  links = linked(5, chains)
  expected = any before in links.before {
    before.any(a => before.any(b => not leads_to(a, b, links) and not leads_to(b, a, links)))
  }

  expect exist(links, [4, 3, 2, 1, 0]) == expected
}

fn leads_to(from: Size, to: Size, links: Links) -> Bool {
  from == to or links.after[from].any(next => leads_to(next, to, links))
}

test "a join is found wherever it is in a deep tree, and a link from further up isn't one" {
  // Steps 0 to 39 are in one line, and steps 40 to 59 branch off it at 20.
  names = List.filled_by(60, at => "{at}")
  (earlier, later) = (each(0..60), each(0..60))
  if earlier >= later { return }

  chains: List<List<Text>> = [
    names[..40],
    names[20..21] + names[40..],
    [names[earlier], names[later]],
  ]
  expect exist(linked(60, chains), List.filled_by(60, at => at))
    == (20 < earlier < 40 and later > 40)
}
