// Steps that hang from one another in trees, where it's quick to tell whether one is above another.

// `jump` is the parent, or a step further up. A root is its own parent, and jumps to itself.
data Place { depth: Size, parent: Size, jump: Size }

// A step's line runs from its root down to itself.
pub type Trees { places: List<Place>, pub readonly lines: ProofOnly<List<List<Size>>> }
  claim @lines.size == @places.size
  claim every step in 0..@places.size { is_placed(step, @places, @lines) }

// Each step starts as a tree of its own.
pub fn Trees.new(count: Size) -> Trees {
  require count <= Size.max_items()
  claim result.lines.size == count and every step, line in result.lines { line == [step] }

  places = List.filled_by(count, step => Place { depth: 0, parent: step, jump: step })
  Trees { places, lines: proof_only(places.map(place => alone(place.parent))) }
}

pub fn Trees.depth_of(self, step: Size) -> Size {
  require step < @places.size
  claim result == @lines[step].size - 1

  @places[step].depth
}

// Hangs a step that's still alone from another.
internal fn Trees.hang(edit self, step: Size, parent: Size) {
  proved require step < @lines.size, parent < @lines.size, step != parent
  proved require every other, line in @lines { other == step or not line.has(step) }
  claim @lines == (old @lines).with_item_at(step, (old @lines)[parent] + [step])
  claim never panics

  proof pigeonhole_in_range(@lines[parent], above => above, 0, @places.size)

  // Two jumps of one length make a longer one, so that a climb takes a logarithmic number of them.
  near = @places[parent]
  far = @places[near.jump]
  is_even = near.depth - far.depth == far.depth - @places[far.jump].depth
  @places[step] = Place {
    depth: near.depth + 1,
    parent,
    jump: if is_even { far.jump } else { parent },
  }

  @lines = proof_only(@lines.with_item_at(step, @lines[parent] + [step]))
}

// Whether `other` is this step, or one above it.
internal fn Trees.is_on_line(self, other: Size, step: Size) -> Bool {
  proved require other < @lines.size, step < @lines.size
  claim result == @lines[step].has(other)
  claim never panics
  claim terminates

  depth = @places[other].depth
  var at = step
  while @places[at].depth > depth {
    invariant @lines[step].has(other) == @lines[at].has(other)
    decreases @places[at].depth

    Place { parent, jump, .. } = @places[at]
    at = if @places[jump].depth >= depth { jump } else { parent }
  }

  at == other
}

spec fn alone(step: Size) -> List<Size> { [step] }

spec fn is_placed(step: Int, places: [Place], lines: [List<Size>]) -> Bool {
  require 0 <= step < places.size, lines.size == places.size

  Place { depth, parent, jump } = places[step]
  line = lines[step]
  line.size == depth + 1
    and line[depth] == step
    and parent == line[max(depth - 1, 0)]
    and line[..max(depth, 1)].has(jump)
    and every at, above in line {
      above < places.size and places[above].depth == at and lines[above] == line[..at + 1]
    }
}
