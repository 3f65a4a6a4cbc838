// The proof that a short schedule leaves a step to start from.

part of cycle

proof fn one_is_missing(steps: [Size], count: Size) {
  require steps.size < count
  claim any step in 0..count { not steps.has(step) }

  if every step in 0..count { steps.has(step) } {
    pigeonhole(range_list(0, count), step => step, steps.map(step => Int(step)))
  }
}
