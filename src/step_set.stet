// A set of a few steps, which is small enough to be a position in a table.

pub const capacity = 32

// It has a bit for each step's number.
pub data StepSet { bits: u32 }

pub const no_steps = StepSet { bits: 0 }

pub fn StepSet.of(steps: [Size]) -> StepSet {
  require every step in steps { step < capacity }
  claim every step in 0..capacity { result.has(step) == steps.has(step) }

  var set = no_steps
  for step in steps { set = set.plus(step) }
  set
}

// The steps whose numbers are below `count`.
pub fn StepSet.below(count: Size) -> StepSet {
  require count < capacity
  claim every step in 0..capacity { result.has(step) == (step < count) }

  StepSet { bits: (1 << count) - 1 }
}

pub fn StepSet.has(self, step: Size) -> Bool { step < capacity and ((@bits >> step) & 1) == 1 }

pub fn StepSet.overlaps(self, other: StepSet) -> Bool {
  claim result == any step in 0..capacity { @has(step) and other.has(step) }

  (@bits & other.bits) != 0
}

pub fn StepSet.plus(self, step: Size) -> StepSet {
  require step < capacity
  claim every other in 0..capacity { result.has(other) == (@has(other) or other == step) }

  StepSet { bits: @bits | (1 << step) }
}

pub fn StepSet.minus(self, step: Size) -> StepSet {
  require step < capacity
  claim every other in 0..capacity { result.has(other) == (@has(other) and other != step) }
  claim if @has(step) { result.bits < @bits }

  StepSet { bits: @bits & ~(1 << step) }
}
