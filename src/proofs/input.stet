// The proof that the done steps and the last are left out from the ends of their chains.

part of input

pub proof fn both_are_at_ends(steps: [Step], chains: [List<Text>], done: [Text], last: Text) {
  require is_real_progress(steps, chains, done), ends_its_chains(last, chains)
  claim steps_left(steps_left(steps, done), [last]) == steps_left(steps, done + [last])
  claim are_at_ends(done + [last], chains)

  leaves_out_in_turn(steps, done, last)
}

proof fn leaves_out_in_turn(steps: [Step], done: [Text], last: Text) {
  claim steps_left(steps_left(steps, done), [last]) == steps_left(steps, done + [last])

  if steps.size > 0 { leaves_out_in_turn(steps[..steps.size - 1], done, last) }
}
