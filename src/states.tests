test "a set has just the states that it was given" (members: List<u8>) {
  set = StateSet.of(members)
  for state in 0..256 { expect set.has(u8(state)) == members.has(u8(state)) }
}

test "each state is marked in its own place" {
  state = each(0..256)
  first = state / word_ticks * word_ticks
  states = List.filled_by(word_ticks, k => u8(first + k))
  expect StateSet.of([u8(state)]).mark(states) == u64(1) << (state - first)
}

expect edges(0b0011_1000, 0) == 0b0100_1000
expect edges(0b0000_0011, u64(1) << 63) == 0b0000_0100
expect edges(0, u64(1) << 63) == 1
