// Sets of state bytes, and the vector lookup that finds a set's members in a component's trace.
import masks

must not panic

// A mask has one bit for each of this many ticks. The earliest tick has the lowest bit.
pub const word_ticks = 64

// State `s` is bit `s % 8` of byte `s / 8`. At 32 bytes, the set is read by byte shuffles.
pub type StateSet { bits: [u8; 32] = [0; 32] }

// A vector has no shift for bytes, so this is looked up too.
const single_bits: [u8; 8] = [1, 2, 4, 8, 16, 32, 64, 128]

pub fn StateSet.of(states: [u8]) -> StateSet {
  claim every state: u8 { result.has(state) == states.has(state) }

  var set = StateSet {}
  for state in states { set.add(state) }

  set
}

fn StateSet.add(edit self, state: u8) {
  claim every other: u8 { @has(other) == (other == state or (old self).has(other)) }

  @bits[Int(state >> 3)] |= single_bits[Int(state & 7)]
}

pub inline fn StateSet.has(self, state: u8) -> Bool {
  (@bits[Int(state >> 3)] & single_bits[Int(state & 7)]) != 0
}

// Returns a mask of the states that are in the set. Call it from a `simd fn`.
pub inline fn StateSet.mark(self, states: [u8]) -> u64 {
  require states.size == word_ticks
  claim every k in 0..word_ticks { has_bit(result, k) == @has(states[k]) }

  masks.bitmask_x64(k => @has(states[k]))
}

// Returns a mask of the ticks that differ from the one before, which are the edges of the runs.
// `before` is the mask of the preceding ticks.
pub inline fn edges(marks: u64, before: u64) -> u64 {
  claim has_bit(result, 0) == (has_bit(marks, 0) != has_bit(before, 63))
  claim every k in 1..64 {
    has_bit(result, k) == (has_bit(marks, k) != has_bit(marks, k - 1))
  }

  marks ^ ((marks <<% 1) | (before >> 63))
}

// Returns a `before` for `edges` with which the first tick is never an edge. Only the last tick of
// `before` matters, and this makes it a copy of that first one.
pub inline fn no_edge_before(marks: u64) -> u64 { marks <<% 63 }
