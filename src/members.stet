// Sets of components. Those of one trace all have the same number of words, so equal sets are `==`.
import masks

// Component `c` is bit `c % 64` of word `c / 64`.
pub type Members { words: List<u64> }

pub Members is Equal

// Returns the empty set, for a trace with this many components.
pub fn Members.new(component_count: Size) -> Members {
  Members { words: List.filled(component_count.ceil_div(64), 0) }
}

// Becomes the set of the components whose mask has this tick. Call it from a `simd fn`.
pub inline fn Members.gather(edit self, held: [u64], tick: masks.Lane64) {
  require held.size == 64 * @words.size

  bit = u64(1) << tick
  for at in 0..@words.size {
    block = held[64 * at..64 * (at + 1)]
    @words[at] = masks.bitmask_x64(k => (block[k] & bit) != 0)
  }
}

pub inline fn Members.is_empty(self) -> Bool { @words.all(word => word == 0) }

pub fn Members.count(self) -> Size { @words.sum(word => word.count_ones()) }

pub inline fn Members.is_within(self, other: Members) -> Bool {
  require @words.size == other.words.size

  for at, word in @words {
    if (word & ~other.words[at]) != 0 { return false }
  }

  true
}

// Keeps just the members that `other` has too.
pub fn Members.retain(edit self, other: Members) {
  require @words.size == other.words.size

  for at in 0..@words.size { @words[at] &= other.words[at] }
}

// Whether this set has the first component that's in just one of the two.
pub inline fn Members.comes_before(self, other: Members) -> Bool {
  require @words.size == other.words.size

  for at, word in @words {
    differences = word ^ other.words[at]
    if differences != 0 { return ((word >> masks.first_set_bit(differences)) & 1) == 1 }
  }

  false
}

// Returns the members in the header's order.
pub fn Members.list(self) -> List<Size> {
  var components = List<Size>()
  for at, word in @words {
    var rest = word
    while rest != 0 {
      components.push(64 * at + masks.first_set_bit(rest))
      rest = masks.clear_first_set_bit(rest)
    }
  }

  components
}
