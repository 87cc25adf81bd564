// Sets of components. Those of one trace all have the same number of words, so equal sets are `==`.
import masks

// Component `c` is bit `c % 64` of word `c / 64`. The first word is kept apart, so that for most
// traces a set owns no memory, and looking it up in a large map misses the cache less often.
pub type Members { first: u64 = 0, rest: List<u64> }

pub Members is Equal

// Returns the empty set, for a trace with this many components.
pub fn Members.new(component_count: Size) -> Members {
  Members { rest: List.filled(max(component_count - 1, 0) / 64, 0) }
}

pub inline fn Members.width(self) -> Size { 1 + @rest.size }

inline fn Members.word(self, at: Size) -> u64 {
  if at == 0 { @first } else { @rest[at - 1] }
}

inline fn Members.set_word(edit self, at: Size, word: u64) {
  if at == 0 { @first = word } else { @rest[at - 1] = word }
}

// Becomes the set of the components whose mask has this tick. Call it from a `simd fn`.
pub inline fn Members.gather(edit self, held: [u64], tick: masks.Lane64) {
  require held.size == 64 * @width()

  bit = u64(1) << tick
  for at in 0..@width() {
    block = held[64 * at..64 * (at + 1)]
    @set_word(at, masks.bitmask_x64(k => (block[k] & bit) != 0))
  }
}

pub inline fn Members.is_empty(self) -> Bool { @first == 0 and @rest.all(word => word == 0) }

pub fn Members.count(self) -> Size { @first.count_ones() + @rest.sum(word => word.count_ones()) }

pub inline fn Members.is_within(self, other: Members) -> Bool {
  require @width() == other.width()

  for at in 0..@width() {
    if (@word(at) & ~other.word(at)) != 0 { return false }
  }

  true
}

// Keeps just the members that `other` has too.
pub fn Members.retain(edit self, other: Members) {
  require @width() == other.width()

  for at in 0..@width() { @set_word(at, @word(at) & other.word(at)) }
}

// Whether this set has the first component that's in just one of the two.
pub inline fn Members.comes_before(self, other: Members) -> Bool {
  require @width() == other.width()

  for at in 0..@width() {
    differences = @word(at) ^ other.word(at)
    if differences != 0 {
      return ((@word(at) >> masks.first_set_bit(differences)) & 1) == 1
    }
  }

  false
}

// Returns the members in the header's order.
pub fn Members.list(self) -> List<Size> {
  var components = List<Size>()
  for at in 0..@width() {
    var left = @word(at)
    while left != 0 {
      components.push(64 * at + masks.first_set_bit(left))
      left = masks.clear_first_set_bit(left)
    }
  }

  components
}
