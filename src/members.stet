// Sets of components. Those of one trace all have the same number of words, so equal sets are `==`.
import masks

// Component `c` is bit `c % 64` of word `c / 64`. The first word is kept apart, so that for most
// traces a set owns no memory, and looking it up in a large map misses the cache less often.
pub type Members { first: u64 = 0, rest: List<u64> }

pub Members is Equal

// Returns the empty set, for a trace with this many components.
pub fn Members.new(component_count: Size) -> Members {
  claim 64 * result.width() == max(component_count.round_up(64), 64)

  Members { rest: List.filled(max(component_count - 1, 0) / 64, 0) }
}

pub inline fn Members.width(self) -> Size { 1 + @rest.size }

inline fn Members.word(self, at: Size) -> u64 {
  if at == 0 { @first } else { @rest[at - 1] }
}

pub spec fn Members.has(self, component: Int) -> Bool {
  if component < 64 { return 0 <= component and has_bit(@first, component) }
  @rest.get(component / 64 - 1) is some(word) and has_bit(word, component % 64)
}

pub spec fn Members.is_subset(self, other: Members) -> Bool {
  every component: Size {
    if @has(component) { other.has(component) }
  }
}

pub proof fn same_members_are_equal(one: Members, other: Members) {
  require one.width() == other.width()
  require every component: Size { one.has(component) == other.has(component) }
  claim one == other

  prove every at in 0..one.width() { one.word(at) == other.word(at) } by {
    word_has_members(one, at)
    same_bits_are_equal(one.word(at), other.word(at))
  }
}

proof fn same_bits_are_equal(one: u64, other: u64) {
  require every k in 0..64 { has_bit(one, k) == has_bit(other, k) }
  claim one == other
}

proof fn word_has_members(set: Members, at: Size) {
  require at < set.width()
  claim every k in 0..64 { has_bit(set.word(at), k) == set.has(64 * at + k) }
}

inline fn Members.set_word(edit self, at: Size, word: u64) {
  claim @width() == (old self).width() and @word(at) == word
  claim every other in 0..@width() { other == at or @word(other) == (old self).word(other) }

  if at == 0 { @first = word } else { @rest[at - 1] = word }
}

// Becomes the set of the components whose mask has this tick. Call it from a `simd fn`.
pub inline fn Members.gather(edit self, held: [u64], tick: masks.Lane64) {
  require held.size == 64 * @width()
  claim @width() == (old self).width()
  claim every component: Size {
    @has(component) == (component < held.size and has_bit(held[component], tick))
  }

  bit = u64(1) << tick
  for at in 0..@width() {
    invariant every component in 0..64 * at { @has(component) == has_bit(held[component], tick) }

    block = held[64 * at..64 * (at + 1)]
    @set_word(at, masks.bitmask_x64(k => (block[k] & bit) != 0))
  }
}

pub inline fn Members.is_empty(self) -> Bool {
  claim result == every component: Size { not @has(component) }

  for at in 0..@width() {
    invariant every component in 0..64 * at { not @has(component) }

    if @word(at) != 0 {
      prove @has(64 * at + masks.first_set_bit(@word(at)))
      return false
    }
  }

  true
}

pub fn Members.count(self) -> Size { @first.count_ones() + @rest.sum(word => word.count_ones()) }

pub inline fn Members.is_within(self, other: Members) -> Bool {
  require @width() == other.width()
  claim result == @is_subset(other)

  for at in 0..@width() {
    invariant every component in 0..64 * at {
      if @has(component) { other.has(component) }
    }

    extra = @word(at) & ~other.word(at)
    if extra != 0 {
      spec component = 64 * at + masks.first_set_bit(extra)
      prove @has(component) and not other.has(component)
      return false
    }
  }

  true
}

// Keeps just the members that `other` has too.
pub fn Members.retain(edit self, other: Members) {
  require @width() == other.width()
  claim every component: Size {
    @has(component) == ((old self).has(component) and other.has(component))
  }

  for at in 0..@width() {
    invariant every done in 0..@width() {
      @word(done)
        == if done < at { (old self).word(done) & other.word(done) } else { (old self).word(done) }
    }

    @set_word(at, @word(at) & other.word(at))
  }
}

// Whether this set has the first component that's in just one of the two.
pub inline fn Members.comes_before(self, other: Members) -> Bool {
  require @width() == other.width()

  for at in 0..@width() {
    differences = @word(at) ^ other.word(at)
    if differences != 0 {
      return ((@word(at) >> masks.first_set_bit(differences)) & 1) == 1
    }
  }

  false
}

// Returns the members in the header's order.
pub fn Members.list(self) -> List<Size> {
  claim every component: Size { result.has(component) == @has(component) }
  claim every at in 1..result.size { result[at - 1] < result[at] }

  var components = List<Size>()
  for at in 0..@width() {
    invariant every component: Size {
      components.has(component) == (component < 64 * at and @has(component))
    }

    var left = @word(at)
    spec var from = 0
    while left != 0 {
      invariant 0 <= from <= 64
        and every k in 0..64 { has_bit(left, k) == (k >= from and has_bit(@word(at), k)) }
      invariant every component: Size {
        components.has(component) == (component < 64 * at + from and @has(component))
      }

      invariant every later in 1..components.size { components[later - 1] < components[later] }

      spec from = masks.first_set_bit(left) + 1
      components.push(64 * at + masks.first_set_bit(left))
      left = masks.clear_first_set_bit(left)
    }
  }

  components
}
