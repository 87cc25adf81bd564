// Turns a page of state bytes into masks, with a bit for each tick at which a component is busy.
// Only this module ever looks at every tick.
import masks
import cpu/simd512
import ./states { StateSet, word_ticks }

pub const page_ticks = 4096
pub const page_words = page_ticks / word_ticks

// How many ticks a page holds. Only a trace's last page is short.
pub type PageLength = Int where 1 <= it <= page_ticks

// A tick or a word, counted from the start of its page.
pub type Tick = Int where 0 <= it < page_ticks
pub type Word = Int where 0 <= it < page_words

// A bit for each tick of a page.
pub type Masks = [u64; page_words]

// The ticks at which one component is busy. None are marked past the page's length.
// `quiet_words` has a bit for each word in which some tick isn't marked.
pub type Lane { pub readonly component: Size, pub readonly busy: Masks, quiet_words: u64 }

pub inline fn Lane.new(component: Size, busy: Masks) -> Lane {
  Lane { component, busy, quiet_words: masks.bitmask_x64(word => busy[word] != ~u64(0)) }
}

// Returns the tick after the last quiet one up to `tick`, or none if they're all busy. It's called
// for lane after lane, so it looks back with no loop, whose length would be hard to predict.
pub inline fn Lane.busy_since(self, tick: Tick) -> Size? {
  word = tick / word_ticks
  up_to_tick = ~u64(0) >> (word_ticks - 1 - tick % word_ticks)
  earlier_words = @quiet_words & ((u64(1) << word) - 1)
  words = earlier_words | (u64((~@busy[word] & up_to_tick) != 0) << word)
  if words == 0 { return none }

  last = words.bit_width() - 1
  in_reach = up_to_tick | (u64(0) -% u64(last < word))
  last * word_ticks + (~@busy[last] & in_reach).bit_width()
}

pub inline fn has_tick(marks: Masks, tick: Tick) -> Bool {
  ((marks[tick / word_ticks] >> (tick % word_ticks)) & 1) == 1
}

// Only the components that are busy at some tick have a lane. They're in rising order.
pub data Page { length: PageLength = page_ticks, lanes: List<Lane> = [] }

pub fn Page.new() -> Page { Page {} }

// Returns the first tick from `from` on that has a bit in `marks`, or else the page's length.
// `marks` gives a mask's words.
pub inline fn Page.find_tick(self, from: Tick, marks: fn(Word) -> u64) -> Size {
  claim result <= @length

  var word = from / word_ticks
  var bits = marks(word) & (~u64(0) <<% (from % word_ticks))
  while bits == 0 {
    if word == page_words - 1 { return @length }
    word += 1
    bits = marks(word)
  }

  min(word * word_ticks + masks.first_set_bit(bits), @length)
}

// Begins the next page. Then call `mark` for each component, in rising order.
pub fn Page.reset(edit self, length: PageLength) {
  @length = length
  @lanes.clear()
}

pub fn Page.mark(edit self, component: Size, busy_states: StateSet, states: [u8]) {
  require states.size == @length

  if states.size == page_ticks {
    mark_whole(component, busy_states, states, edit @lanes)
  } else {
    mark_short(component, busy_states, states, edit @lanes)
  }
}

simd fn mark_whole(component: Size, busy_states: StateSet, states: [u8], edit lanes: List<Lane>) {
  require states.size == page_ticks

  simd512.enable()

  // Most components stay in one state for a whole page, and then one lookup does for all of it.
  if is_steady(states) {
    if busy_states.has(states[0]) { lanes.push(Lane(component, [~u64(0); page_words])) }
    return
  }

  var busy = [u64(0); page_words], seen: u64 = 0
  for word in 0..page_words {
    busy[word] = busy_states.mark(states[word * word_ticks..(word + 1) * word_ticks])
    seen |= busy[word]
  }

  if seen != 0 { lanes.push(Lane(component, busy)) }
}

// A lane that isn't steady usually shows it early, so it's tested in blocks.
const block_ticks = 512

inline fn is_steady(states: [u8]) -> Bool {
  require states.size == page_ticks

  first = states[0]
  for block in 0..page_ticks by block_ticks {
    var changes = [u8(0); word_ticks]
    for word in 0..block_ticks / word_ticks {
      for k in 0..word_ticks { changes[k] |= states[block + word * word_ticks + k] ^ first }
    }

    if masks.bitmask_x64(k => changes[k] != 0) != 0 { return false }
  }

  true
}

fn mark_short(component: Size, busy_states: StateSet, states: [u8], edit lanes: List<Lane>) {
  require 0 < states.size < page_ticks

  // Repeating the last state can't give a quiet component a lane.
  var padded = [states[states.size - 1]; page_ticks]
  padded[..states.size].copy_from(states)
  mark_whole(component, busy_states, padded, edit lanes)

  if edit lanes.last() is some(lane) and lane.component == component {
    var busy = copy lane.busy
    last_word = states.size / word_ticks
    busy[last_word] &= (u64(1) << (states.size % word_ticks)) - 1
    busy[last_word + 1..].fill(0)
    lane = Lane(component, busy)
  }
}
