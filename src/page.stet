// Turns a page of state bytes into masks, with a bit for each tick at which a component is busy.
// Only this module ever looks at every tick.
import masks
import cpu/simd512
import ./states { StateSet, word_ticks }

pub const page_ticks = 4096
pub const page_words = page_ticks / word_ticks

// How many ticks a page holds. A short page is a trace's last, or a slice that was cut for a part.
pub type PageLength = Int where 1 <= it <= page_ticks

// A tick or a word, counted from the start of its page.
pub type Tick = Int where 0 <= it < page_ticks
pub type Word = Int where 0 <= it < page_words

// A bit for each tick of a page.
pub type Masks = [u64; page_words]

pub spec fn is_marked(marks: Masks, tick: Int) -> Bool {
  0 <= tick < page_ticks and has_bit(marks[tick / word_ticks], tick % word_ticks)
}

// The ticks at which one component is busy.
// `quiet_words` has a bit for each word in which some tick isn't marked.
pub type Lane { pub readonly component: Size, pub readonly busy: Masks, quiet_words: u64 }
  claim every word in 0..page_words { has_bit(@quiet_words, word) == (@busy[word] != ~u64(0)) }

pub inline fn Lane.new(component: Size, busy: Masks) -> Lane {
  claim result.component == component and result.busy == busy

  Lane { component, busy, quiet_words: masks.bitmask_x64(word => busy[word] != ~u64(0)) }
}

// Returns the tick after the last quiet one up to `tick`, or none if they're all busy. It's called
// for lane after lane, so it looks back with no loop, whose length would be hard to predict.
pub inline fn Lane.busy_since(self, tick: Tick) -> Size? {
  claim every later in (result else 0)..tick + 1 { is_marked(@busy, later) }
  claim if result is some(since) { 0 < since <= tick + 1 and not is_marked(@busy, since - 1) }

  word = tick / word_ticks
  up_to_tick = ~u64(0) >> (word_ticks - 1 - tick % word_ticks)
  earlier_words = @quiet_words & ((u64(1) << word) - 1)
  words = earlier_words | (u64((~@busy[word] & up_to_tick) != 0) << word)

  if words == 0 { return none }

  last = words.bit_width() - 1
  in_reach = up_to_tick | (u64(0) -% u64(last < word))
  quiet = ~@busy[last] & in_reach
  proof highest_bit(words)
  prove in_reach == if last < word { ~u64(0) } else { up_to_tick }
  proof highest_bit(quiet)

  last * word_ticks + quiet.bit_width()
}

pub proof fn highest_bit(bits: u64) {
  require bits != 0
  claim has_bit(bits, bits.bit_width() - 1)
  claim every k in bits.bit_width()..word_ticks { not has_bit(bits, k) }
}

pub inline fn has_tick(marks: Masks, tick: Tick) -> Bool {
  claim result == is_marked(marks, tick)

  ((marks[tick / word_ticks] >> (tick % word_ticks)) & 1) == 1
}

// Only the components that are busy at some tick have a lane.
pub type Page { pub readonly length: PageLength, pub readonly lanes: List<Lane> }
  claim are_rising(@lanes) and all_end_by(@lanes, @length)

pub spec fn are_rising(lanes: [Lane]) -> Bool {
  every later in 0..lanes.size {
    every earlier in 0..later { lanes[earlier].component < lanes[later].component }
  }
}

pub spec fn all_end_by(lanes: [Lane], length: Int) -> Bool {
  every lane in lanes {
    every tick in length..page_ticks { not is_marked(lane.busy, tick) }
  }
}

pub fn Page.new(length: PageLength = page_ticks, take lanes: List<Lane> = []) -> Page {
  proved require are_rising(lanes) and all_end_by(lanes, length)

  Page { length, lanes }
}

pub spec fn Page.is_busy(self, component: Size, tick: Int) -> Bool {
  any lane in @lanes { lane.component == component and is_marked(lane.busy, tick) }
}

// Returns the same page, had these components stayed quiet.
pub fn Page.without(self, silenced: Set<Size>) -> Page {
  claim result.length == @length
  claim every component: Size, tick: Int {
    result.is_busy(component, tick) == (@is_busy(component, tick) and not silenced.has(component))
  }

  Page { length: @length, lanes: @lanes.filter(lane => not silenced.has(lane.component)) }
}

// Returns the ticks `start..end` as a page of their own.
pub fn Page.slice(self, start: Tick, end: PageLength) -> Page {
  require start < end <= @length
  claim result.length == end - start
  claim every tick in 0..end - start, component: Size {
    result.is_busy(component, tick) == @is_busy(component, start + tick)
  }

  lanes = @lanes.map(lane => Lane(lane.component, slice_marks(lane.busy, start, end)))
  Page { length: end - start, lanes: lanes.filter(lane => lane.busy != [u64(0); page_words]) }
}

// Moves the marks of `start..end` to the front, and drops the others.
fn slice_marks(marks: Masks, start: Tick, end: PageLength) -> Masks {
  claim every tick in 0..page_ticks {
    is_marked(result, tick) == (start + tick < end and is_marked(marks, start + tick))
  }

  var sliced = [u64(0); page_words]
  for word in 0..page_words {
    first = start + word * word_ticks
    sliced[word] = masks.bitmask_x64(k => first + k < end and has_tick(marks, first + k))
  }

  sliced
}

// Returns the first tick from `start` on that has a bit in `marks`, or else the page's length.
// `marks` gives a mask's words.
pub inline fn Page.find_tick(self, start: Tick, marks: fn(Word) -> u64) -> Size {
  claim min(start, @length) <= result <= @length
  claim every tick in start..result { not has_bit(marks(tick / word_ticks), tick % word_ticks) }
  claim result == @length or has_bit(marks(result / word_ticks), result % word_ticks)

  var word = start / word_ticks
  var bits = marks(word) & (~u64(0) <<% (start % word_ticks))
  while bits == 0 {
    invariant word >= start / word_ticks
    invariant every tick in start..word * word_ticks {
      not has_bit(marks(tick / word_ticks), tick % word_ticks)
    }

    invariant every k in 0..word_ticks {
      has_bit(bits, k) == (word * word_ticks + k >= start and has_bit(marks(word), k))
    }

    if word == page_words - 1 { return @length }
    word += 1
    bits = marks(word)
  }

  min(word * word_ticks + masks.first_set_bit(bits), @length)
}

// Begins the next page. Then call `mark` for each component, in rising order.
pub fn Page.reset(edit self, length: PageLength) {
  claim @length == length and @lanes.is_empty()

  @length = length
  @lanes.clear()
}

pub fn Page.mark(edit self, component: Size, busy_states: StateSet, states: [u8]) {
  require states.size == @length
  proved require every lane in @lanes { lane.component < component }
  claim @length == old @length
  claim every lane in @lanes { lane.component <= component }

  // The component is busy at just the ticks that have a busy state, and no other is affected.
  claim every tick in 0..@length { @is_busy(component, tick) == busy_states.has(states[tick]) }
  claim every other: Size, tick: Int {
    other == component or @is_busy(other, tick) == (old self).is_busy(other, tick)
  }

  if states.size == page_ticks {
    mark_whole(component, busy_states, states, edit @lanes)
  } else {
    mark_short(component, busy_states, states, edit @lanes)
  }
}

// Whether `after` is `before` and a lane for these states, which may be left out if it has no
// marks.
spec fn adds_lane(
  before: [Lane],
  after: [Lane],
  component: Size,
  busy_states: StateSet,
  states: [u8],
) -> Bool {
  if after.size <= before.size {
    return after == before and every state in states { not busy_states.has(state) }
  }

  lane = after[before.size]
  after == before + [lane] and lane.component == component and every tick in 0..page_ticks {
    is_marked(lane.busy, tick) == (tick < states.size and busy_states.has(states[tick]))
  }
}

simd fn mark_whole(component: Size, busy_states: StateSet, states: [u8], edit lanes: List<Lane>) {
  require states.size == page_ticks
  claim adds_lane(old lanes, lanes, component, busy_states, states)

  simd512.enable()

  // Most components stay in one state for a whole page, and then one lookup does for all of it.
  if is_steady(states) {
    if busy_states.has(states[0]) { lanes.push(Lane(component, [~u64(0); page_words])) }
    return
  }

  var busy = [u64(0); page_words], seen: u64 = 0
  for word in 0..page_words {
    invariant every tick in 0..word * word_ticks {
      is_marked(busy, tick) == busy_states.has(states[tick])
    }

    invariant if seen == 0 {
      every earlier in 0..word { busy[earlier] == 0 }
    }

    busy[word] = busy_states.mark(states[word * word_ticks..(word + 1) * word_ticks])
    seen |= busy[word]
  }

  if seen != 0 { lanes.push(Lane(component, busy)) }
}

// A lane that isn't steady usually shows it early, so it's tested in blocks.
const block_ticks = 512

inline fn is_steady(states: [u8]) -> Bool {
  require states.size == page_ticks
  claim if result {
    every state in states { state == states[0] }
  }

  first = states[0]
  for block in 0..page_ticks by block_ticks {
    var changes = [u8(0); word_ticks]
    for word in 0..block_ticks / word_ticks {
      for k in 0..word_ticks {
        invariant every tick in block..block + word * word_ticks + k {
          changes[tick % word_ticks] != 0 or states[tick] == first
        }

        changes[k] |= states[block + word * word_ticks + k] ^ first
      }
    }

    if masks.bitmask_x64(k => changes[k] != 0) != 0 { return false }
  }

  true
}

fn mark_short(component: Size, busy_states: StateSet, states: [u8], edit lanes: List<Lane>) {
  require 0 < states.size < page_ticks
  proved require every lane in lanes { lane.component < component }
  claim adds_lane(old lanes, lanes, component, busy_states, states)

  // Repeating the last state can't give a quiet component a lane.
  var padded = [states[states.size - 1]; page_ticks]
  padded[..states.size].copy_from(states)
  mark_whole(component, busy_states, padded, edit lanes)

  if edit lanes.last() is some(lane) and lane.component == component {
    var busy = copy lane.busy
    last_word = states.size / word_ticks
    busy[last_word] &= (u64(1) << (states.size % word_ticks)) - 1
    busy[last_word + 1..].fill(0)
    lane = Lane(component, busy)
  }
}
