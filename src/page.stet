// Turns a page of state bytes into stretches, in each of which the same components are busy.
// A quiet night has few stretches, so only this module ever looks at every tick.
import masks
import ./states { StateSet, word_ticks }

pub const page_ticks = 4096
const page_words = page_ticks / word_ticks

// How many ticks a page holds. Only a trace's last page is short.
pub type PageLength = Int where 1 <= it <= page_ticks

// A bit for each tick of a page.
type Masks = [u64; page_words]

pub type Page {
  busy: List<Masks>,               // one for each component
  edges: Masks = [0; page_words],  // where any component's run begins or ends
  length: PageLength = page_ticks,
}

pub fn Page.new(component_count: Size) -> Page {
  Page { busy: List.filled(component_count, [u64(0); page_words]) }
}

// Begins the next page. Call `mark` for every component before `each_stretch`.
pub fn Page.reset(edit self, length: PageLength) {
  @edges = [0; page_words]
  @length = length
}

pub fn Page.mark(edit self, component: Size, busy_states: StateSet, lane: [u8]) {
  require component < @busy.size, lane.size == @length

  if lane.size == page_ticks {
    mark_lane(busy_states, lane, edit @busy[component], edit @edges)
  } else {
    // Repeating the last state puts no edge in the padding.
    var padded = [lane[lane.size - 1]; page_ticks]
    padded[..lane.size].copy_from(lane)
    mark_lane(busy_states, padded, edit @busy[component], edit @edges)
  }
}

simd fn mark_lane(busy_states: StateSet, lane: [u8], edit busy: Masks, edit edges: Masks) {
  require lane.size == page_ticks

  for word in 0..page_words {
    busy[word] = busy_states.mark(lane[word * word_ticks..(word + 1) * word_ticks])
  }

  // A page begins a new stretch anyway, so its first tick isn't an edge.
  edges[0] |= states.edges(busy[0], 0) & ~u64(1)
  for word in 1..page_words { edges[word] |= states.edges(busy[word], busy[word - 1]) }
}

// Calls `visit` with each stretch's busy components, in rising order, and its length.
pub fn Page.each_stretch<E>(self, visit: fn([Size], Size) fails E) {
  var components: List<Size> = List.filled(@busy.size, 0), start: Size = 0
  for word in 0..page_words {
    var edges = @edges[word]
    while edges != 0 {
      end = word * word_ticks + masks.first_set_bit(edges)
      count = @list_busy(start, edit components)
      visit(components[..count], end - start)
      start = end
      edges = masks.clear_first_set_bit(edges)
    }
  }

  count = @list_busy(start, edit components)
  visit(components[..count], @length - start)
}

// Puts the components that are busy at `tick` at the front of `components`, and counts them.
inline fn Page.list_busy(self, tick: Size, edit components: [Size]) -> Size {
  require tick < page_ticks, components.size == @busy.size

  var count: Size = 0
  for component, marks in @busy {
    // Storing every component avoids a branch that a noisy trace would make hard to predict.
    components[count] = component
    count += Int((marks[tick / word_ticks] >> (tick % word_ticks)) & 1)
  }

  count
}
