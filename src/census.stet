// Follows a trace a page at a time, and adds up the time that each group of components holds.
import masks
import cpu/simd512
import ./holds { Holds }
import ./members { Members }
import ./page { Page }
import ./states { word_ticks }

// `held` has just the groups that have held some time.
pub type Census {
  pub readonly holds: Holds,
  pub readonly held: Map<Members, Size> = Map(),
  holders: Members,  // scratch space
}

pub fn Census.new(settle: Size, component_count: Size) -> Census {
  Census { holds: Holds.new(settle, component_count), holders: Members.new(component_count) }
}

// Returns the length of the trace's opening, which belongs to no group.
pub fn Census.opening(self) -> Size { min(@holds.settle, @holds.now) }

// Moves past the next page.
pub fn Census.advance(edit self, page: Page) {
  for word in 0..page.length.ceil_div(word_ticks) {
    start = @holds.now
    changes = @holds.advance(page, word)
    @add_word(max(@holds.settle - start, 0), @holds.now - start, changes)
  }
}

// Counts the latest word's ticks `from..to`, a stretch with the same holders at a time.
simd fn Census.add_word(edit self, from: Size, to: Size, changes: u64) {
  require to <= word_ticks

  simd512.enable()

  var tick = from
  while tick < to {
    end = min(masks.first_set_bit(changes & (~u64(1) <<% tick)), to)
    @holders.gather(@holds.masks, tick)
    if not @holders.is_empty() { @held.get_or_insert(@holders, 0) += end - tick }
    tick = end
  }
}
