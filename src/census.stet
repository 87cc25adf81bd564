// Follows a trace a page at a time, and adds up the time that each group of components holds.
import masks
import cpu/simd512
import ./holds { Holds }
import ./members { Members }
import ./page { Page }
import ./states { word_ticks }
import ./timeline { Timeline }

// `held` has just the groups that have held some time.
pub type Census {
  pub readonly holds: Holds,
  pub readonly held: Map<Members, Size> = Map(),
  holders: Members,  // scratch space
  pub readonly past: ProofOnly<Timeline> = proof_only(Timeline {}),
}
  claim @holds.now == @past.length() and @holds.follows(@past)
  claim every component: Size, tick: Int {
    if @past.is_busy(component, tick) { component < @holds.component_count() }
  }

pub fn Census.new(settle: Size, component_count: Size) -> Census {
  Census { holds: Holds.new(settle, component_count), holders: Members.new(component_count) }
}

// Returns the length of the trace's opening, which belongs to no group.
pub fn Census.opening(self) -> Size { min(@holds.settle, @holds.now) }

// Moves past the next page.
pub fn Census.advance(edit self, page: Page) {
  require page.lanes.all(lane => lane.component < @holds.component_count())
  claim @past == (old @past).with_page(page) and @holds.settle == old @holds.settle

  night: ProofOnly<Timeline> = proof_only(@past.with_page(page))
  prove @holds.follows(night)
  for word in 0..page.length.ceil_div(word_ticks) {
    invariant @holds.now == @past.length() + min(word * word_ticks, page.length)
    invariant @holds.follows(night)
      and @holds.settle == old @holds.settle
      and @holds.component_count() == (old @holds).component_count()

    start = @holds.now
    changes = @holds.advance(page, word, night)
    add_word(edit @held, edit @holders, @holds, start, changes)
  }

  @past = night
}

// Counts the word that began at `start`, a stretch with the same holders at a time.
simd fn add_word(
  edit held: Map<Members, Size>,
  edit holders: Members,
  holds: Holds,
  start: Size,
  changes: u64,
) {
  require holds.now - start <= word_ticks

  simd512.enable()

  length = holds.now - start
  var tick = max(holds.settle - start, 0)
  while tick < length {
    end = min(masks.first_set_bit(changes & (~u64(1) <<% tick)), length)
    holders.gather(holds.masks, tick)
    if not holders.is_empty() { held.get_or_insert(holders, 0) += end - tick }
    tick = end
  }
}
