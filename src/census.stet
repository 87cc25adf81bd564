// Follows a trace a page at a time, and adds up the time that each group of components holds.
part proofs/census

import masks
import cpu/simd512
import ./holds { Holds }
import ./members { Members }
import ./page { Page }
import ./proofs/counting
import ./states { word_ticks }
import ./timeline { Timeline }

// `held` has just the groups that have held some time since `from`. Earlier ticks aren't counted,
// but still decide who holds the later ones.
pub type Census {
  pub readonly holds: Holds,
  pub readonly from: Size,
  pub readonly held: Map<Members, Size> = Map(),
  holders: Members,  // scratch space
  pub readonly past: ProofOnly<Timeline> = proof_only(Timeline {}),
}
  claim @holds.now == @past.length() and @holds.follows(@past)
  claim every component: Size, tick: Int {
    if @past.is_busy(component, tick) { component < @holds.component_count() }
  }
  claim are_groups(@held, @holders.width(), @past, @holds.settle, @from, @holds.now)

// Whether these are just the night's groups in `from..until`. Each set has `width` words.
pub spec fn are_groups(
  held: Map<Members, Size>,
  width: Int,
  night: Timeline,
  settle: Int,
  from: Int,
  until: Int,
) -> Bool {
  (every group, time in held { group.width() == width and time > 0 })
    and (every group: Members {
      if group.width() == width {
        (held.get(group) else 0) == night.held_by(settle, group, from, until)
      }
    })
    and (every silenced: Members {
      held_within(held, silenced) == night.regained_by(settle, silenced, from, until)
    })
    and held.values().sum() + timeline.opening_time(settle, from, until)
      == night.awake_time(settle, from, until)
}

// The time of the groups that have no member outside `set`.
pub spec fn held_within(held: Map<Members, Size>, set: Members) -> Int {
  held.entry_list().sum(entry => if entry.key.is_subset(set) { entry.value } else { 0 })
}

pub fn Census.new(settle: Size, component_count: Size, from: Size) -> Census {
  claim result.past.length() == 0 and result.holds.settle == settle and result.from == from

  Census { holds: Holds.new(settle, component_count), from, holders: Members.new(component_count) }
}

// Returns how many ticks have been counted.
pub fn Census.counted(self) -> Size { max(@holds.now - @from, 0) }

// Returns how much of the trace's opening has been counted. It belongs to no group.
pub fn Census.opening(self) -> Size { max(min(@holds.settle, @holds.now) - @from, 0) }

// Moves past the next page.
pub fn Census.advance(edit self, page: Page) {
  require page.lanes.all(lane => lane.component < @holds.component_count())
  claim @past == (old @past).with_page(page) and @holds.settle == old @holds.settle
  claim @from == old @from

  night: ProofOnly<Timeline> = proof_only(@past.with_page(page))
  proof still_groups(@held, @holders.width(), night, @past, @holds.settle, @from)
  for word in 0..page.length.ceil_div(word_ticks) {
    invariant @holds.now == @past.length() + min(word * word_ticks, page.length)
    invariant @holds.follows(night)
      and @holds.settle == old @holds.settle
      and @holds.component_count() == (old @holds).component_count()

    invariant are_groups(@held, @holders.width(), night, @holds.settle, @from, @holds.now)

    start = @holds.now
    changes = @holds.advance(page, word, night)
    add_word(edit @held, edit @holders, @holds, @from, start, changes, night)
  }

  @past = night
}

// Counts the word that began at `start`, a stretch with the same holders at a time.
simd fn add_word(
  edit held: Map<Members, Size>,
  edit holders: Members,
  holds: Holds,
  from: Size,
  start: Size,
  changes: u64,
  night: ProofOnly<Timeline>,
) {
  spec settle = holds.settle
  spec width = old holders.width()
  require 0 < holds.now - start <= word_ticks
  proved require are_groups(held, width, night, settle, from, start)
  proved require every k in 0..word_ticks, component: Size {
    night.holds(settle, component, start + k)
      == (component < holds.masks.size and has_bit(holds.masks[component], k))
  }

  proved require every k in 1..word_ticks, mask in holds.masks {
    has_bit(changes, k) or has_bit(mask, k) == has_bit(mask, k - 1)
  }

  claim holders.width() == width and are_groups(held, width, night, settle, from, holds.now)

  simd512.enable()

  length = holds.now - start
  var tick = (max(holds.settle, from) - start).clamp(0, length)
  proof opening_adds_nothing(held, width, night, settle, from, start, start + tick)
  while tick < length {
    invariant holders.width() == width
      and are_groups(held, width, night, settle, from, start + tick)

    end = min(masks.first_set_bit(changes & (~u64(1) <<% tick)), length)
    holders.gather(holds.masks, tick)
    prove every later in start + tick..start + end, component: Size {
      night.holds(settle, component, later) == holders.has(component)
    } by {
      if component < holds.masks.size { same_bits(holds.masks[component], tick, later - start) }
    }

    add_stretch(
      edit held,
      holders,
      end - tick,
      night,
      proof_only(settle),
      proof_only(from),
      proof_only(start + tick),
    )
    tick = end
  }
}

// Counts `length` ticks that have these holders.
inline fn add_stretch(
  edit held: Map<Members, Size>,
  holders: Members,
  length: Size,
  night: ProofOnly<Timeline>,
  settle: ProofOnly<Size>,
  from: ProofOnly<Size>,
  start: ProofOnly<Int>,
) {
  proved require length > 0
    and from <= start
    and are_groups(held, holders.width(), night, settle, from, start)
  proved require are_holders(holders, night, settle, start, start + length)
  claim are_groups(held, holders.width(), night, settle, from, start + length)

  if not holders.is_empty() { held.get_or_insert(holders, 0) += length }

  spec (before, to) = (old held, start + length)
  spec added = if holders.is_empty() { 0 } else { length }
  proof stretch_is_awake(holders, night, settle, from, start, to)
  prove every group: Members {
    if group.width() == holders.width() {
      (held.get(group) else 0) == night.held_by(settle, group, from, to)
    }
  } by {
    stretch_is_held(holders, night, settle, from, start, to, group)
  }

  prove every silenced: Members {
    held_within(held, silenced) == night.regained_by(settle, silenced, from, to)
  } by {
    prove held_within(held, silenced)
      == held_within(before, silenced) + if holders.is_subset(silenced) { added } else { 0 }
    stretch_is_regained(holders, night, settle, from, start, to, silenced)
  }
}
