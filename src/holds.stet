// Finds who holds each tick, a word of ticks at a time. A component holds a tick if it's busy at
// it, or in the settling period before it.
import cpu/simd512
import ./page { Page, Word }
import ./states { word_ticks }
import ./timeline { Timeline }

// `masks` has the ticks of the latest word that each component holds, and then zeros up to a
// multiple of 64 components.
pub type Holds {
  pub readonly settle: Size,
  pub readonly now: Size = 0,  // where the next word starts
  pub readonly masks: List<u64>,
  settled: List<Int>,  // the tick at which each component lets go, unless it's busy first
}
  claim @settled.size <= @masks.size
    and every padding in @settled.size..@masks.size { @masks[padding] == 0 }

pub fn Holds.component_count(self) -> Size { @settled.size }

// Whether it's right about the night so far.
pub spec fn Holds.follows(self, night: Timeline) -> Bool {
  every component, settled in @settled { lets_go_at(night, @settle, component, @now, settled) }
}

// Whether `settled` is the first tick that the component's busy ticks before `now` don't hold.
spec fn lets_go_at(night: Timeline, settle: Int, component: Size, now: Int, settled: Int) -> Bool {
  (settled == 0 or (settled - settle <= now and night.is_busy(component, settled - settle - 1)))
    and every tick in 0..now {
      if night.is_busy(component, tick) { tick + settle < settled }
    }
}

pub fn Holds.new(settle: Size, component_count: Size) -> Holds {
  claim result.now == 0 and result.settle == settle and result.component_count() == component_count
  claim every night: Timeline { result.follows(night) }

  Holds {
    settle,
    masks: List.filled(component_count.round_up(64), 0),
    settled: List.filled(component_count, 0),
  }
}

// Moves past the next word, which is in this page. Returns a mask of its ticks, after the first,
// whose holders differ from those of the tick before.
pub simd fn Holds.advance(edit self, page: Page, word: Word, night: ProofOnly<Timeline>) -> u64 {
  spec start = old @now
  require word * word_ticks < page.length
  proved require every lane in page.lanes { lane.component < @component_count() }
  proved require @follows(night) and every k in 0..word_ticks, component: Size {
    night.is_busy(component, @now + k) == page.is_busy(component, word * word_ticks + k)
  }

  claim @now == start + min(word_ticks, page.length - word * word_ticks)
  claim @settle == old @settle and @component_count() == (old self).component_count()
  claim @follows(night)
  claim every component in 0..@component_count(), k in 0..word_ticks {
    has_bit(@masks[component], k) == night.holds(@settle, component, start + k)
  }

  claim every k in 1..word_ticks, mask in @masks {
    has_bit(result, k) or has_bit(mask, k) == has_bit(mask, k - 1)
  }

  simd512.enable()

  @masks[..@settled.size].fill(0)
  for at, lane in page.lanes {
    invariant every done in 0..at {
      @masks[page.lanes[done].component] == page.lanes[done].busy[word]
    }

    invariant every component, mask in @masks {
      mask == 0 or any done in 0..at { page.lanes[done].component == component }
    }

    @masks[lane.component] = lane.busy[word]
  }

  spec busy = @masks
  spec end = start + min(word_ticks, page.length - word * word_ticks)
  prove every component in 0..@settled.size, k in 0..word_ticks {
    has_bit(busy[component], k) == page.is_busy(component, word * word_ticks + k)
  }

  var changes: u64 = 0
  for component in 0..@settled.size {
    invariant every done in 0..component, k in 1..word_ticks {
      has_bit(changes, k) or has_bit(@masks[done], k) == has_bit(@masks[done], k - 1)
    }

    held = hold(
      @masks[component],
      @now,
      @settle,
      edit @settled[component],
      night,
      proof_only(component),
      proof_only(end),
    )
    @masks[component] = held

    // The caller looks up the holders of each word's first tick anyway.
    changes |= states.edges(held, states.no_edge_before(held))
  }

  @now += min(word_ticks, page.length - word * word_ticks)
  changes
}

// Takes a component's busy ticks in the word that starts at `now`, and returns those that it holds.
inline fn hold(
  busy: u64,
  now: Size,
  settle: Size,
  edit settled: Int,
  night: ProofOnly<Timeline>,
  component: ProofOnly<Size>,
  end: ProofOnly<Int>,
) -> u64 {
  proved require lets_go_at(night, settle, component, now, settled)
    and now < end <= now + word_ticks
  proved require every tick in now..now + word_ticks {
    night.is_busy(component, tick) == has_bit(busy, tick - now)
  }

  proved require every k in end - now..word_ticks { not has_bit(busy, k) }
  claim lets_go_at(night, settle, component, end, settled)
  claim every k in 0..word_ticks {
    has_bit(result, k) == night.holds(settle, component, now + k)
  }

  from_before = first_ticks(settled - now)
  if busy == 0 { return from_before }
  proof page.highest_bit(busy)
  settled = now + busy.bit_width() + settle
  from_before | smear(busy, min(settle, word_ticks - 1))
}

inline fn first_ticks(count: Int) -> u64 {
  claim every k in 0..word_ticks { has_bit(result, k) == (k < count) }

  if count >= word_ticks { ~u64(0) } else { (u64(1) << max(count, 0)) - 1 }
}

// Marks the `reach` ticks after each marked one. The distance that's covered doubles at each step.
inline fn smear(marks: u64, reach: Size) -> u64 {
  require reach < word_ticks
  claim is_smeared(result, marks, reach)

  var smeared = marks, covered: Size = 0
  while covered < reach {
    // Each mark has been spread over `covered` ticks, so a shift by one more leaves no gap.
    invariant covered <= reach and is_smeared(smeared, marks, covered)

    step = min(covered + 1, reach - covered)
    smeared |= smeared <<% step
    covered += step
  }

  smeared
}

spec fn is_smeared(smeared: u64, marks: u64, reach: Int) -> Bool {
  every k in 0..word_ticks {
    has_bit(smeared, k) == any earlier in max(k - reach, 0)..k + 1 { has_bit(marks, earlier) }
  }
}
