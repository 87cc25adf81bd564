// Finds who holds each tick, a word of ticks at a time. A component holds a tick if it's busy at
// it, or in the settling period before it.
import cpu/simd512
import ./page { Page, Word }
import ./states { word_ticks }

// `masks` has the ticks of the latest word that each component holds, and then zeros up to a
// multiple of 64 components.
pub type Holds {
  pub readonly settle: Size,
  pub readonly now: Size = 0,  // where the next word starts
  pub readonly masks: List<u64>,
  settled: List<Int>,  // the tick at which each component lets go, unless it's busy first
}

pub fn Holds.new(settle: Size, component_count: Size) -> Holds {
  Holds {
    settle,
    masks: List.filled(component_count.round_up(64), 0),
    settled: List.filled(component_count, 0),
  }
}

// Moves past the next word, which is in this page. Returns a mask of its ticks, after the first,
// whose holders differ from those of the tick before.
pub simd fn Holds.advance(edit self, page: Page, word: Word) -> u64 {
  require word * word_ticks < page.length

  simd512.enable()

  @masks[..@settled.size].fill(0)
  for lane in page.lanes { @masks[lane.component] = lane.busy[word] }

  var changes: u64 = 0
  for component in 0..@settled.size {
    held = hold(@masks[component], @now, @settle, edit @settled[component])
    @masks[component] = held
    changes |= states.edges(held, held <<% 63)
  }

  @now += min(word_ticks, page.length - word * word_ticks)
  changes
}

// Takes a component's busy ticks in the word that starts at `now`, and returns those that it holds.
inline fn hold(busy: u64, now: Size, settle: Size, edit settled: Int) -> u64 {
  from_before = first_ticks(settled - now)
  if busy == 0 { return from_before }
  settled = now + busy.bit_width() + settle
  from_before | smear(busy, min(settle, word_ticks - 1))
}

inline fn first_ticks(count: Int) -> u64 {
  if count >= word_ticks { ~u64(0) } else { (u64(1) << max(count, 0)) - 1 }
}

// Marks the `reach` ticks after each marked one. The distance that's covered doubles at each step.
inline fn smear(marks: u64, reach: Size) -> u64 {
  require reach < word_ticks

  var smeared = marks, covered: Size = 0
  while covered < reach {
    step = min(covered + 1, reach - covered)
    smeared |= smeared <<% step
    covered += step
  }

  smeared
}
