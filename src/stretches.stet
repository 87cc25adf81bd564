// Cuts a page into the stretches that the settling timer takes. A stretch in which several
// components are busy goes on however they come and go, so even a restless page has few.
import cpu/simd512
import ./page { Lane, Masks, Page, Tick, has_tick, page_words }
import ./timer { Busy }

// The ticks at which at least one component is busy, and at least two.
pub type Outline { one: Masks, two: Masks }

pub simd fn Outline.of(page: Page) -> Outline {
  simd512.enable()

  var one = [u64(0); page_words], two = [u64(0); page_words]
  for lane in page.lanes {
    for word in 0..page_words {
      two[word] |= one[word] & lane.busy[word]
      one[word] |= lane.busy[word]
    }
  }

  Outline { one, two }
}

// `end` is the first tick after the stretch. Every component that's busy in it is among `suspects`.
pub data Stretch { busy: Busy, end: Size, suspects: [Lane] }

// Returns the stretch that begins at `from`.
pub inline fn Outline.stretch_at(self, page: Page, from: Tick) -> Stretch {
  require from < page.length
  claim result.end <= page.length

  if has_tick(@two, from) {
    return Stretch {
      busy: :several,
      end: page.find_tick(from, word => ~@two[word]),
      suspects: page.lanes,
    }
  }

  if not has_tick(@one, from) {
    return Stretch { busy: :nobody, end: page.find_tick(from, word => @one[word]), suspects: [] }
  }

  // Just one lane is busy, so this sum is its index. A search would be hard to predict.
  var index: Size = 0
  for at, lane in page.lanes { index += at * Int(has_tick(lane.busy, from)) }

  lane = page.lanes[index]
  end = page.find_tick(from, word => ~lane.busy[word] | @two[word])
  Stretch { busy: :only(lane.component), end, suspects: page.lanes[index..index + 1] }
}
