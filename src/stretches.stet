// Cuts a page into the stretches that the settling timer takes. A stretch in which several
// components are busy goes on however they come and go, so even a restless page has few.
import cpu/simd512
import ./page { Masks, Page, Tick, has_tick, page_words }
import ./timer { Busy }

// The ticks at which at least one component is busy, and at least two.
pub type Outline { one: Masks, two: Masks }

pub simd fn Outline.of(page: Page) -> Outline {
  simd512.enable()

  var one = [u64(0); page_words], two = [u64(0); page_words]
  for lane in page.lanes {
    for word in 0..page_words {
      two[word] |= one[word] & lane.busy[word]
      one[word] |= lane.busy[word]
    }
  }

  Outline { one, two }
}

// Returns who's busy at `from`, and the first tick after the stretch that begins there.
pub inline fn Outline.stretch_at(self, page: Page, from: Tick) -> (Busy, Size) {
  require from < page.length
  tested claim result.1 <= page.length

  if has_tick(@two, from) { return (:several, page.find_tick(from, word => ~@two[word])) }
  if not has_tick(@one, from) { return (:nobody, page.find_tick(from, word => @one[word])) }

  lane = page.lanes.first_where(lane => has_tick(lane.busy, from))
    else panic("the outline is of another page")
  (:only(lane.component), page.find_tick(from, word => ~lane.busy[word] | @two[word]))
}
