// Cuts a page into the stretches that the settling timer takes. A stretch in which several
// components are busy goes on however they come and go, so even a restless page has few.
import cpu/simd512
import ./page { Lane, Masks, Page, Tick, has_tick, is_marked, page_ticks, page_words }
import ./timer { Busy }

// The ticks at which at least one component is busy, and at least two.
pub type Outline { one: Masks, two: Masks }

pub spec fn Outline.is_of(self, lanes: [Lane]) -> Bool {
  every tick in 0..page_ticks {
    is_marked(@one, tick) == has_one(lanes, lanes.size, tick)
      and is_marked(@two, tick) == has_two(lanes, lanes.size, tick)
  }
}

// Whether at least one of the first `count` lanes is busy at a tick, and at least two.
spec fn has_one(lanes: [Lane], count: Int, tick: Int) -> Bool {
  any at, lane in lanes { at < count and is_marked(lane.busy, tick) }
}

spec fn has_two(lanes: [Lane], count: Int, tick: Int) -> Bool {
  any at, lane in lanes {
    at < count and is_marked(lane.busy, tick) and has_one(lanes, at, tick)
  }
}

pub simd fn Outline.of(page: Page) -> Outline {
  claim result.is_of(page.lanes)

  simd512.enable()

  var one = [u64(0); page_words], two = [u64(0); page_words]
  for done, lane in page.lanes {
    invariant every tick in 0..page_ticks {
      is_marked(one, tick) == has_one(page.lanes, done, tick)
        and is_marked(two, tick) == has_two(page.lanes, done, tick)
    }

    spec (one_before, two_before) = (one, two)
    for word in 0..page_words {
      invariant every at in 0..word {
        one[at] == one_before[at] | lane.busy[at]
          and two[at] == two_before[at] | (one_before[at] & lane.busy[at])
      }

      invariant every at in word..page_words {
        one[at] == one_before[at] and two[at] == two_before[at]
      }

      two[word] |= one[word] & lane.busy[word]
      one[word] |= lane.busy[word]
    }
  }

  Outline { one, two }
}

// `end` is the page's first tick after the stretch. Every component that's busy in it is among
// `suspects`.
pub data Stretch { busy: Busy, end: Size, suspects: [Lane] }

// Whether `busy` tells the truth about a tick of a page.
pub spec fn describes(busy: Busy, page: Page, tick: Int) -> Bool {
  match busy {
    :nobody => every component: Size { not page.is_busy(component, tick) }
    :only(one) => every component: Size { page.is_busy(component, tick) == (component == one) }
    :several => any one: Size, other: Size {
      one != other and page.is_busy(one, tick) and page.is_busy(other, tick)
    }
  }
}

proof fn two_lanes_are_several(page: Page, tick: Int) {
  claim if has_two(page.lanes, page.lanes.size, tick) { describes(:several, page, tick) }

  prove every later in 0..page.lanes.size {
    every earlier in 0..later {
      if is_marked(page.lanes[earlier].busy, tick) and is_marked(page.lanes[later].busy, tick) {
        page.is_busy(page.lanes[earlier].component, tick)
          and page.is_busy(page.lanes[later].component, tick)
          and describes(:several, page, tick)
      }
    }
  }
}

// Returns the stretch that begins at `start`.
pub inline fn Outline.stretch_at(self, page: Page, start: Tick) -> Stretch {
  require start < page.length
  proved require @is_of(page.lanes)
  claim start < result.end <= page.length
  claim every tick in start..result.end { describes(result.busy, page, tick) }
  claim every lane in result.suspects { page.lanes.has(lane) }
  claim every tick in start..result.end, lane in page.lanes {
    if is_marked(lane.busy, tick) { result.suspects.has(lane) }
  }

  if has_tick(@two, start) {
    prove every tick in 0..page_ticks {
      if is_marked(@two, tick) { describes(:several, page, tick) }
    } by {
      two_lanes_are_several(page, tick)
    }

    return Stretch {
      busy: :several,
      end: page.find_tick(start, word => ~@two[word]),
      suspects: page.lanes,
    }
  }

  if not has_tick(@one, start) {
    return Stretch { busy: :nobody, end: page.find_tick(start, word => @one[word]), suspects: [] }
  }

  // Just one lane is busy, so this sum is its index. A search would be hard to predict.
  var index: Size = 0
  for at, lane in page.lanes {
    invariant if has_one(page.lanes, at, start) {
      index < at and is_marked(page.lanes[index].busy, start)
    } else {
      index == 0
    }

    index += at * Int(has_tick(lane.busy, start))
  }

  lane = page.lanes[index]
  end = page.find_tick(start, word => ~lane.busy[word] | @two[word])
  Stretch { busy: :only(lane.component), end, suspects: page.lanes[index..index + 1] }
}
