// Who was busy at each tick of a trace. Claims are stated in these terms, and none of this is
// built.
part rules

import ./members { Members }
import ./page { Lane, Page, is_marked, page_ticks }

// `ticks[tick]` lists the components that were busy then.
pub spec data Timeline { ticks: List<List<Size>> = [] }

pub spec fn Timeline.length(self) -> Int { @ticks.size }

pub spec fn Timeline.is_busy(self, component: Size, tick: Int) -> Bool {
  opaque

  claim if result { 0 <= tick < @length() }

  0 <= tick < @length() and @ticks[tick].has(component)
}

// Where the component's unbroken busy time up to `end` began. That's `end` if it was quiet just
// before.
pub spec fn Timeline.busy_since(self, component: Size, end: Int) -> Int {
  opaque

  decreases max(end, 0)
  claim min(end, 0) <= result <= end
  claim every tick in result..end { @is_busy(component, tick) }
  claim not @is_busy(component, result - 1)

  if @is_busy(component, end - 1) { @busy_since(component, end - 1) } else { end }
}

// Whether the ticks `start..end` are a whole run of the component's.
pub spec fn Timeline.is_run(self, component: Size, start: Int, end: Int) -> Bool {
  start < end and start == @busy_since(component, end) and not @is_busy(component, end)
}

pub spec fn Timeline.is_run_end(self, component: Size, end: Int) -> Bool {
  @is_busy(component, end - 1) and not @is_busy(component, end)
}

// Whether this timeline begins with all of `earlier`.
pub spec fn Timeline.extends(self, earlier: Timeline) -> Bool {
  earlier.length() <= @length() and every component: Size {
    every tick in 0..earlier.length() {
      @is_busy(component, tick) == earlier.is_busy(component, tick)
    }
  }
}

// Whether this timeline is `earlier` and then the page's ticks.
pub spec fn Timeline.adds_page(self, earlier: Timeline, page: Page) -> Bool {
  @extends(earlier) and @length() == earlier.length() + page.length and every component: Size {
    every tick in earlier.length()..@length() {
      @is_busy(component, tick) == page.is_busy(component, tick - earlier.length())
    }
  }
}

pub spec fn Timeline.with_page(self, page: Page) -> Timeline {
  opaque

  claim result.adds_page(self, page)

  Timeline { ticks: @ticks + range_list(0, page.length).map(tick => busy_at(page, tick)) }
}

spec fn busy_at(page: Page, tick: Int) -> List<Size> {
  opaque

  claim every component: Size { result.has(component) == page.is_busy(component, tick) }

  page.lanes.filter(lane => is_marked(lane.busy, tick)).map(lane => lane.component)
}

// A timeline in which the first `count` components are always busy.
pub spec fn Timeline.always_busy(count: Size, length: Size) -> Timeline {
  opaque

  claim result.length() == length
  claim every component: Size {
    every tick in 0..length { result.is_busy(component, tick) == (component < count) }
  }

  Timeline { ticks: range_list(0, length).map(_ => range_list(0, count).map(at => Size(at))) }
}

// This timeline, and then what a longer one has after the same length.
pub spec fn Timeline.with_rest_of(self, later: Timeline) -> Timeline {
  opaque

  require @length() <= later.length()
  claim result.extends(self) and result.length() == later.length()
  claim every component: Size {
    every tick in @length()..later.length() {
      result.is_busy(component, tick) == later.is_busy(component, tick)
    }
  }

  Timeline { ticks: @ticks + later.ticks[@length()..] }
}

// A lane has all of its component's busy ticks.
pub proof fn lane_is_shown(timeline: Timeline, earlier: Timeline, page: Page, lane: Lane) {
  require timeline.adds_page(earlier, page) and page.lanes.has(lane)
  claim timeline.shows(lane, earlier.length())
}

// Whether a lane has just its component's busy ticks from `start` on.
pub spec fn Timeline.shows(self, lane: Lane, start: Int) -> Bool {
  (every tick in start..start + page_ticks {
    @is_busy(lane.component, tick) == is_marked(lane.busy, tick - start)
  })
    and every tick in 0..page_ticks {
      is_marked(lane.busy, tick) == @is_busy(lane.component, start + tick)
    }
}
