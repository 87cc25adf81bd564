// Joins stretches into runs. A run is one component's unbroken time in busy states.
import ./page { Lane, Page, Tick, has_tick }
import ./states { word_ticks }

// `end` is the first tick after the run.
pub data Run { component: Size, start: Size, end: Size }

// Remembers the runs that go on from one page into the next.
pub type Carry {
  pub readonly now: Size = 0,  // where the next page starts
  latest: List<Run>,           // each component's last run to reach the end of a page, if any has
}

pub fn Carry.new(component_count: Size) -> Carry {
  Carry {
    latest: List.filled_by(component_count, component => Run { component, start: 0, end: 0 }),
  }
}

// Returns whether the component was busy at the tick before the next page.
pub inline fn Carry.was_busy(self, component: Size) -> Bool {
  @now > 0 and @latest[component].end == @now
}

// Takes a lane of the next page, and returns where its run at `tick` began, counting from the start
// of the trace. If the component is quiet at `tick`, that's the tick after.
pub inline fn Carry.start_of(self, lane: Lane, tick: Tick) -> Size {
  var word = tick / word_ticks
  var quiet = ~lane.busy[word] & (~u64(0) >> (word_ticks - 1 - tick % word_ticks))
  while quiet == 0 {
    if word == 0 {
      return if @was_busy(lane.component) { @latest[lane.component].start } else { @now }
    }

    word -= 1
    quiet = ~lane.busy[word]
  }

  @now + word * word_ticks + quiet.bit_width()
}

// Moves past the next page.
pub fn Carry.advance(edit self, page: Page) {
  last = page.length - 1
  end = @now + page.length
  for lane in page.lanes {
    if has_tick(lane.busy, last) {
      start = @start_of(lane, last)
      @latest[lane.component] = Run { component: lane.component, start, end }
    }
  }

  @now = end
}

pub type Tracker {
  now: Size = 0,
  latest: List<Run>,      // each component's last run so far, which is empty at first
  open: List<Size> = [],  // the components that were busy in the last stretch
}

pub fn Tracker.new(component_count: Size) -> Tracker {
  Tracker {
    latest: List.filled_by(component_count, component => Run { component, start: 0, end: 0 }),
  }
}

// Moves past `length` ticks during which just these components are busy, and calls `ended` with
// each run that didn't go on into them.
pub fn Tracker.advance<E>(edit self, busy: [Size], length: Size, ended: fn(Run) fails E) {
  require length > 0

  start = @now
  @now += length
  for component in busy {
    edit run = @latest[component]
    if run.end != start { run.start = start }
    run.end = @now
  }

  for component in @open {
    if @latest[component].end == start { ended(@latest[component]) }
  }

  @open.clear()
  @open.extend(busy)
}

// Calls `ended` with each run that the end of the trace cuts off.
pub fn Tracker.finish<E>(take self, ended: fn(Run) fails E) {
  for component in @open { ended(@latest[component]) }
}
