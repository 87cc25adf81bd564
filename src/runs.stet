// Finds the runs in a page's masks. A run is one component's unbroken time in busy states.
import ./page { Lane, Masks, Page, Tick, has_tick, page_words }
import ./states

// `end` is the first tick after the run.
pub data Run { component: Size, start: Size, end: Size }

// Counts the runs that begin in a lane. Call it from a `simd fn`.
pub inline fn count_starts(busy: Masks, was_busy: Bool) -> Int {
  var count = (busy[0] & states.edges(busy[0], u64(was_busy) << 63)).count_ones()
  for word in 1..page_words {
    count += (busy[word] & states.edges(busy[word], busy[word - 1])).count_ones()
  }

  count
}

// Remembers the runs that go on from one page into the next.
pub type Carry {
  pub readonly now: Size = 0,  // where the next page starts
  latest: List<Run>,           // each component's last run to reach the end of a page, if any has
}

pub fn Carry.new(component_count: Size) -> Carry {
  Carry {
    latest: List.filled_by(component_count, component => Run { component, start: 0, end: 0 }),
  }
}

// Starts again at `now`. What came before is unknown, so every component is taken to have been busy
// since 0. A carry that has really reached `now` can `complete` the runs that are then found.
pub fn Carry.restart(edit self, now: Size) {
  @now = now
  for edit run in @latest { (run.start, run.end) = (0, now) }
}

// Moves past the pages that a carry has been through since it was restarted at `@now`.
pub fn Carry.skip(edit self, later: Carry) {
  for run in later.latest {
    if @complete(run) is some(real) { @latest[run.component] = real }
  }

  @now = later.now
}

// Takes a run that was found by starting at `@now`, and returns the real one, if there is one.
pub fn Carry.complete(self, run: Run) -> Run? {
  if run.start > 0 { return run }
  start = @start_of_open(run.component)
  if start < run.end { Run { ..run, start } } else { none }
}

// Returns where a run began, if it's going on at the next page's first tick.
inline fn Carry.start_of_open(self, component: Size) -> Size {
  if @was_busy(component) { @latest[component].start } else { @now }
}

// Returns whether the component was busy at the tick before the next page.
pub inline fn Carry.was_busy(self, component: Size) -> Bool {
  @now > 0 and @latest[component].end == @now
}

// Takes a lane of the next page, and returns where its run at `tick` began, counting from the start
// of the trace. If the component is quiet at `tick`, that's the tick after.
pub inline fn Carry.start_of(self, lane: Lane, tick: Tick) -> Size {
  since = lane.busy_since(tick) else return @start_of_open(lane.component)
  @now + since
}

// Moves past the next page.
pub fn Carry.advance(edit self, page: Page) {
  last = page.length - 1
  end = @now + page.length
  for lane in page.lanes {
    if has_tick(lane.busy, last) {
      start = @start_of(lane, last)
      @latest[lane.component] = Run { component: lane.component, start, end }
    }
  }

  @now = end
}

// Calls `ended` with each run that reached the end of the last page, and doesn't go on in the next
// one's lanes.
pub fn Carry.end_runs<E>(self, next_lanes: [Lane], ended: fn([Run]) fails E) {
  var next: Size = 0
  for component, run in @latest {
    var goes_on = false
    if next_lanes.get(next) is some(lane) and lane.component == component {
      goes_on = has_tick(lane.busy, 0)
      next += 1
    }

    if @was_busy(component) and not goes_on { ended([run]) }
  }
}

// Calls `ended` with the runs that the end of the trace cuts off.
pub fn Carry.finish<E>(self, ended: fn([Run]) fails E) { @end_runs([], ended) }
