// Joins stretches into runs. A run is one component's unbroken time in busy states.

// `end` is the first tick after the run.
pub data Run { component: Size, start: Size, end: Size }

pub type Tracker {
  now: Size = 0,
  latest: List<Run>,      // each component's last run so far, which is empty at first
  open: List<Size> = [],  // the components that were busy in the last stretch
}

pub fn Tracker.new(component_count: Size) -> Tracker {
  Tracker {
    latest: List.filled_by(component_count, component => Run { component, start: 0, end: 0 }),
  }
}

// Moves past `length` ticks during which just these components are busy, and calls `ended` with
// each run that didn't go on into them.
pub fn Tracker.advance<E>(edit self, busy: [Size], length: Size, ended: fn(Run) fails E) {
  require length > 0

  start = @now
  @now += length
  for component in busy {
    edit run = @latest[component]
    if run.end != start { run.start = start }
    run.end = @now
  }

  for component in @open {
    if @latest[component].end == start { ended(@latest[component]) }
  }

  @open.clear()
  @open.extend(busy)
}

// Returns the tick at which the component's latest run began.
pub fn Tracker.start_of(self, component: Size) -> Size { @latest[component].start }

// Calls `ended` with each run that the end of the trace cuts off.
pub fn Tracker.finish<E>(take self, ended: fn(Run) fails E) {
  for component in @open { ended(@latest[component]) }
}
