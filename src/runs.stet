// Finds the runs in a page's masks. A run is one component's unbroken time in busy states.
import ./page { Lane, Masks, Page, Tick, has_tick, is_marked, page_ticks, page_words }
import ./states { word_ticks }
import ./timeline { Timeline }

// `end` is the first tick after the run.
pub data Run { component: Size, start: Size, end: Size }

// Whether these are just the night's runs that end in `from..to`, each once and in order.
pub spec fn are_runs(runs: [Run], night: Timeline, from: Int, to: Int) -> Bool {
  opaque

  (every run in runs {
    from <= run.end < to and night.is_run(run.component, run.start, run.end)
  })
    and are_in_order(runs)
    and every component: Size { has_all_of(runs, night, component, from, to) }
}

pub spec fn has_all_of(runs: [Run], night: Timeline, component: Size, from: Int, to: Int) -> Bool {
  every end in from..to {
    if night.is_run_end(component, end) {
      any run in runs { run.component == component and run.end == end }
    }
  }
}

pub spec fn are_in_order(runs: [Run]) -> Bool {
  every later in 0..runs.size {
    every earlier in 0..later { runs[earlier].comes_before(runs[later]) }
  }
}

pub spec fn Run.comes_before(self, other: Run) -> Bool {
  @end < other.end or (@end == other.end and @component < other.component)
}

// These count a lane's marks before a tick, and the runs that begin before it.
pub spec fn marks_before(busy: Masks, end: Int) -> Int {
  range_list(0, end).count(tick => is_marked(busy, tick))
}

pub spec fn starts_before(busy: Masks, after_counted_run: Bool, end: Int) -> Int {
  range_list(0, end).count(tick => is_start(busy, after_counted_run, tick))
}

spec fn is_start(busy: Masks, after_counted_run: Bool, tick: Int) -> Bool {
  is_marked(busy, tick)
    and not (if tick == 0 { after_counted_run } else { is_marked(busy, tick - 1) })
}

// Counts a lane's busy ticks. Call it from a `simd fn`.
pub inline fn count_marks(busy: Masks) -> Int {
  claim result == marks_before(busy, page_ticks)

  var count = 0
  for word, bits in busy {
    proof count_word(bits, word, tick => is_marked(busy, tick))
    count += bits.count_ones()
  }

  count
}

// Counts the runs that begin in a lane. One at its first tick is left out if that comes right after
// a run that has been counted, which it then continues. Call it from a `simd fn`.
pub inline fn count_starts(busy: Masks, after_counted_run: Bool) -> Int {
  claim result == starts_before(busy, after_counted_run, page_ticks)

  first_starts = busy[0] & states.edges(busy[0], u64(after_counted_run) << 63)
  proof count_word(first_starts, 0, tick => is_start(busy, after_counted_run, tick))
  var count = first_starts.count_ones()
  for word in 1..page_words {
    invariant count == starts_before(busy, after_counted_run, word * word_ticks)

    starts = busy[word] & states.edges(busy[word], busy[word - 1])
    proof count_word(starts, word, tick => is_start(busy, after_counted_run, tick))
    count += starts.count_ones()
  }

  count
}

proof fn count_word(bits: u64, word: Int, is_counted: fn(Int) -> Bool) {
  spec first = word * word_ticks

  require word >= 0 and every k in 0..word_ticks { has_bit(bits, k) == is_counted(first + k) }

  claim range_list(0, first + word_ticks).count(is_counted)
    == range_list(0, first).count(is_counted) + bits.count_ones()

  prove bits.count_ones() == range_list(0, word_ticks).count(k => has_bit(bits, k))
  count_shifted(first, word_ticks, is_counted, k => has_bit(bits, k))
}

proof fn count_shifted(
  first: Int,
  size: Int,
  is_counted: fn(Int) -> Bool,
  is_set: fn(Int) -> Bool,
) {
  require first >= 0 and size >= 0 and every k in 0..size { is_set(k) == is_counted(first + k) }
  decreases size
  claim range_list(0, first + size).count(is_counted)
    == range_list(0, first).count(is_counted) + range_list(0, size).count(is_set)

  if size > 0 { count_shifted(first, size - 1, is_counted, is_set) }
}

// Whether a component's last run to reach the end of a page goes on up to `now`.
inline fn Run.reaches(self, now: Size) -> Bool { now > 0 and @end == now }

// Takes that same run, and returns where the one that's going on at `now` began, if there is one.
inline fn Run.start_of_open(self, now: Size) -> Size {
  if @reaches(now) { @start } else { now }
}

// Remembers the runs that go on from one page into the next.
pub type Carry {
  pub readonly now: Size = 0,  // where the next page starts
  origin: Size = 0,            // where it was last restarted
  latest: List<Run>,           // each component's last run to reach the end of a page, if any has
  pub readonly past: ProofOnly<Timeline> = proof_only(Timeline {}),
}
  claim @origin <= @now and @now == @past.length()
  claim every component, run in @latest { is_latest(run, component, @past) }
  claim every component: Size {
    component < @latest.size or not @past.is_busy(component, @now - 1)
  }
  claim every component, _ in @latest {
    every tick in 0..@origin { @past.is_busy(component, tick) }
  }

spec fn is_latest(run: Run, component: Size, past: Timeline) -> Bool {
  now = past.length()
  run.component == component
    and run.end <= now
    and (now > 0 and run.end == now) == past.is_busy(component, now - 1)
    and (run.end < now or run.start == past.busy_since(component, now))
}

pub fn Carry.new(component_count: Size) -> Carry {
  claim result.now == 0

  Carry {
    latest: List.filled_by(component_count, component => Run { component, start: 0, end: 0 }),
  }
}

// Starts again at `now`. What came before is unknown, so every component is taken to have been busy
// since 0. A carry that has really reached `now` can `complete` the runs that are then found.
pub fn Carry.restart(edit self, now: Size) {
  claim @now == now and @origin == now

  (@now, @origin) = (now, now)
  @past = proof_only(Timeline.always_busy(@latest.size, now))
  for edit run in @latest { (run.start, run.end) = (0, now) }
}

// Moves past the pages that a carry has been through since it was restarted at `@now`.
pub fn Carry.skip(edit self, later: Carry) {
  require later.origin == @now and later.latest.size == @latest.size
  claim @past == (old @past).with_rest_of(later.past)

  spec whole = @past.with_rest_of(later.past)
  for component, run in later.latest {
    // Just a run that seems to start at 0 has the wrong start, and the real carry knows the right
    // one.
    prove whole.busy_since(component, later.now)
      == if later.past.busy_since(component, later.now) > 0 {
        later.past.busy_since(component, later.now)
      } else {
        @past.busy_since(component, @now)
      }

    if completed(run, @latest[component], @now) is some(real) { @latest[component] = real }
  }

  @now = later.now
  @past = proof_only(whole)
}

// Takes a run that was found by starting at `@now`, and returns the real one, if there is one.
pub fn Carry.complete(self, run: Run) -> Run? {
  // If `run` is in a restarted carry's past, then the result is what it was in the real one.
  claim every later: Timeline, start: Int {
    if is_restarted(later, run.component, @now)
        and later.is_run(run.component, run.start, run.end) {
      @past.with_rest_of(later).is_run(run.component, start, run.end)
        == (result is some(real) and real.start == start)
    }
  }

  claim if result is some(real) { real.component == run.component and real.end == run.end }

  completed(run, @latest[run.component], @now)
}

inline fn completed(run: Run, latest: Run, now: Size) -> Run? {
  if run.start > 0 { return run }
  start = latest.start_of_open(now)
  if start < run.end { Run { ..run, start } } else { none }
}

spec fn is_restarted(later: Timeline, component: Size, now: Int) -> Bool {
  now <= later.length() and every tick in 0..now { later.is_busy(component, tick) }
}

// Returns whether the component was busy at the tick before the next page.
pub inline fn Carry.was_busy(self, component: Size) -> Bool {
  claim result == @past.is_busy(component, @now - 1)

  @latest[component].reaches(@now)
}

// Takes a lane of the next page, and returns where its run at `tick` began, counting from the start
// of the trace. If the component is quiet at `tick`, that's the tick after.
pub inline fn Carry.start_of(self, lane: Lane, tick: Tick) -> Size {
  claim every whole: Timeline {
    if whole.extends(@past) and whole.shows(lane, @now) {
      result == whole.busy_since(lane.component, @now + tick + 1)
    }
  }

  start_in(lane, tick, @latest, @now, @past)
}

inline fn start_in(
  lane: Lane,
  tick: Tick,
  latest: [Run],
  now: Size,
  past: ProofOnly<Timeline>,
) -> Size {
  proved require now == past.length()
  proved require if latest.get(lane.component) is some(run) { is_latest(run, lane.component, past) }
  claim every whole: Timeline {
    if whole.extends(past) and whole.shows(lane, now) {
      result == whole.busy_since(lane.component, now + tick + 1)
    }
  }

  since = lane.busy_since(tick) else return latest[lane.component].start_of_open(now)
  now + since
}

// Moves past the next page.
pub fn Carry.advance(edit self, page: Page) {
  claim @past == (old @past).with_page(page) and @now == old @now + page.length

  spec whole = @past.with_page(page)
  last = page.length - 1
  end = @now + page.length
  for at, lane in page.lanes {
    invariant every component: Size {
      if any done in page.lanes[..at] {
        done.component == component and is_marked(done.busy, last)
      } {
        component < @latest.size
          and is_latest(@latest[component], component, whole)
          and @latest[component].end == end
      } else {
        component >= @latest.size or @latest[component] == (old @latest)[component]
      }
    }

    if has_tick(lane.busy, last) {
      start = start_in(lane, last, @latest, @now, @past)
      @latest[lane.component] = Run { component: lane.component, start, end }
    }
  }

  @now = end
  @past = proof_only(whole)
}

// Calls `ended` with each run that reached the end of the last page, and doesn't go on in the next
// one's lanes.
pub fn Carry.end_runs<E>(self, next_lanes: [Lane], edit passed: Passed, ended: fn([Run]) fails E) {
  proved require page.are_rising(next_lanes) and passed.is_empty()
  claim every night: Timeline {
    if succeeds and goes_on_with(night, @past, next_lanes) {
      are_runs(passed, night, @now, @now + 1)
    }
  }

  var next: Size = 0
  for component, run in @latest {
    invariant every at, lane in next_lanes { (at < next) == (lane.component < component) }
    invariant are_in_order(passed) and every each in passed {
      each.component < component
        and each == @latest[each.component]
        and @past.is_busy(each.component, @now - 1)
        and not starts_busy(next_lanes, each.component)
    }

    invariant every done in 0..component {
      if @past.is_busy(done, @now - 1) and not starts_busy(next_lanes, done) {
        passed.has(@latest[done])
      }
    }

    var goes_on = false
    if next_lanes.get(next) is some(lane) and lane.component == component {
      goes_on = has_tick(lane.busy, 0)
      next += 1
    }

    if @was_busy(component) and not goes_on { pass_on([run], edit passed, ended) }
  }
}

spec fn starts_busy(lanes: [Lane], component: Size) -> Bool {
  any lane in lanes { lane.component == component and is_marked(lane.busy, 0) }
}

// Whether the night begins with `past`, and its next tick is the first of these lanes.
pub spec fn goes_on_with(night: Timeline, past: Timeline, lanes: [Lane]) -> Bool {
  night.extends(past) and every component: Size {
    night.is_busy(component, past.length()) == starts_busy(lanes, component)
  }
}

// Calls `ended` with the runs that the end of the trace cuts off.
pub fn Carry.finish<E>(self, ended: fn([Run]) fails E) {
  var passed: Passed = proof_only([])
  @end_runs([], edit passed, ended)
  passed_all(passed, @past, proof_only(@now), proof_only(@now + 1))
}

// The runs that a callback has been given. A claim can't name its calls, so they go through
// `pass_on`.
pub type Passed = ProofOnly<List<Run>>

pub inline fn pass_on<E>(runs: [Run], edit passed: Passed, ended: fn([Run]) fails E) {
  claim if succeeds { passed == old passed + runs }

  ended(runs)
  passed = proof_only(passed + runs)
}

// A function that calls this has to prove that it passed on just the runs that end in `from..to`.
pub inline fn passed_all(
  passed: Passed,
  night: ProofOnly<Timeline>,
  from: ProofOnly<Int>,
  to: ProofOnly<Int>,
) {
  proved require are_runs(passed, night, from, to)
}

pub proof fn join_runs(
  earlier: [Run],
  later: [Run],
  night: Timeline,
  from: Int,
  middle: Int,
  to: Int,
) {
  require from <= middle <= to
    and are_runs(earlier, night, from, middle)
    and are_runs(later, night, middle, to)
  claim are_runs(earlier + later, night, from, to)
}
