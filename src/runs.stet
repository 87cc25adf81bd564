// Finds the runs in a page's masks. A run is one component's unbroken time in busy states.
import masks
import ./page { Lane, Masks, Page, PageLength, Tick, Word, has_tick, page_ticks, page_words }
import ./states { word_ticks }

// `end` is the first tick after the run.
pub data Run { component: Size, start: Size, end: Size }

// Counts the runs that begin in a lane. Call it from a `simd fn`.
pub inline fn count_starts(busy: Masks, was_busy: Bool) -> Int {
  var count = (busy[0] & states.edges(busy[0], u64(was_busy) << 63)).count_ones()
  for word in 1..page_words {
    count += (busy[word] & states.edges(busy[word], busy[word - 1])).count_ones()
  }

  count
}

// Remembers the runs that go on from one page into the next.
pub type Carry {
  pub readonly now: Size = 0,  // where the next page starts
  latest: List<Run>,           // each component's last run to reach the end of a page, if any has
}

// If `now` is partway through the trace, what came before is unknown, and every component is taken
// to have been busy since 0. `complete` later gives those runs their real starts.
pub fn Carry.new(component_count: Size, now: Size = 0) -> Carry {
  Carry {
    now,
    latest: List.filled_by(component_count, component => Run { component, start: 0, end: now }),
  }
}

// Takes a run that was found by starting at `@now`, and returns the real one, if there is one.
pub fn Carry.complete(self, run: Run) -> Run? {
  if run.start > 0 { return run }
  start = @start_of_open(run.component)
  if start < run.end { Run { ..run, start } } else { none }
}

// Returns where a run began, if it's going on at the next page's first tick.
inline fn Carry.start_of_open(self, component: Size) -> Size {
  if @was_busy(component) { @latest[component].start } else { @now }
}

// Returns whether the component was busy at the tick before the next page.
pub inline fn Carry.was_busy(self, component: Size) -> Bool {
  @now > 0 and @latest[component].end == @now
}

// Takes a lane of the next page, and returns where its run at `tick` began, counting from the start
// of the trace. If the component is quiet at `tick`, that's the tick after.
pub inline fn Carry.start_of(self, lane: Lane, tick: Tick) -> Size {
  since = lane.busy_since(tick) else return @start_of_open(lane.component)
  @now + since
}

// Moves past the next page.
pub fn Carry.advance(edit self, page: Page) {
  last = page.length - 1
  end = @now + page.length
  for lane in page.lanes {
    if has_tick(lane.busy, last) {
      start = @start_of(lane, last)
      @latest[lane.component] = Run { component: lane.component, start, end }
    }
  }

  @now = end
}

// Calls `ended` with each run that reached the end of the last page, and doesn't go on in the next
// one's lanes.
fn Carry.end_runs<E>(self, next_lanes: [Lane], ended: fn([Run]) fails E) {
  var next: Size = 0
  for component, run in @latest {
    var goes_on = false
    if next_lanes.get(next) is some(lane) and lane.component == component {
      goes_on = has_tick(lane.busy, 0)
      next += 1
    }

    if @was_busy(component) and not goes_on { ended([run]) }
  }
}

// How many words, over all lanes, have their runs sorted at once. That's a whole page of 32 lanes.
// A page with more is sorted in parts, which keeps the scratch space small.
const sort_words = 2048

// `list_bits` may write this many items past the end of its list.
const bits_at_once = 8

// Lists the runs in the order that they end, and by component in a tie. All but `carry` is scratch.
pub type Tracker {
  pub readonly carry: Carry,
  edges: List<u16> = [],       // a start and an end for each run, lane by lane
  lane_ends: List<Size> = [],  // where each lane's edges end
  places: List<u32>,           // where in `sorted` the next run that ends at each tick goes
  sorted: List<Run> = [],
}

// See `Carry.new` for a tracker that starts partway through the trace.
pub fn Tracker.new(component_count: Size, now: Size = 0) -> Tracker {
  Tracker { carry: Carry.new(component_count, now), places: List.filled(page_ticks, 0) }
}

// Moves past the pages that another tracker has been through, which started where this one is.
// Before that, `complete` that one's runs.
pub fn Tracker.skip(edit self, later: Carry) {
  for run in later.latest {
    if @carry.complete(run) is some(real) { @carry.latest[run.component] = real }
  }

  @carry.now = later.now
}

// Moves past the next page, and calls `ended` with the runs that end in it, some at a time. A run
// that's busy at the page's last tick isn't known to have ended yet.
pub fn Tracker.advance<E>(
  edit self,
  page: Page,
  ended: fn([Run]) fails E,
  most_words: Size = sort_words,
) {
  @carry.end_runs(page.lanes, ended)
  if not page.lanes.is_empty() {
    step = max(most_words / page.lanes.size, 1)
    for from in 0..page_words by step {
      count = @sort_runs(page, from, min(from + step, page_words))
      if count > 0 { ended(@sorted[..count]) }
    }
  }

  @carry.advance(page)
}

// Calls `ended` with the runs that the end of the trace cuts off.
pub fn Tracker.finish<E>(take self, ended: fn([Run]) fails E) { @carry.end_runs([], ended) }

// Puts the runs that end in the words `from..to` at the front of `sorted`, and counts them. It's a
// counting sort, since that has no branch that depends on the data.
simd fn Tracker.sort_runs(edit self, page: Page, from: Word, to: Size) -> Size {
  require from < to <= page_words

  var listed: Size = 0, edged_words: u64 = 0
  @lane_ends.clear()
  for lane in page.lanes {
    @edges.grow_to(listed + 1 + (to - from) * word_ticks + bits_at_once, 0)
    (count, words) = list_edges(lane.busy, from, to, page.length, edit @edges[listed..])
    listed += count
    edged_words |= words
    @lane_ends.push(listed)
  }

  if listed == 0 { return 0 }
  edit places = @places[..page_ticks]
  find_places(@edges[..listed], edged_words, edit places)

  @sorted.grow_to(listed / 2, Run { component: 0, start: 0, end: 0 })
  var first: Size = 0
  for index, lane in page.lanes {
    place_runs(lane, @edges[first..@lane_ends[index]], @carry, edit places, edit @sorted)
    first = @lane_ends[index]
  }

  listed / 2
}

// Lists a start and an end for each run that ends in the words `from..to`, after the page's first
// tick and before its length. The first run's start is missing, if it's not in those words.
// Returns the list's size, and a bit for each word that has an edge.
inline fn list_edges(
  busy: Masks,
  from: Word,
  to: Size,
  length: PageLength,
  edit edges: [u16],
) -> (Size, u64) {
  require to <= page_words

  var before = if from == 0 { busy[0] <<% 63 } else { busy[from - 1] }
  var count: Size = Int(before >> 63), words: u64 = 0
  for word in from..to {
    bits = states.edges(busy[word], before)
    before = busy[word]
    if bits == 0 { continue }
    list_bits(bits, word, edit edges[count..])
    count += bits.count_ones()
    words |= u64(1) << word
  }

  if words != 0 and edges[count - 1] == length { count -= 1 }
  (count - count % 2, words)
}

// Lists the ticks of a word's bits. Doing several at a time, even past the last, means that the
// loop usually makes one pass, which is easy to predict.
inline fn list_bits(bits: u64, word: Word, edit ticks: [u16]) {
  var left = bits, at: Size = 0
  while left != 0 {
    edit group = ticks[at..at + bits_at_once]
    for k in 0..bits_at_once {
      group[k] = u16(word * word_ticks + left.trailing_zeros())
      left &= left -% 1
    }

    at += bits_at_once
  }
}

// Works out, for each tick of these words, how many of the runs end before it.
inline fn find_places(edges: [u16], words: u64, edit places: [u32]) {
  require places.size == page_ticks

  each_word(words, word => places.chunk(word, word_ticks).fill(0))
  for run in 0..edges.size / 2 { places[Int(edges[2 * run + 1])] += 1 }

  var before: u32 = 0
  each_word(
    words,
    word => for edit place in places.chunk(word, word_ticks) {
      (place, before) = (before, before + place)
    },
  )
}

inline fn each_word(words: u64, visit: fn(Word)) {
  var left = words
  while left != 0 {
    visit(masks.first_set_bit(left))
    left = masks.clear_first_set_bit(left)
  }
}

inline fn place_runs(
  lane: Lane,
  edges: [u16],
  carry: Carry,
  edit places: [u32],
  edit sorted: [Run],
) {
  require places.size == page_ticks

  (component, now) = (lane.component, carry.now)
  for run in 0..edges.size / 2 {
    end = Int(edges[2 * run + 1])
    start = if run == 0 { carry.start_of(lane, end - 1) } else { now + edges[2 * run] }
    sorted[Int(places[end])] = Run { component, start, end: now + end }
    places[end] += 1
  }
}
