// Lists a page's runs in the order that they end, and by component in a tie.
part proofs/edges, proofs/places

import masks
import ./page { Lane, Masks, Page, PageLength, Word, is_marked, page_ticks, page_words }
import ./runs { Carry, Passed, Run }
import ./states { word_ticks }
import ./timeline { Timeline }

// How many words, over all lanes, have their runs sorted at once. That's a whole page of 32 lanes.
// A page with more is sorted in pieces, which keeps the scratch space small.
const sort_words = 2048

// `list_bits` may write this many items past the end of its list.
const bits_at_once = 8

// Scratch space, which holds nothing from one page to the next.
pub type Sorter {
  edges: List<u16> = [],       // a start and an end for each run, lane by lane
  lane_ends: List<Size> = [],  // where each lane's edges end
  places: List<u32> = [],      // where in `sorted` the next run that ends at each tick goes
  sorted: List<Run> = [],
}

pub fn Sorter.new() -> Sorter { Sorter {} }

// Moves `carry` past the next page, and calls `ended` with the runs that end in it, some at a time.
// A run that's busy at the page's last tick isn't known to have ended yet.
pub fn Sorter.list_runs<E>(
  edit self,
  page: Page,
  edit carry: Carry,
  ended: fn([Run]) fails E,
  most_words: Size = sort_words,
) {
  claim if succeeds { carry.past == (old carry.past).with_page(page) }

  spec (night, now) = (carry.past.with_page(page), carry.now)
  var passed: Passed = proof_only([])
  carry.end_runs(page.lanes, edit passed, ended)
  if not page.lanes.is_empty() {
    step = max(most_words / page.lanes.size, 1)
    words = page.length.ceil_div(word_ticks)
    var from: Size = 0
    while from < words {
      spec listed_until = now + min(max(from * word_ticks, 1), page.length)

      invariant runs.are_runs(passed, night, now, listed_until)

      to = min(from + step, words)
      count = @sort_runs(page, carry, from, to)
      proof runs.join_runs(
        passed,
        @sorted[..count],
        night,
        now,
        listed_until,
        now + min(to * word_ticks, page.length),
      )
      if count > 0 { runs.pass_on(@sorted[..count], edit passed, ended) }
      from = to
    }
  }

  runs.passed_all(passed, proof_only(night), proof_only(now), proof_only(now + page.length))
  carry.advance(page)
}

// Puts the runs that end in the words `from..to` at the front of `sorted`, and counts them. It's a
// counting sort, since that has no branch that depends on the data.
simd fn Sorter.sort_runs(edit self, page: Page, carry: Carry, from: Word, to: Size) -> Size {
  require from < to <= page_words
  spec night = carry.past.with_page(page)
  spec low = max(from * word_ticks, 1)
  spec high = min(to * word_ticks, page.length)
  claim result <= @sorted.size
  claim runs.are_runs(@sorted[..result], night, carry.now + low, carry.now + high)

  (listed, edged_words) = list_lanes(page, from, to, edit @edges, edit @lane_ends)
  spec ends = ends_of(@edges[..listed])
  if listed == 0 {
    proof no_runs(@edges[..listed], @lane_ends, page, night, carry.past, low, high)
    return 0
  }

  @places.grow_to(page_ticks, 0)
  edit places = @places[..page_ticks]
  find_places(@edges[..listed], edged_words, edit places)

  @sorted.grow_to(listed / 2, Run { component: 0, start: 0, end: 0 })
  var first: Size = 0, placed: ProofOnly<List<Run>> = proof_only([])
  for index, lane in page.lanes {
    invariant first == lane_start(@lane_ends, index) and first == 2 * placed.size
    invariant places.size == page_ticks and @sorted.size >= ends.size
    invariant are_places(places, ends, placed.size) and are_placed(placed, @sorted, ends, carry.now)
    invariant are_by_lane(placed, night, carry.now + low, carry.now + high)
    invariant every run in placed {
      index > 0 and run.component <= page.lanes[index - 1].component
    }

    invariant every done in 0..index {
      runs.has_all_of(placed, night, page.lanes[done].component, carry.now + low, carry.now + high)
    }

    edges = @edges[first..@lane_ends[index]]
    spec earlier = placed
    prove edges == @edges[..listed][first..@lane_ends[index]]
      and are_pairs(edges, lane.busy, low, high)
    proof timeline.lane_is_shown(night, carry.past, page, lane)
    proof pairs_are_runs(edges, lane, night, carry.now, low, high)
    prove every run, end in ends_of(edges) { ends[placed.size + run] == end }
    place_runs(
      lane,
      edges,
      carry,
      edit places,
      edit @sorted,
      proof_only(night),
      proof_only(ends),
      edit placed,
    )
    proof lane_is_placed(
      earlier,
      placed,
      ends_of(edges),
      lane.component,
      night,
      carry.now,
      low,
      high,
    )
    first = @lane_ends[index]
  }

  prove every component: Size {
    runs.has_all_of(placed, night, component, carry.now + low, carry.now + high)
  }

  prove every run in 0..ends.size { place_of(ends, run) < ends.size } by {
    place_is_in_group(ends, run)
  }

  proof sorted_in_order(
    placed,
    @sorted[..listed / 2],
    ends,
    night,
    carry.now,
    carry.now + low,
    carry.now + high,
  )
  listed / 2
}

// Lists the edges of each lane in turn. Returns how many there are, and which words have any.
inline fn list_lanes(
  page: Page,
  from: Word,
  to: Size,
  edit edges: List<u16>,
  edit lane_ends: List<Size>,
) -> (Size, u64) {
  require from < to <= page_words
  spec low = max(from * word_ticks, 1)
  spec high = min(to * word_ticks, page.length)
  claim lane_ends.size == page.lanes.size and result.0 == lane_start(lane_ends, lane_ends.size)
  claim result.0 <= edges.size and result.0 % 2 == 0
  claim are_listed(edges[..result.0], lane_ends, page.lanes, low, high)
  claim every end in ends_of(edges[..result.0]) { has_bit(result.1, end / word_ticks) }

  var listed: Size = 0, edged_words: u64 = 0
  lane_ends.clear()
  for index, lane in page.lanes {
    invariant lane_ends.size == index and listed == lane_start(lane_ends, index)
    invariant listed <= edges.size and listed % 2 == 0
    invariant are_listed(edges[..listed], lane_ends, page.lanes, low, high)
    invariant every run in 0..listed / 2 { has_bit(edged_words, edges[2 * run + 1] / word_ticks) }

    edges.grow_to(listed + 1 + (to - from) * word_ticks + bits_at_once, 0)
    (count, words) = list_edges(lane.busy, from, to, page.length, edit edges[listed..])

    listed += count
    edged_words |= words
    lane_ends.push(listed)
  }

  (listed, edged_words)
}

// Lists a start and an end for each run that ends in the words `from..to`, after the page's first
// tick and before its length. The first run's start is missing, if it's not in those words.
// Returns the list's size, and a bit for each word that has an edge.
inline fn list_edges(
  busy: Masks,
  from: Word,
  to: Size,
  length: PageLength,
  edit edges: [u16],
) -> (Size, u64) {
  require from < to <= page_words
  proved require every tick in length..page_ticks { not is_marked(busy, tick) }
  claim result.0 <= edges.size
  claim are_pairs(edges[..result.0], busy, max(from * word_ticks, 1), min(to * word_ticks, length))
  claim every end in ends_of(edges[..result.0]) { has_bit(result.1, end / word_ticks) }

  // An edge at the page's first tick depends on the page before, so it's left to the carry.
  first = if from == 0 { states.no_edge_before(busy[0]) } else { busy[from - 1] }
  var bits = [u64(0); page_words]
  for word in 1..page_words {
    invariant every tick in word_ticks..word * word_ticks {
      is_marked(bits, tick) == is_edge(busy, tick)
    }

    bits[word] = states.edges(busy[word], busy[word - 1])
  }

  bits[from] = states.edges(busy[from], first)
  prove has_bit(first, 63) == is_marked(busy, max(from * word_ticks, 1) - 1)

  in_range = (~u64(0) <<% from) & (~u64(0) >> (page_words - to))
  words = masks.bitmask_x64(word => bits[word] != 0) & in_range
  prove every word in 0..page_words {
    has_bit(words, word) == (from <= word < to and bits[word] != 0)
  }

  var count: Size = Int(first >> 63), left = words
  spec missing = count
  spec var next: Int = from
  spec var ticks: List<Int> = []
  while left != 0 {
    invariant from <= next <= to and is_rest(left, words, next)
    invariant count == missing + ticks.size and (ticks.size == 0) == (left == words)
    invariant every at, tick in ticks {
      edges[missing + at] == tick and has_bit(words, tick / word_ticks)
    }

    word: Word = masks.first_set_bit(left)
    prove has_bit(left, word) and bits[word] != 0
    proof one_more_word(ticks, bits, from, next, word)
    list_bits(bits[word], word, edit edges[count..])
    count += bits[word].count_ones()
    left = masks.clear_first_set_bit(left)
    spec next = word + 1
    spec ticks = ticks + ticks_of(bits[word], word * word_ticks)
  }

  proof edge_marks(ticks, bits, busy, from, next, to)
  if words != 0 and edges[count - 1] == length { count -= 1 }
  count -= count % 2
  proof edges_pair_up(
    edges[..count],
    ticks,
    busy,
    max(from * word_ticks, 1),
    to * word_ticks,
    length,
  )
  (count, words)
}

// Lists the ticks of a word's bits. Doing several at a time, even past the last, means that the
// loop usually makes one pass, which is easy to predict.
inline fn list_bits(bits: u64, word: Word, edit ticks: [u16]) {
  spec wanted = ticks_of(bits, word * word_ticks)
  claim wanted.size <= ticks.size and every at, tick in wanted { ticks[at] == tick }

  var left = bits, at: Size = 0
  while left != 0 {
    invariant at <= ticks.size
      and ticks_of(left, word * word_ticks) == wanted[min(at, wanted.size)..]
    invariant every done in 0..min(at, wanted.size) { ticks[done] == wanted[done] }

    edit group = ticks[at..at + bits_at_once]
    for k in 0..bits_at_once {
      invariant ticks_of(left, word * word_ticks) == wanted[min(at + k, wanted.size)..]
      invariant every done in at..min(at + k, wanted.size) { group[done - at] == wanted[done] }

      proof unfold ticks_of(left, word * word_ticks)
      group[k] = u16(word * word_ticks + left.trailing_zeros())
      left &= left -% 1
    }

    at += bits_at_once
  }
}

// Works out, for each tick of these words, how many of the runs end before it.
inline fn find_places(edges: [u16], words: u64, edit places: [u32]) {
  require places.size == page_ticks
  spec ends = ends_of(edges)
  proved require every end in ends { has_bit(words, end / word_ticks) }
  claim are_places(places, ends, 0)

  var left = words
  spec var next = 0
  while left != 0 {
    invariant is_rest(left, words, next)
    invariant every tick in 0..next * word_ticks {
      if has_bit(words, tick / word_ticks) { places[tick] == 0 }
    }

    word: Word = masks.first_set_bit(left)
    places.chunk(word, word_ticks).fill(0)
    left = masks.clear_first_set_bit(left)
    spec next = word + 1
  }

  for run in 0..edges.size / 2 {
    invariant every tick in 0..page_ticks {
      if has_bit(words, tick / word_ticks) { places[tick] == ending_at(ends, run, tick) }
    }

    proof one_more_end(ends, run)
    places[Int(edges[2 * run + 1])] += 1
  }

  var before: u32 = 0
  left = words
  spec next = 0
  while left != 0 {
    invariant is_rest(left, words, next) and before == ending_before(ends, next * word_ticks)
    invariant are_summed(places, ends, words, next * word_ticks)

    word: Word = masks.first_set_bit(left)
    proof none_between(ends, next * word_ticks, word * word_ticks)
    for tick in word * word_ticks..(word + 1) * word_ticks {
      invariant before == ending_before(ends, tick) and are_summed(places, ends, words, tick)

      (places[tick], before) = (before, before + places[tick])
    }

    left = masks.clear_first_set_bit(left)
    spec next = word + 1
  }
}

// Puts a lane's runs in their places, and adds them to `placed`.
inline fn place_runs(
  lane: Lane,
  edges: [u16],
  carry: Carry,
  edit places: [u32],
  edit sorted: [Run],
  night: ProofOnly<Timeline>,
  ends: ProofOnly<List<Int>>,
  edit placed: ProofOnly<List<Run>>,
) {
  require places.size == page_ticks
  spec own = ends_of(edges)
  spec earlier = old placed
  proved require night.extends(carry.past) and night.shows(lane, carry.now) and edges.size % 2 == 0
  proved require earlier.size + own.size <= ends.size
    and every run, end in own { ends[earlier.size + run] == end }
  proved require every run in 1..own.size {
    carry.now + edges[2 * run] == night.busy_since(lane.component, carry.now + own[run])
  }

  proved require are_places(places, ends, placed.size)
    and are_placed(placed, sorted, ends, carry.now)
  claim are_places(places, ends, placed.size) and are_placed(placed, sorted, ends, carry.now)
  claim adds_runs(earlier, placed, own, lane.component, night, carry.now)

  if edges.is_empty() { return }
  (component, now) = (lane.component, carry.now)
  var start = carry.start_of(lane, edges[1] - 1), at: Size = 1
  loop {
    invariant at % 2 == 1
      and at < edges.size
      and start == night.busy_since(component, now + edges[at])
    invariant are_places(places, ends, placed.size) and are_placed(placed, sorted, ends, now)
    invariant adds_runs(earlier, placed, own[..at / 2], component, night, now)

    end = Int(edges[at])
    place = places[end]
    prove end == own[at / 2] and end == ends[placed.size] and place == place_of(ends, placed.size)
    proof one_more_end(ends, placed.size)
    proof places_differ(ends, placed.size)
    places[end] = place + 1
    sorted[Int(place)] = Run { component, start, end: now + end }
    placed = proof_only(placed + [sorted[Int(place)]])
    at += 2
    if at >= edges.size { break }
    start = now + edges[at - 1]
    prove edges[at] == own[at / 2] and edges[at - 1] == edges[2 * (at / 2)]
  }
}
