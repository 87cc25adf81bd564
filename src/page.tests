import random
import ./paging
import ./plain { Night }

fn marked(edit page: Page, busy_states: [List<u8>], lanes: [List<u8>]) -> Page {
  page.reset(lanes[0].size)
  for component, lane in lanes {
    page.mark(component, StateSet.of(busy_states[component]), lane)
  }

  page
}

fn plain_page(busy_states: [List<u8>], lanes: [List<u8>]) -> Page {
  busy = List.filled_by(lanes.size, at => lanes[at].map(state => busy_states[at].has(state)))
  paging.pages_of(Night { settle: 0, busy }, page_ticks)[0]
}

// The chance that a component's state changes at a tick.
table Noise | chance: F64 {
  calm      | 0.002
  lively    | 0.05
  wild      | 1.0
}

fn random_lane(edit rng: random.Rng, length: Size, noise: Noise) -> List<u8> {
  var lane = List<u8>(), state = u8(rng.below(256))
  for _ in 0..length {
    if rng.chance(noise.chance) { state = u8(rng.below(256)) }
    lane.push(state)
  }

  lane
}

test "masks match a tick-by-tick pass, when a page is reused" (
  seed: u32,
  noise: Noise,
  lengths: (PageLength, PageLength),
) {
  var rng = random.new(seed)
  count = rng.between(1, 4)
  busy_states = List.filled_by(count, _ => rng.bytes(rng.below(100)))
  var page = Page.new()
  for length in [lengths.0, lengths.1] {
    lanes = List.filled_by(count, _ => random_lane(edit rng, length, noise))
    expect marked(edit page, busy_states, lanes) == plain_page(busy_states, lanes)
  }
}

test "a one-tick run is found at the borders of words and pages" {
  length = each(129, page_ticks - 1, page_ticks)
  tick = each(0, 1, 63, 64, 65, length / 2, length - 2, length - 1)
  lanes = [List.filled_by(length, at => u8(at == tick))]
  var page = Page.new()
  expect marked(edit page, [[1]], lanes) == plain_page([[1]], lanes)
}

test "a change between two busy states isn't an edge, and state 0 may be busy" {
  var page = Page.new()
  expect marked(edit page, [[0, 255]], [[7, 0, 255, 0]]).lanes[0].busy[0] == 0b1110
}

test "only a component that's busy at some tick has a lane" {
  length = each(1, 100, page_ticks)
  var page = Page.new()
  page.reset(length)
  page.mark(0, StateSet.of([9]), List.filled(length, u8(1)))
  page.mark(1, StateSet.of([9]), List.filled(length, u8(9)))
  page.mark(2, StateSet.of([9]), List.filled_by(length, tick => u8(tick % 2)))
  expect page.lanes.map(lane => lane.component) == [1]
  expect page.lanes[0].busy.sum(word => word.count_ones()) == length
}

test "a run's start is found, however many words back it is" (seed: u32, noise: Noise) {
  var rng = random.new(seed), page = Page.new()
  states = random_lane(edit rng, page_ticks, noise)
  page.mark(0, StateSet.of(List.filled_by(200, state => u8(state))), states)
  for lane in page.lanes {
    var since: Size? = none
    for tick, state in states {
      if state >= 200 { since = tick + 1 }
      expect lane.busy_since(tick) == since
    }
  }
}

fn expect_plain_slice(seed: u32, noise: Noise, from: Tick, to: PageLength) {
  var rng = random.new(seed)
  busy_states = List.filled_by(3, _ => rng.bytes(100))
  lanes = List.filled_by(3, _ => random_lane(edit rng, page_ticks, noise))
  expect plain_page(busy_states, lanes).slice(from, to)
    == plain_page(busy_states, lanes.map(lane => copy lane[from..to]))
}

test "a slice is the page that just those ticks would make" (
  seed: u32,
  noise: Noise,
  ends: (Tick, Tick),
) {
  expect_plain_slice(seed, noise, min(ends.0, ends.1), max(ends.0, ends.1) + 1)
}

test "a slice may begin and end at the borders of words and pages" {
  from = each(0, 1, 63, 64, 65, page_ticks - 65)
  expect_plain_slice(1, :wild, from, each(from + 1, from + 63, from + 64, page_ticks))
}
