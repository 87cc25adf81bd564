// Why the counting sort gives each run a place of its own, in order. `ends` has the tick at which
// each run ends, lane by lane.
part of run_order

spec fn ending_before(ends: [Int], tick: Int) -> Int { ends.count(end => end < tick) }

// Counts those of the first `done` runs that end at a tick.
spec fn ending_at(ends: [Int], done: Int, tick: Int) -> Int {
  require 0 <= done <= ends.size

  ends[..done].count(end => end == tick)
}

spec fn place_of(ends: [Int], run: Int) -> Int {
  opaque

  require 0 <= run < ends.size
  claim result >= 0

  ending_before(ends, ends[run]) + ending_at(ends, run, ends[run])
}

// Whether `places` says where the next run goes, for each tick that has any, once `done` are
// placed.
spec fn are_places(places: [u32], ends: [Int], done: Int) -> Bool {
  0 <= done <= ends.size and every end in ends {
    0 <= end < places.size and places[end] == ending_before(ends, end) + ending_at(ends, done, end)
  }
}

proof fn one_more_end(ends: [Int], done: Int) {
  require 0 <= done < ends.size
  claim every tick: Int {
    ending_at(ends, done + 1, tick) == ending_at(ends, done, tick) + Int(ends[done] == tick)
  }
}

proof fn none_between(ends: [Int], from: Int, to: Int) {
  require from <= to and every end in ends { not (from <= end < to) }
  claim ending_before(ends, to) == ending_before(ends, from)
}

proof fn place_is_in_group(ends: [Int], run: Int) {
  require 0 <= run < ends.size
  claim ending_before(ends, ends[run]) <= place_of(ends, run) < ending_before(ends, ends[run] + 1)
  claim place_of(ends, run) < ends.size
}

// A run comes first if it ends first, or in a tie if it's from an earlier lane.
proof fn places_are_ordered(ends: [Int], one: Int, other: Int) {
  require 0 <= one < ends.size and 0 <= other < ends.size
  claim if ends[one] < ends[other] or (ends[one] == ends[other] and one < other) {
    place_of(ends, one) < place_of(ends, other)
  }

  place_is_in_group(ends, one)
  if ends[one] == ends[other] and one < other {
    prove ending_at(ends, one, ends[one]) < ending_at(ends, other, ends[one])
  }
}

proof fn places_differ(ends: [Int], run: Int) {
  require 0 <= run < ends.size
  claim every other in 0..run { place_of(ends, other) != place_of(ends, run) } by {
    places_are_ordered(ends, other, run)
    places_are_ordered(ends, run, other)
  }
}

proof fn places_are_filled(ends: [Int]) {
  claim every place in 0..ends.size {
    any run in 0..ends.size { place_of(ends, run) == place }
  }

  places = range_list(0, ends.size).map(run => place_of(ends, run))
  prove every run in 0..ends.size { place_of(ends, run) < ends.size } by {
    place_is_in_group(ends, run)
  }

  prove every run in 0..ends.size {
    every other in 0..run { places[other] != places[run] }
  } by {
    places_differ(ends, run)
  }

  pigeonhole_in_range(places, place => place, 0, ends.size)
}

// Whether each run that has been placed is in its place.
spec fn are_placed(placed: [Run], sorted: [Run], ends: [Int], now: Int) -> Bool {
  placed.size <= ends.size and every at, run in placed {
    run.end == now + ends[at]
      and place_of(ends, at) < sorted.size
      and sorted[place_of(ends, at)] == run
  }
}

// Whether these are some of the runs that end in `from..to`, by component and then by end.
spec fn are_by_lane(placed: [Run], night: Timeline, from: Int, to: Int) -> Bool {
  (every run in placed {
    from <= run.end < to and night.is_run(run.component, run.start, run.end)
  })
    and every later in 0..placed.size {
      every earlier in 0..later {
        placed[earlier].component < placed[later].component
          or (placed[earlier].component == placed[later].component
            and placed[earlier].end < placed[later].end)
      }
    }
}

proof fn sorted_in_order(
  placed: [Run],
  sorted: [Run],
  ends: [Int],
  night: Timeline,
  now: Int,
  from: Int,
  to: Int,
) {
  require placed.size == ends.size == sorted.size and are_placed(placed, sorted, ends, now)
  require are_by_lane(placed, night, from, to)
  require every component: Size { runs.has_all_of(placed, night, component, from, to) }
  claim runs.are_runs(sorted, night, from, to)

  places_are_filled(ends)
  prove every one in 0..ends.size {
    every other in 0..ends.size {
      if place_of(ends, one) < place_of(ends, other) { placed[one].comes_before(placed[other]) }
    }
  } by {
    places_are_ordered(ends, other, one)
  }
}

// Whether `edges` has the pairs of the first few lanes, which end where `lane_ends` says.
spec fn are_listed(edges: [u16], lane_ends: [Size], lanes: [Lane], from: Int, to: Int) -> Bool {
  lane_ends.size <= lanes.size and every index, end in lane_ends {
    first = lane_start(lane_ends, index)
    first <= end <= edges.size
      and first % 2 == 0
      and end % 2 == 0
      and are_pairs(edges[first..end], lanes[index].busy, from, to)
  }
}

spec fn lane_start(lane_ends: [Size], index: Int) -> Int {
  require 0 <= index <= lane_ends.size

  if index == 0 { 0 } else { lane_ends[index - 1] }
}

// A lane's pairs are the runs that its component has in the night.
proof fn pairs_are_runs(edges: [u16], lane: Lane, night: Timeline, now: Int, from: Int, to: Int) {
  require from > 0
    and to <= page_ticks
    and are_pairs(edges, lane.busy, from, to)
    and night.shows(lane, now)

  spec ends = ends_of(edges)
  claim edges.size % 2 == 0 and is_rising(ends)
  claim every end in ends {
    from <= end < to and night.is_run_end(lane.component, now + end)
  }

  claim every end in now + from..now + to {
    if night.is_run_end(lane.component, end) { ends.has(end - now) }
  }

  claim every run in 1..ends.size {
    now + edges[2 * run] == night.busy_since(lane.component, now + ends[run])
  }
}

// Whether the ticks before `until` have their first places, and the others still have their counts.
spec fn are_summed(places: [u32], ends: [Int], words: u64, until: Int) -> Bool {
  every tick, place in places {
    if has_bit(words, tick / word_ticks) {
      place
        == if tick < until { ending_before(ends, tick) } else { ending_at(ends, ends.size, tick) }
    }
  }
}

// Whether `placed` is `earlier` and then the component's runs that have these ends.
spec fn adds_runs(
  earlier: [Run],
  placed: [Run],
  ends: [Int],
  component: Size,
  night: Timeline,
  now: Int,
) -> Bool {
  placed.size == earlier.size + ends.size
    and (every at, run in earlier { placed[at] == run })
    and every at in earlier.size..placed.size {
      run = placed[at]
      run.component == component
        and run.end == now + ends[at - earlier.size]
        and run.start == night.busy_since(component, run.end)
    }
}

proof fn lane_is_placed(
  earlier: [Run],
  placed: [Run],
  ends: [Int],
  component: Size,
  night: Timeline,
  now: Int,
  from: Int,
  to: Int,
) {
  require adds_runs(earlier, placed, ends, component, night, now) and is_rising(ends)
  require are_by_lane(earlier, night, now + from, now + to)
    and every run in earlier { run.component < component }
  require every end in ends { from <= end < to and night.is_run_end(component, now + end) }
  require every end in now + from..now + to {
    if night.is_run_end(component, end) { ends.has(end - now) }
  }

  claim are_by_lane(placed, night, now + from, now + to)
    and every run in placed { run.component <= component }
  claim every other: Size {
    if other == component or runs.has_all_of(earlier, night, other, now + from, now + to) {
      runs.has_all_of(placed, night, other, now + from, now + to)
    }
  }
}

proof fn no_runs(
  edges: [u16],
  lane_ends: [Size],
  next: Page,
  night: Timeline,
  past: Timeline,
  from: Int,
  to: Int,
) {
  require edges.size == 0
    and lane_ends.size == next.lanes.size
    and are_listed(edges, lane_ends, next.lanes, from, to)
  require night.adds_page(past, next) and from > 0 and to <= next.length
  claim runs.are_runs([], night, past.length() + from, past.length() + to)

  prove every index, lane in next.lanes {
    every end in past.length() + from..past.length() + to {
      not night.is_run_end(lane.component, end)
    }
  } by {
    timeline.lane_is_shown(night, past, next, lane)
    pairs_are_runs(
      edges[lane_start(lane_ends, index)..lane_ends[index]],
      lane,
      night,
      past.length(),
      from,
      to,
    )
  }
}
