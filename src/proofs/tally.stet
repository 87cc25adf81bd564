// Why counting a lane's bits gives its component's busy time and runs.
part of sweep

proof fn lane_counts(night: Timeline, lane: Lane, start: Int, ticks: Int, is_first: Bool) {
  require night.shows(lane, start) and 0 <= ticks <= page_ticks
  decreases ticks
  claim night.time_of(lane.component, start, start + ticks) == runs.marks_before(lane.busy, ticks)
  claim night.runs_of(lane.component, start, start + ticks)
      + Int(is_first and ticks > 0 and night.is_under_way(lane.component, start))
    == runs.starts_before(
      lane.busy,
      not is_first and night.is_busy(lane.component, start - 1),
      ticks,
    )

  if ticks > 0 { lane_counts(night, lane, start, ticks - 1, is_first) }
}

// A component's counts for the night are those before the page, and those in the page.
proof fn page_counts(night: Timeline, past: Timeline, component: Size, from: Size) {
  require night.extends(past)
    and from <= past.length()
    and night.length() <= past.length() + page_ticks

  spec now = past.length()
  claim night.time_of(component, from, night.length())
    == past.time_of(component, from, now) + night.time_of(component, now, now + page_ticks)
  claim night.runs_of(component, from, night.length())
    == past.runs_of(component, from, now) + night.runs_of(component, now, now + page_ticks)

  range_list_join(from, now, night.length())
  range_list_join(now, night.length(), now + page_ticks)
}

proof fn no_lane_counts(night: Timeline, past: Timeline, next: Page, component: Size, from: Size) {
  require night.adds_page(past, next) and from <= past.length()
  claim if every lane in next.lanes { lane.component != component } {
    night.time_of(component, from, night.length()) == past.time_of(component, from, past.length())
      and night.runs_of(component, from, night.length())
        == past.runs_of(component, from, past.length())
  }

  page_counts(night, past, component, from)
  if every lane in next.lanes { lane.component != component } {
    prove every tick in past.length()..past.length() + page_ticks {
      not night.is_busy(component, tick)
    }
  }
}

spec fn same_spells(tallies: [Tally], others: [Tally]) -> Bool {
  tallies.size == others.size and every component, tally in tallies {
    other = others[component]
    tally.started == other.started
      and tally.prolonged == other.prolonged
      and tally.regained == other.regained
  }
}

spec fn same_runs(tallies: [Tally], others: [Tally]) -> Bool {
  tallies.size == others.size and every component, tally in tallies {
    tally.busy == others[component].busy and tally.runs == others[component].runs
  }
}
