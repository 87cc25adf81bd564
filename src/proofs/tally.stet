// Why counting a lane's bits gives its component's busy time and runs.
part of sweep

proof fn lane_counts(night: Timeline, lane: Lane, start: Int, ticks: Int) {
  require night.shows(lane, start) and 0 <= ticks <= page_ticks
  decreases ticks
  claim night.time_of(lane.component, start, start + ticks) == runs.marks_before(lane.busy, ticks)
  claim night.runs_of(lane.component, start, start + ticks)
    == runs.starts_before(lane.busy, night.is_busy(lane.component, start - 1), ticks)

  if ticks > 0 {
    lane_counts(night, lane, start, ticks - 1)
    range_list_join(start, start + ticks - 1, start + ticks)
  }
}

// A component's counts for the night are those before the page, and those in the page.
proof fn page_counts(night: Timeline, past: Timeline, component: Size) {
  require night.extends(past) and night.length() <= past.length() + page_ticks

  spec now = past.length()
  claim night.time_of(component, 0, night.length())
    == past.time_of(component, 0, now) + night.time_of(component, now, now + page_ticks)
  claim night.runs_of(component, 0, night.length())
    == past.runs_of(component, 0, now) + night.runs_of(component, now, now + page_ticks)

  range_list_join(0, now, night.length())
  range_list_join(now, night.length(), now + page_ticks)
}

proof fn no_lane_counts(night: Timeline, past: Timeline, next: Page, component: Size) {
  require night.adds_page(past, next)
  claim if every lane in next.lanes { lane.component != component } {
    night.time_of(component, 0, night.length()) == past.time_of(component, 0, past.length())
      and night.runs_of(component, 0, night.length()) == past.runs_of(component, 0, past.length())
  }

  page_counts(night, past, component)
  if every lane in next.lanes { lane.component != component } {
    prove every tick in past.length()..past.length() + page_ticks {
      not night.is_busy(component, tick)
    }
  }
}

spec fn same_spells(tallies: [Tally], others: [Tally]) -> Bool {
  tallies.size == others.size and every component, tally in tallies {
    other = others[component]
    tally.started == other.started
      and tally.prolonged == other.prolonged
      and tally.regained == other.regained
  }
}

spec fn same_runs(tallies: [Tally], others: [Tally]) -> Bool {
  tallies.size == others.size and every component, tally in tallies {
    tally.busy == others[component].busy and tally.runs == others[component].runs
  }
}
