// The README's words, defined tick by tick. The program is proved against these, so they use none
// of its code, apart from what it is for a set to have a member.
part of timeline

// Whether some component was busy, had `silenced` stayed quiet.
pub spec fn Timeline.has_busy(self, tick: Int, silenced: Size?) -> Bool {
  any component: Size { @is_busy(component, tick) and silenced != component }
}

// The phone sleeps at a quiet tick that has a whole settling period of quiet ticks before it.
pub spec fn Timeline.is_awake(self, settle: Int, tick: Int, silenced: Size?) -> Bool {
  opaque

  tick < settle or any earlier in tick - settle..tick + 1 { @has_busy(earlier, silenced) }
}

// These count ticks in `from..to`.
pub spec fn Timeline.busy_time(self, from: Int, to: Int) -> Int {
  range_list(from, to).count(tick => @has_busy(tick, none))
}

pub spec fn Timeline.settling_time(self, settle: Int, from: Int, to: Int) -> Int {
  range_list(from, to).count(tick => @is_awake(settle, tick, none) and not @has_busy(tick, none))
}

pub spec fn Timeline.asleep_time(self, settle: Int, from: Int, to: Int) -> Int {
  range_list(from, to).count(tick => not @is_awake(settle, tick, none))
}

pub spec fn Timeline.regained(self, settle: Int, component: Size, from: Int, to: Int) -> Int {
  range_list(from, to).count(tick => {
    @is_awake(settle, tick, none) and not @is_awake(settle, tick, component)
  })
}

// Whether the component is busy, in a run that no other that's going on began before.
pub spec fn Timeline.is_oldest(self, component: Size, tick: Int) -> Bool {
  @is_busy(component, tick) and every other: Size {
    @busy_since(other, tick + 1) >= @busy_since(component, tick + 1)
  }
}

// Whether the phone woke at `woke`, or the trace began then, and it stayed awake up to `until`.
pub spec fn Timeline.is_awake_since(self, settle: Int, woke: Int, until: Int) -> Bool {
  0 <= woke <= until
    and (woke == 0 or not @is_awake(settle, woke - 1, none))
    and every tick in woke..until { @is_awake(settle, tick, none) }
}

// These two are about a spell that began at `woke`, and the runs that reach into `from..until` of
// it. The trace doesn't show who started a spell at 0.
pub spec fn Timeline.starts(self, component: Size, woke: Int, from: Int, until: Int) -> Bool {
  0 < woke <= from < until and @busy_since(component, from + 1) == woke
}

pub spec fn Timeline.prolongs(self, component: Size, woke: Int, from: Int, until: Int) -> Bool {
  opaque

  any tick in from..until {
    @is_oldest(component, tick) and (woke == 0 or @busy_since(component, tick + 1) != woke)
  }
}

// These count one component's busy ticks in `from..to`, and its runs that begin there.
pub spec fn Timeline.time_of(self, component: Size, from: Int, to: Int) -> Int {
  range_list(from, to).count(tick => @is_busy(component, tick))
}

pub spec fn Timeline.runs_of(self, component: Size, from: Int, to: Int) -> Int {
  range_list(from, to)
    .count(tick => @is_busy(component, tick) and not @is_busy(component, tick - 1))
}

// Whether the component is busy at a tick, in a run that began before it.
pub spec fn Timeline.is_under_way(self, component: Size, tick: Int) -> Bool {
  @is_busy(component, tick - 1) and @is_busy(component, tick)
}

// A component holds a tick if it's busy at it, or in the settling period before it.
pub spec fn Timeline.holds(self, settle: Int, component: Size, tick: Int) -> Bool {
  opaque

  any earlier in tick - settle..tick + 1 { @is_busy(component, earlier) }
}

// How many ticks of `from..to` are in the trace's opening.
pub spec fn opening_time(settle: Int, from: Int, to: Int) -> Int { max(min(settle, to) - from, 0) }

// Each awake tick after the opening belongs to the group of just the components that hold it.
pub spec fn Timeline.belongs_to(self, settle: Int, tick: Int, group: Members) -> Bool {
  opaque

  tick >= settle
    and @is_awake(settle, tick, none)
    and every component: Size { group.has(component) == @holds(settle, component, tick) }
}

// Whether the phone would be awake, had all of these components stayed quiet.
pub spec fn Timeline.is_awake_without(self, settle: Int, tick: Int, silenced: Members) -> Bool {
  opaque

  tick < settle or any earlier in tick - settle..tick + 1, component: Size {
    @is_busy(component, earlier) and not silenced.has(component)
  }
}

// These count ticks in `from..to`.
pub spec fn Timeline.awake_time(self, settle: Int, from: Int, to: Int) -> Int {
  range_list(from, to).count(tick => @is_awake(settle, tick, none))
}

pub spec fn Timeline.held_by(self, settle: Int, group: Members, from: Int, to: Int) -> Int {
  range_list(from, to).count(tick => @belongs_to(settle, tick, group))
}

pub spec fn Timeline.regained_by(self, settle: Int, group: Members, from: Int, to: Int) -> Int {
  range_list(from, to).count(tick => {
    @is_awake(settle, tick, none) and not @is_awake_without(settle, tick, group)
  })
}
