// Checks rules.stet's definitions against what NOTES.md promises, in other words than theirs.
import ./members { Members }
import ./runs { Run }
import ./timeline { Timeline }

// Rule 1: every tick is just one of asleep, settling and busy.
pub proof fn times_add_up(night: Timeline, settle: Size, from: Size, until: Int) {
  require until >= from
  decreases until
  claim night.asleep_time(settle, from, until)
      + night.settling_time(settle, from, until)
      + night.busy_time(from, until)
    == until - from

  if until > from { times_add_up(night, settle, from, until - 1) }
}

// Rule 2: the phone sleeps once every component has been quiet for the whole settling period.
pub proof fn sleep_needs_quiet(night: Timeline, settle: Size, tick: Int) {
  claim (not night.is_awake(settle, tick, none))
    == (tick >= settle and every earlier in tick - settle..tick + 1, component: Size {
      not night.is_busy(component, earlier)
    })
}

// Rule 3: no component is credited with any of the time that another's busy tick keeps awake.
pub proof fn no_credit_for_others(
  night: Timeline,
  settle: Size,
  component: Size,
  other: Size,
  tick: Int,
) {
  require other != component and night.is_busy(other, tick)
  claim night.regained(settle, component, tick, tick + settle + 1) == 0
}

// Rule 4: `regained` is how much more the same night would sleep with that component quiet.
pub proof fn silence_regains_it(
  night: Timeline,
  quieter: Timeline,
  settle: Size,
  component: Size,
  from: Size,
  until: Int,
) {
  require until >= from
  require every tick in 0..until, each: Size {
    quieter.is_busy(each, tick) == (each != component and night.is_busy(each, tick))
  }

  decreases until
  claim quieter.asleep_time(settle, from, until)
    == night.asleep_time(settle, from, until) + night.regained(settle, component, from, until)

  if until > from {
    last = until - 1
    silence_regains_it(night, quieter, settle, component, from, last)

    prove quieter.is_awake(settle, last, none) == night.is_awake(settle, last, component)
  }
}

// Rule 5: a run is at some time the oldest just if it outlasts every run that began before it,
// which is how the README says that a run prolongs a spell.
pub proof fn oldest_outlasts(night: Timeline, component: Size, start: Int, end: Int) {
  require night.is_run(component, start, end)
  claim (any tick in start..end { night.is_oldest(component, tick) })
    == outlasts_earlier(night, start, end)

  prove every tick in start..end { night.busy_since(component, tick + 1) == start }
  prove if outlasts_earlier(night, start, end) { night.is_oldest(component, end - 1) } by {
    prove every other: Size { night.busy_since(other, end) >= start } by {
      last = run_end(night, other, end)
      prove night.busy_since(other, last) == night.busy_since(other, end)
      prove if night.busy_since(other, end) < start {
        night.is_run(other, night.busy_since(other, last), last)
      }
    }
  }

  prove every tick in start..end {
    if night.is_oldest(component, tick) { outlasts_earlier(night, start, end) }
  } by {
    prove every other_end in end..night.length() + 1, other: Size {
      night.busy_since(other, other_end) >= start
    } by {
      prove night.busy_since(other, tick + 1) >= start
    }
  }
}

// Rule 5, for a part: it blames nobody that the whole spell doesn't, and nobody who's quiet in it.
pub proof fn a_part_adds_no_blame(
  night: Timeline,
  component: Size,
  woke: Size,
  from: Int,
  to: Int,
  end: Int,
) {
  require woke <= from < to <= end

  spec started = night.starts(component, woke, from, to)
  spec prolonged = night.prolongs(component, woke, from, to)
  claim if started { night.starts(component, woke, woke, end) }
  claim if prolonged { night.prolongs(component, woke, woke, end) }
  claim if started or prolonged {
    any tick in from..to { night.is_busy(component, tick) }
  }
}

// Rule 5: a whole spell is started by just those who are busy at its first tick.
pub proof fn starters_are_busy_first(night: Timeline, component: Size, woke: Size, end: Int) {
  require woke < end and not night.has_busy(woke - 1, none)
  claim night.starts(component, woke, woke, end) == (woke > 0 and night.is_busy(component, woke))
}

// Whether no run that began before `start` lasts until `end`.
spec fn outlasts_earlier(night: Timeline, start: Int, end: Int) -> Bool {
  every other_end in end..night.length() + 1, other: Size {
    other_start = night.busy_since(other, other_end)
    if night.is_run(other, other_start, other_end) { other_start >= start }
  }
}

// The first tick from `from` on at which the component is quiet.
spec fn run_end(night: Timeline, component: Size, from: Int) -> Int {
  decreases max(night.length() - from, 0)
  claim from <= result <= max(from, night.length()) and not night.is_busy(component, result)
  claim every tick in from..result { night.is_busy(component, tick) }

  if night.is_busy(component, from) { run_end(night, component, from + 1) } else { from }
}

// Rule 7: the awake time, which the groups add up to, is the report's settling and busy times.
pub proof fn awake_is_settling_or_busy(night: Timeline, settle: Size, from: Size, until: Int) {
  require until >= from
  decreases until
  claim night.awake_time(settle, from, until)
    == night.settling_time(settle, from, until) + night.busy_time(from, until)

  if until > from { awake_is_settling_or_busy(night, settle, from, until - 1) }
}

// Rule 4, for a group: `regained_by` is how much more the night would sleep with all of it quiet.
pub proof fn silencing_a_group_regains_it(
  night: Timeline,
  quieter: Timeline,
  settle: Size,
  group: Members,
  from: Size,
  until: Int,
) {
  require until >= from
  require every tick in 0..until, each: Size {
    quieter.is_busy(each, tick) == (not group.has(each) and night.is_busy(each, tick))
  }

  decreases until
  claim quieter.asleep_time(settle, from, until)
    == night.asleep_time(settle, from, until) + night.regained_by(settle, group, from, until)

  if until > from {
    last = until - 1
    silencing_a_group_regains_it(night, quieter, settle, group, from, last)

    prove quieter.is_awake(settle, last, none) == night.is_awake_without(settle, last, group)
  }
}

// Rule 3, for a group: it's credited with none of the time that an outsider's busy tick keeps
// awake.
pub proof fn no_credit_for_outsiders(
  night: Timeline,
  settle: Size,
  group: Members,
  outsider: Size,
  from: Size,
  tick: Int,
) {
  require not group.has(outsider) and night.is_busy(outsider, tick)
  claim night.regained_by(settle, group, from, tick + settle + 1)
    == night.regained_by(settle, group, from, tick)
}

// The runs that each page passes on, one page after another, are all of the night's.
pub proof fn pages_list_every_run(
  so_far: [Run],
  next: [Run],
  past: Timeline,
  night: Timeline,
  to: Int,
) {
  require night.extends(past) and past.length() <= to
  require runs.are_runs(so_far, past, 0, past.length())
    and runs.are_runs(next, night, past.length(), to)
  claim runs.are_runs(so_far + next, night, 0, to)
}
