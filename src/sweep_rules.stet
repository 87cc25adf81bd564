// What it is for a sweep's spells and totals to be right, in the terms of rules.stet.
part of sweep

spec fn end_of(spell: Spell) -> Int { spell.start + spell.busy + spell.settling }

// Whether a spell's times are the night's, as far as it goes.
spec fn Spell.is_timed(self, night: Timeline, settle: Int) -> Bool {
  opaque

  end = end_of(self)
  @woke <= @start
    and night.is_awake_since(settle, @woke, end)
    and @busy == night.busy_time(@start, end)
    and every component, share in @shares {
      share.regained == night.regained(settle, component, @start, end)
    }
}

// Whether these shares name just those who started and prolonged a spell, in `start..until` of it.
spec fn are_blamed(shares: [Share], night: Timeline, woke: Int, start: Int, until: Int) -> Bool {
  every component, share in shares {
    share.started == night.starts(component, woke, start, until)
      and share.prolonged == night.prolongs(component, woke, start, until)
  }
}

// Whether this is one of the night's spells, from its start, or `from` if that's later, to its end.
pub spec fn Spell.is_in(self, night: Timeline, settle: Int, from: Int) -> Bool {
  opaque

  end = end_of(self)
  @start == max(@woke, from)
    and @start < end <= night.length()
    and (end == night.length() or not night.is_awake(settle, end, none))
    and @is_timed(night, settle)
    and are_blamed(@shares, night, @woke, @start, end)
}

pub spec fn Times.total(self) -> Int { @asleep + @settling + @busy }

// Whether these are the night's times in `from..until`.
pub spec fn Times.are_right(self, night: Timeline, settle: Int, from: Int, until: Int) -> Bool {
  @asleep == night.asleep_time(settle, from, until)
    and @settling == night.settling_time(settle, from, until)
    and @busy == night.busy_time(from, until)
}

// Whether these are all of the night's spells in `from..until`, each once and in order.
pub spec fn are_spells(
  spells: [Spell],
  count: Int,
  night: Timeline,
  settle: Int,
  from: Int,
  until: Int,
) -> Bool {
  opaque

  (every spell in spells {
    spell.is_in(night, settle, from) and spell.shares.size == count and end_of(spell) <= until
  })
    and (every at in 1..spells.size { end_of(spells[at - 1]) <= spells[at].start })
    and every tick in from..until {
      if night.is_awake(settle, tick, none) {
        any spell in spells { spell.start <= tick < end_of(spell) }
      }
    }
}

spec fn times_started(spells: [Spell], component: Size) -> Int {
  spells.count(spell => spell.shares.get(component) is some(share) and share.started)
}

spec fn times_prolonged(spells: [Spell], component: Size) -> Int {
  spells.count(spell => spell.shares.get(component) is some(share) and share.prolonged)
}

// Whether the spells in `from..until` have been reported, and added to the right components'
// totals.
pub spec fn Summary.has_spells(self, night: Timeline, settle: Int, from: Int, until: Int) -> Bool {
  are_spells(@reported, @tallies.size, night, settle, from, until)
    and @spells == @reported.size
    and every component, tally in @tallies {
      tally.regained == night.regained(settle, component, from, until)
        and tally.started == times_started(@reported, component)
        and tally.prolonged == times_prolonged(@reported, component)
    }
}

// Whether each component's busy time and number of runs are the night's, since `from`.
pub spec fn Summary.has_runs(self, night: Timeline, from: Int) -> Bool {
  every component, tally in @tallies { tally.has_runs(night, component, from) }
}

spec fn Tally.has_runs(self, night: Timeline, component: Size, from: Int) -> Bool {
  @busy == night.time_of(component, from, night.length())
    and @runs
      == night.runs_of(component, from, night.length()) + Int(night.is_under_way(component, from))
}

spec fn Sweep.spell_start(self) -> Int { @timer.now - @spell.busy - @spell.settling }

spec fn Sweep.has_blamed(self, night: Timeline, until: Int) -> Bool {
  are_blamed(@spell.shares, night, @spell.woke, @spell_start(), until)
}

// Whether all that the sweep has worked out is true of the night, as far as the timer has got.
spec fn Sweep.follows(self, night: Timeline) -> Bool {
  (settle, now) = (@timer.settle, @timer.now)
  start = @spell_start()
  now <= night.length()
    and were_true(@timer.past, night, now)
    and @summary.times.are_right(night, settle, @from, now)
    and @summary.has_spells(night, settle, @from, start)
    and (every spell in @summary.reported { end_of(spell) < now })
    and night.is_awake_since(settle, @spell.woke, now)
    and start == min(max(@spell.woke, @from), now)
    and if start < now {
      @spell.start == start and @spell.is_timed(night, settle)
    } else {
      every share in @spell.shares { share == Share {} }
    }
}
