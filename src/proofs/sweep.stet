// Why a sweep's totals stay right, from one stretch and one page to the next.
part of sweep

// Whether `busy` tells the timer the truth about these ticks.
spec fn tells_truth(busy: Busy, night: Timeline, start: Int, end: Int) -> Bool {
  every tick in start..end, silenced: Size? {
    busy.has_other_than(silenced) == night.has_busy(tick, silenced)
  }
}

proof fn stretch_tells_truth(
  busy: Busy,
  night: Timeline,
  past: Timeline,
  page: Page,
  passed: Int,
  end: Int,
) {
  require night.adds_page(past, page) and 0 <= passed and end <= page.length
  require every tick in passed..end { stretches.describes(busy, page, tick) }
  claim tells_truth(busy, night, past.length() + passed, past.length() + end)

  prove every tick in past.length() + passed..past.length() + end, silenced: Size? {
    busy.has_other_than(silenced) == night.has_busy(tick, silenced)
  }
}

// Whether the stretches that a timer has been given are the night's, up to `now`.
spec fn were_true(given: [timer.PastStretch], night: Timeline, now: Int) -> Bool {
  opaque

  (every stretch in given {
    0 <= stretch.start < stretch.end <= now
      and tells_truth(stretch.busy, night, stretch.start, stretch.end)
  })
    and every tick in 0..now {
      any stretch in given { stretch.start <= tick < stretch.end }
    }
}

proof fn timer_knows_night(
  given: [timer.PastStretch],
  night: Timeline,
  settle: Size,
  now: Int,
  tick: Int,
  silenced: Size?,
) {
  require were_true(given, night, now) and tick < now
  claim timer.is_awake(given, settle, tick, silenced) == night.is_awake(settle, tick, silenced)
}

// Whether the timer's outcome for the ticks `start..end` is the night's.
spec fn is_outcome(outcome: Outcome, night: Timeline, settle: Int, start: Int, end: Int) -> Bool {
  outcome.awake <= end - start
    and (every tick in start..end {
      night.is_awake(settle, tick, none) == (tick < start + outcome.awake)
    })
    and (if outcome.credit is some(credit) { start <= credit.start and credit.end <= end })
    and every tick in start..end, component: Size {
      outcome.credits(component, tick)
        == (night.is_awake(settle, tick, none) and not night.is_awake(settle, tick, component))
    }
}

spec fn credit_of(outcome: Outcome, component: Size) -> Int {
  if outcome.credit is some(credit) and credit.component == component {
    credit.end - credit.start
  } else {
    0
  }
}

proof fn outcome_times(
  outcome: Outcome,
  busy: Busy,
  night: Timeline,
  settle: Size,
  start: Int,
  end: Int,
) {
  require start < end
    and is_outcome(outcome, night, settle, start, end)
    and tells_truth(busy, night, start, end)

  spec asleep = start + outcome.awake
  claim busy is :nobody or asleep == end
  claim night.asleep_time(settle, start, end) == end - asleep
  claim night.settling_time(settle, start, end) == if busy is :nobody { outcome.awake } else { 0 }
  claim night.busy_time(start, end) == if busy is :nobody { 0 } else { outcome.awake }
  claim night.busy_time(start, asleep) == night.busy_time(start, end)
}

proof fn outcome_credit(
  outcome: Outcome,
  night: Timeline,
  settle: Size,
  start: Int,
  end: Int,
  component: Size,
) {
  require start < end and is_outcome(outcome, night, settle, start, end)
  claim night.regained(settle, component, start, start + outcome.awake)
    == credit_of(outcome, component)

  if outcome.credit is some(credit) and credit.component == component {
    counting.count_span(start, start + outcome.awake, credit.start, credit.end, tick => {
      night.is_awake(settle, tick, none) and not night.is_awake(settle, tick, component)
    })
  }
}

proof fn times_add(night: Timeline, settle: Int, from: Int, middle: Int, to: Int) {
  require from <= middle <= to
  claim night.busy_time(from, to) == night.busy_time(from, middle) + night.busy_time(middle, to)
  claim night.settling_time(settle, from, to)
    == night.settling_time(settle, from, middle) + night.settling_time(settle, middle, to)
  claim night.asleep_time(settle, from, to)
    == night.asleep_time(settle, from, middle) + night.asleep_time(settle, middle, to)
  claim every component: Size {
    night.regained(settle, component, from, to)
      == night.regained(settle, component, from, middle)
        + night.regained(settle, component, middle, to)
  }
}

// What comes later doesn't change who was busy, or whether the phone was awake.
proof fn same_ticks(night: Timeline, past: Timeline, settle: Int) {
  require night.extends(past)
  claim every tick in 0..past.length(), silenced: Size? {
    night.has_busy(tick, silenced) == past.has_busy(tick, silenced)
  }

  claim every tick in 0..past.length(), silenced: Size? {
    night.is_awake(settle, tick, silenced) == past.is_awake(settle, tick, silenced)
  }
}

proof fn same_times(night: Timeline, past: Timeline, settle: Int, from: Int, to: Int) {
  require night.extends(past) and 0 <= from <= to <= past.length()
  claim night.busy_time(from, to) == past.busy_time(from, to)
  claim night.settling_time(settle, from, to) == past.settling_time(settle, from, to)
  claim night.asleep_time(settle, from, to) == past.asleep_time(settle, from, to)
  claim every component: Size {
    night.regained(settle, component, from, to) == past.regained(settle, component, from, to)
  }

  same_ticks(night, past, settle)
}

proof fn spell_goes_on(
  before: Spell,
  after: Spell,
  outcome: Outcome,
  night: Timeline,
  settle: Size,
  start: Int,
  end: Int,
) {
  require start < end and is_outcome(outcome, night, settle, start, end)
  require before.is_timed(night, settle) and end_of(before) == start
  require after.woke == before.woke
    and after.start == before.start
    and end_of(after) == start + outcome.awake
  require after.busy == before.busy + night.busy_time(start, end_of(after))
  require after.shares.size == before.shares.size
  require every component, share in after.shares {
    share.regained == before.shares[component].regained + credit_of(outcome, component)
  }

  claim after.is_timed(night, settle)

  prove every component, share in after.shares {
    share.regained == night.regained(settle, component, after.start, end_of(after))
  } by {
    outcome_credit(outcome, night, settle, start, end, component)
  }
}

proof fn one_more_spell(spells: [Spell], spell: Spell, night: Timeline, settle: Int, from: Int) {
  require are_spells(spells, spell.shares.size, night, settle, from, spell.start)
    and spell.is_in(night, settle, from)
  claim are_spells(spells + [spell], spell.shares.size, night, settle, from, end_of(spell))
}

proof fn sleep_adds_nothing(
  summary: Summary,
  night: Timeline,
  settle: Int,
  from: Int,
  start: Int,
  end: Int,
) {
  require 0 <= from <= start <= end and summary.has_spells(night, settle, from, start)
  require every tick in start..end { not night.is_awake(settle, tick, none) }
  claim summary.has_spells(night, settle, from, end)
}

proof fn still_timed(spell: Spell, night: Timeline, past: Timeline, settle: Int) {
  require night.extends(past) and spell.is_timed(past, settle) and end_of(spell) <= past.length()
  claim spell.is_timed(night, settle)

  same_ticks(night, past, settle)
}

proof fn still_in(spell: Spell, night: Timeline, past: Timeline, settle: Int, from: Int) {
  require night.extends(past) and spell.is_in(past, settle, from) and end_of(spell) < past.length()
  claim spell.is_in(night, settle, from)

  same_ticks(night, past, settle)
  still_blamed(spell.shares, night, past, spell.woke, spell.start, end_of(spell))
}

proof fn still_spells(
  spells: [Spell],
  count: Int,
  night: Timeline,
  past: Timeline,
  settle: Int,
  from: Size,
  until: Int,
) {
  require night.extends(past)
    and until <= past.length()
    and are_spells(spells, count, past, settle, from, until)
  require every spell in spells { end_of(spell) < past.length() }
  claim are_spells(spells, count, night, settle, from, until)

  prove every spell in spells { spell.is_in(night, settle, from) } by {
    still_in(spell, night, past, settle, from)
  }
}

proof fn still_true(given: [timer.PastStretch], night: Timeline, past: Timeline) {
  require night.extends(past) and were_true(given, past, past.length())
  claim were_true(given, night, past.length())
}

// A longer night leaves true what was worked out from the start of it.
proof fn still_follows(sweep: Sweep, night: Timeline) {
  require sweep.timer.now == sweep.carry.now and night.extends(sweep.carry.past)
  claim sweep.follows(night) and sweep.has_blamed(night, sweep.timer.now)

  (past, settle, now) = (sweep.carry.past, sweep.timer.settle, sweep.timer.now)
  start = sweep.spell_start()
  still_blamed(sweep.spell.shares, night, past, sweep.spell.woke, start, now)
  same_ticks(night, past, settle)
  same_times(night, past, settle, min(sweep.from, now), now)
  still_true(sweep.timer.past, night, past)
  still_spells(
    sweep.summary.reported, sweep.summary.tallies.size, night, past, settle, sweep.from, start,
  )
  if start < now { still_timed(sweep.spell, night, past, settle) }
}
