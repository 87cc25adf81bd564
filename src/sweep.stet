// Follows a trace a page at a time, finds its waking spells, and says who's responsible for each.
part sweep_rules, proofs/blame, proofs/sweep, proofs/tally

import cpu/simd512
import ./page { Lane, Masks, Page, Tick, is_marked, page_ticks }
import ./proofs/counting
import ./runs { Carry }
import ./stretches { Outline }
import ./timeline { Timeline }
import ./timer { Busy, Outcome, Timer }

// One component's share in a spell. `regained` is the sleep that silencing it alone would win back.
pub data Share { started: Bool = false, prolonged: Bool = false, regained: Size = 0 }

// An unbroken time without deep sleep. It has a share for each component. It's counted from
// `start`, which is later than `woke` just if it was under way when the counting began.
pub data Spell {
  woke: Size = 0,
  start: Size = 0,
  busy: Size = 0,
  settling: Size = 0,
  shares: List<Share>,
}

pub fn Spell.length(self) -> Size { @busy + @settling }

pub fn Spell.end(self) -> Size { @start + @length() }

// One component's totals. `started` and `prolonged` count spells.
pub data Tally {
  runs: Size = 0,
  busy: Size = 0,
  started: Size = 0,
  prolonged: Size = 0,
  regained: Size = 0,
}

pub data Times { asleep: Size = 0, settling: Size = 0, busy: Size = 0 }

// `reported` has the spells that were passed to the callback.
pub data Summary {
  times: Times = Times {},
  spells: Size = 0,
  tallies: List<Tally>,
  reported: ProofOnly<List<Spell>> = proof_only([]),
}

// The counting begins at `from`. Earlier ticks still decide when the phone can sleep, and who's to
// blame.
pub type Sweep {
  pub readonly timer: Timer,
  pub readonly from: Size,
  carry: Carry,
  spell: Spell,  // the one under way, which has no length while the phone sleeps
  summary: Summary,
  starts: List<Size> = [],  // scratch space for `blame`
}
  claim @summary.times.total() == max(@timer.now - @from, 0)
  claim @carry.now <= @timer.now and @spell.shares.size == @summary.tallies.size
  claim @summary.has_runs(@carry.past, @from)
  claim if @is_between_pages() {
    @follows(@carry.past) and @has_blamed(@carry.past, @timer.now)
  }

// That's false while a page is under way, and for good if the callback fails then.
fn Sweep.is_between_pages(self) -> Bool { @timer.now == @carry.now }

pub fn Sweep.new(settle: Size, component_count: Size, from: Size) -> Sweep {
  claim result.timer.now == 0 and result.timer.settle == settle and result.from == from

  Sweep {
    timer: Timer.new(settle),
    from,
    carry: Carry.new(component_count),
    spell: Spell { shares: List.filled(component_count, Share {}) },
    summary: Summary { tallies: List.filled(component_count, Tally {}) },
  }
}

// Returns how many ticks have been counted.
pub fn Sweep.counted(self) -> Size { max(@timer.now - @from, 0) }

// Moves past the next page, and calls `ended` with each spell that ends in it.
pub fn Sweep.advance<E>(edit self, page: Page, ended: fn(Spell) fails E) {
  require @is_between_pages()
  require not (@timer.now < @from < @timer.now + page.length)
  claim if succeeds { @timer.now == old @timer.now + page.length }
  claim if succeeds { @carry.past == (old @carry.past).with_page(page) }
  claim @timer.settle == old @timer.settle and @from == old @from

  night: ProofOnly<Timeline> = proof_only(@carry.past.with_page(page))
  proof still_follows(self, night)
  if @timer.now < @from {
    @skip(page, night)
  } else {
    if page.lanes.is_empty() {
      @pass(:nobody, page.length, night, ended)
    } else {
      @pass_stretches(page, night, ended)
    }

    @summary.add_lanes(page, @carry, @from, night)
  }

  @carry.advance(page)
}

// Moves the timer past a page that isn't counted, and notes when the phone last woke.
fn Sweep.skip(edit self, page: Page, night: ProofOnly<Timeline>) {
  proved require @is_between_pages() and night.adds_page(@carry.past, page) and @follows(night)
  proved require @timer.now + page.length <= @from
  claim @timer.now == old @timer.now + page.length
  claim @follows(night) and @has_blamed(night, @timer.now)
  claim @timer.settle == old @timer.settle and @from == old @from and identical(@carry, old @carry)

  outline = Outline.of(page)
  var passed: Size = 0
  while passed < page.length {
    invariant passed <= page.length and @timer.now == @carry.now + passed and @follows(night)
    invariant @timer.settle == old @timer.settle
      and @from == old @from
      and identical(@carry, old @carry)

    stretch = outline.stretch_at(page, passed)
    length = stretch.end - passed
    proof stretch_tells_truth(stretch.busy, night, @carry.past, page, passed, stretch.end)
    outcome = advance_timer(edit @timer, stretch.busy, length, night)
    if outcome.awake < length { @spell.woke = @timer.now }
    passed = stretch.end
  }
}

// Gives the timer the night's next stretch.
inline fn advance_timer(
  edit clock: Timer,
  busy: Busy,
  length: Size,
  night: ProofOnly<Timeline>,
) -> Outcome {
  spec settle = old clock.settle
  spec start = old clock.now
  spec end = start + length
  proved require length > 0
    and were_true(clock.past, night, start)
    and tells_truth(busy, night, start, end)
  claim clock.settle == settle and clock.now == end and were_true(clock.past, night, end)
  claim is_outcome(result, night, settle, start, end)

  outcome = clock.advance(busy, length)

  prove every tick in start..end, silenced: Size? {
    timer.is_awake(clock.past, settle, tick, silenced) == night.is_awake(settle, tick, silenced)
  } by {
    timer_knows_night(clock.past, night, settle, end, tick, silenced)
  }

  outcome
}

// Adds each component's busy time and runs in the next page to its totals.
fn Summary.add_lanes(edit self, page: Page, carry: Carry, from: Size, night: ProofOnly<Timeline>) {
  proved require night.adds_page(carry.past, page)
    and @has_runs(carry.past, from)
    and from <= carry.now
  claim @has_runs(night, from)
  claim identical(self, Summary { ..old self, tallies: @tallies })
    and same_spells(@tallies, old @tallies)

  for at, lane in page.lanes {
    invariant every component, tally in @tallies {
      if any done in 0..at { page.lanes[done].component == component } {
        tally.has_runs(night, component, from)
      } else {
        tally.has_runs(carry.past, component, from)
      }
    }

    proof {
      timeline.lane_is_shown(night, carry.past, page, lane)
      lane_counts(night, lane, carry.now, page_ticks, carry.now == from)
      page_counts(night, carry.past, lane.component, from)
    }

    // A run that's under way when the counting begins counts from there.
    after_counted_run = carry.now > from and carry.was_busy(lane.component)
    @tallies[lane.component].add_lane(lane.busy, after_counted_run)
  }

  prove every component, tally in @tallies { tally.has_runs(night, component, from) } by {
    no_lane_counts(night, carry.past, page, component, from)
  }
}

// Moves past a page that's counted, a stretch at a time. `passed` and `blamed_until` are ticks of
// the page.
fn Sweep.pass_stretches<E>(
  edit self,
  page: Page,
  night: ProofOnly<Timeline>,
  ended: fn(Spell) fails E,
) {
  proved require @is_between_pages() and night.adds_page(@carry.past, page) and @follows(night)
  proved require @from <= @timer.now and @has_blamed(night, @timer.now)
  claim if succeeds { @timer.now == old @timer.now + page.length }
  claim if succeeds { @follows(night) and @has_blamed(night, @timer.now) }
  claim @timer.settle == old @timer.settle and @from == old @from and identical(@carry, old @carry)

  outline = Outline.of(page)
  var passed: Size = 0, blamed_until: Size = 0
  while passed < page.length {
    invariant passed <= page.length and @timer.now == @carry.now + passed and @follows(night)
    invariant @timer.settle == old @timer.settle
      and @from == old @from
      and identical(@carry, old @carry)
    invariant blamed_until <= page.length
      and @has_blamed(night, @carry.now + max(passed, blamed_until))
    invariant passed >= blamed_until or night.has_busy(@carry.now + passed, none)
    invariant every tick in @carry.now + passed..@carry.now + blamed_until {
      night.has_busy(tick, none)
    }

    stretch = outline.stretch_at(page, passed)
    proof stretch_tells_truth(stretch.busy, night, @carry.past, page, passed, stretch.end)
    prove night.has_busy(@timer.now, none) == (stretch.busy is not :nobody)
    @pass(stretch.busy, stretch.end - passed, night, ended)
    while stretch.busy is not :nobody and blamed_until < stretch.end {
      decreases page.length - blamed_until
      invariant @follows(night) and @spell.shares.size == @summary.tallies.size
      invariant blamed_until <= page.length
        and @has_blamed(night, @carry.now + max(passed, blamed_until))
      invariant every tick in @carry.now + passed..@carry.now + blamed_until {
        night.has_busy(tick, none)
      }

      tick = max(passed, blamed_until)
      proof quiet_before(@spell, night, @timer.settle)
      blamed_until = @spell.blame(page, stretch.suspects, tick, @carry, night, edit @starts)
    }

    passed = stretch.end
  }
}

// Moves past one stretch, and calls `ended` with the spell if the phone falls asleep in it.
fn Sweep.pass<E>(
  edit self,
  busy: Busy,
  length: Size,
  night: ProofOnly<Timeline>,
  ended: fn(Spell) fails E,
) {
  require length > 0
  proved require @follows(night) and @from <= @timer.now and @timer.now + length <= night.length()
  proved require tells_truth(busy, night, @timer.now, @timer.now + length)
  proved require if busy is :nobody { @has_blamed(night, @timer.now) }
  claim @timer.now == old @timer.now + length
  claim @timer.settle == old @timer.settle and @from == old @from and identical(@carry, old @carry)
  claim if succeeds { @follows(night) }

  // Blame for a busy stretch is left to the caller.
  claim if succeeds and busy is :nobody { @has_blamed(night, @timer.now) }
  claim if busy is not :nobody {
    @spell.busy > 0
      and @spell.woke == old @spell.woke
      and @spell_start() == (old self).spell_start()
      and same_blame(@spell.shares, old @spell.shares)
  }

  spec (settle, start, end) = (@timer.settle, @timer.now, @timer.now + length)
  if @spell.length() == 0 { @spell.start = @timer.now }
  spec before = @spell
  prove before.is_timed(night, settle) and end_of(before) == start

  outcome = advance_timer(edit @timer, busy, length, night)
  proof outcome_times(outcome, busy, night, settle, start, end)
  proof times_add(night, settle, @from, start, end)

  if outcome.credit is some(credit) {
    @spell.shares[credit.component].regained += credit.end - credit.start
  }

  @summary.times.asleep += length - outcome.awake
  if busy is :nobody {
    @summary.times.settling += outcome.awake
    @spell.settling += outcome.awake
  } else {
    @summary.times.busy += outcome.awake
    @spell.busy += outcome.awake
  }

  proof spell_goes_on(before, @spell, outcome, night, settle, start, end)
  proof if busy is :nobody {
    quiet_adds_no_blame(
      before.shares,
      @spell.shares,
      night,
      before.woke,
      before.start,
      start,
      start + outcome.awake,
    )
  }

  if outcome.awake < length {
    end_spell(
      edit @spell,
      edit @summary,
      night,
      proof_only(settle),
      proof_only(@from),
      proof_only(start + outcome.awake),
      ended,
    )
    @spell.woke = @timer.now
    proof sleep_adds_nothing(@summary, night, settle, @from, start + outcome.awake, end)
    proof nobody_is_blamed(@spell.shares, night, end, end)
  }
}

// Ends the trace, and calls `ended` with the spell if the phone is still awake.
pub fn Sweep.finish<E>(take self, ended: fn(Spell) fails E) -> Summary {
  require @is_between_pages()
  spec night = old @carry.past
  spec settle = old @timer.settle
  spec from = old @from
  claim if succeeds { result.times.total() == max(old @timer.now - from, 0) }

  // Rules 1 to 5: the spells and the totals are those of the pages that the sweep was given,
  // since `from`.
  claim if succeeds { result.times.are_right(night, settle, from, night.length()) }
  claim if succeeds {
    result.has_spells(night, settle, from, night.length()) and result.has_runs(night, from)
  }

  Sweep { spell: last_spell, summary: so_far, .. } = take self
  var spell = last_spell, summary = so_far
  end_spell(
    edit spell,
    edit summary,
    proof_only(night),
    proof_only(settle),
    proof_only(from),
    proof_only(night.length()),
    ended,
  )
  summary
}

// Blames the oldest of the runs that are going on at a busy tick, and returns the tick by which
// they've all ended. Any others have begun during those, and only prolong the spell if they outlast
// them, so nobody else can be to blame before that tick.
fn Spell.blame(
  edit self,
  page: Page,
  suspects: [Lane],
  tick: Tick,
  carry: Carry,
  night: ProofOnly<Timeline>,
  edit starts: List<Size>,
) -> Size {
  spec now = carry.now + tick
  proved require night.adds_page(carry.past, page) and night.has_busy(now, none)
  proved require every lane in suspects { page.lanes.has(lane) }
  proved require every lane in page.lanes {
    if is_marked(lane.busy, tick) { suspects.has(lane) }
  }

  proved require @woke <= @start <= now and not night.has_busy(@woke - 1, none)
  proved require are_blamed(@shares, night, @woke, @start, now)
  claim tick < result <= page.length
    and are_blamed(@shares, night, @woke, @start, carry.now + result)
  claim every later in now..carry.now + result { night.has_busy(later, none) }
  claim @woke == old @woke
    and @start == old @start
    and @busy == old @busy
    and @settling == old @settling
  claim @shares.size == old @shares.size
  claim every component, share in @shares { share.regained == (old @shares)[component].regained }

  prove every lane in suspects { night.shows(lane, carry.now) } by {
    timeline.lane_is_shown(night, carry.past, page, lane)
  }

  prove every component: Size {
    if night.is_busy(component, now) {
      any lane in suspects { lane.component == component }
    }
  }

  starts.grow_to(suspects.size, 0)
  var oldest = Int.max_value()
  spec var first = 0
  for index, lane in suspects {
    invariant starts.size >= suspects.size
    invariant every at in 0..index {
      oldest <= starts[at] and starts[at] == night.busy_since(suspects[at].component, now + 1)
    }

    invariant if index == 0 {
      oldest == Int.max_value()
    } else {
      0 <= first < index and oldest == starts[first]
    }

    starts[index] = carry.start_of(lane, tick)
    spec first = if starts[index] < oldest { index } else { first }
    oldest = min(oldest, starts[index])
  }

  prove suspects.size > 0 and oldest <= now
  prove every component: Size { night.busy_since(component, now + 1) >= oldest }

  // The trace doesn't show who started a spell that's under way at its first tick.
  woke_phone = oldest == @woke and @woke > 0
  var all_ended: Size = tick
  spec var leader = suspects[first].component
  for index, lane in suspects {
    invariant tick <= all_ended <= page.length and (index <= first or tick < all_ended)
    invariant night.busy_since(leader, now + 1) == oldest
    invariant every later in now..carry.now + all_ended { night.is_busy(leader, later) }
    invariant @shares.size == old @shares.size
    invariant every component, share in @shares {
      was = (old @shares)[component]
      is_blamed = night.busy_since(component, now + 1) == oldest
        and any at in 0..index { suspects[at].component == component }
      share.started == (was.started or (is_blamed and woke_phone))
        and share.prolonged == (was.prolonged or (is_blamed and not woke_phone))
        and share.regained == was.regained
    }

    if starts[index] != oldest { continue }
    edit share = @shares[lane.component]
    if woke_phone { share.started = true } else { share.prolonged = true }
    end = page.find_tick(tick, word => ~lane.busy[word])
    prove every later in tick..end { is_marked(lane.busy, later) }
    prove night.is_busy(lane.component, now) and is_marked(lane.busy, tick) and tick < end
    spec leader = if end > all_ended { lane.component } else { leader }
    all_ended = max(all_ended, end)
  }

  prove every component, share in @shares {
    share.started == night.starts(component, @woke, @start, carry.now + all_ended)
      and share.prolonged == night.prolongs(component, @woke, @start, carry.now + all_ended)
  } by {
    blame_until(night, leader, @woke, @start, now, carry.now + all_ended, component)
  }

  all_ended
}

// Counts a lane's busy ticks, and the runs that begin in it.
simd fn Tally.add_lane(edit self, busy: Masks, after_counted_run: Bool) {
  claim @busy == old @busy + runs.marks_before(busy, page_ticks)
  claim @runs == old @runs + runs.starts_before(busy, after_counted_run, page_ticks)

  simd512.enable()

  @busy += runs.count_marks(busy)
  @runs += runs.count_starts(busy, after_counted_run)
}

// Reports the spell, if there is one, adds it to the summary, and clears it for reuse.
fn end_spell<E>(
  edit spell: Spell,
  edit summary: Summary,
  night: ProofOnly<Timeline>,
  settle: ProofOnly<Size>,
  from: ProofOnly<Size>,
  until: ProofOnly<Int>,
  ended: fn(Spell) fails E,
) {
  spec length = old spell.busy + old spell.settling
  proved require spell.shares.size == summary.tallies.size
  proved require summary.has_spells(night, settle, from, until - length)
  proved require if length > 0 {
    end_of(spell) == until and spell.is_in(night, settle, from)
  } else {
    every share in spell.shares { share == Share {} }
  }

  claim summary.times == old summary.times and same_runs(summary.tallies, old summary.tallies)
  claim spell.shares.size == old spell.shares.size
    and summary.tallies.size == old summary.tallies.size
  claim if succeeds { summary.has_spells(night, settle, from, until) }
  claim if succeeds {
    every each in summary.reported { end_of(each) <= until }
  }

  claim if succeeds {
    spell.busy + spell.settling == 0 and every share in spell.shares { share == Share {} }
  }

  // The callback gets just the spells that the summary has, so none is counted and left unlisted.
  claim before hand_over(passed, _) { passed == old spell }
  claim if succeeds {
    hand_over.calls.size == Int(length > 0)
      and summary.reported
        == if length > 0 { old summary.reported + [old spell] } else { old summary.reported }
  }

  if spell.length() == 0 { return }
  hand_over(spell, ended)
  proof one_more_spell(summary.reported, spell, night, settle, from)
  proof times_add(night, settle, from, spell.start, until)
  spec earlier = summary.reported
  summary.reported = proof_only(summary.reported + [spell])

  summary.spells += 1
  for component, share in spell.shares {
    invariant same_runs(summary.tallies, old summary.tallies)
    invariant every other, tally in summary.tallies {
      tally.regained
        == night.regained(settle, other, from, if other < component { until } else { spell.start })
    }

    invariant every other, tally in summary.tallies {
      counted = if other < component { earlier + [spell] } else { earlier }
      tally.started == times_started(counted, other)
        and tally.prolonged == times_prolonged(counted, other)
    }

    edit tally = summary.tallies[component]
    tally.started += Int(share.started)
    tally.prolonged += Int(share.prolonged)
    tally.regained += share.regained
  }

  spell.shares.fill(Share {})
  spell.busy = 0
  spell.settling = 0
}

// A claim can't name the calls of `ended`, so it names these.
inline fn hand_over<E>(spell: Spell, ended: fn(Spell) fails E) { ended(spell) }
