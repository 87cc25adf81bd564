// Follows a trace a page at a time, finds its waking spells, and says who's responsible for each.
import cpu/simd512
import ./page { Lane, Masks, Page, Tick }
import ./runs { Carry }
import ./stretches { Outline }
import ./timer { Busy, Timer }

// One component's part in a spell. `regained` is the sleep that silencing it alone would win back.
pub data Part { started: Bool = false, prolonged: Bool = false, regained: Size = 0 }

// An unbroken time without deep sleep. It has a part for each component.
pub data Spell { start: Size = 0, busy: Size = 0, settling: Size = 0, parts: List<Part> }

pub fn Spell.length(self) -> Size { @busy + @settling }

pub fn Spell.end(self) -> Size { @start + @length() }

// One component's totals for the whole trace. `started` and `prolonged` count spells.
pub data Tally {
  runs: Size = 0,
  busy: Size = 0,
  started: Size = 0,
  prolonged: Size = 0,
  regained: Size = 0,
}

pub data Times { asleep: Size = 0, settling: Size = 0, busy: Size = 0 }

pub spec fn Times.total(self) -> Int { @asleep + @settling + @busy }

pub data Summary { times: Times = Times {}, spells: Size = 0, tallies: List<Tally> }

pub type Sweep {
  pub readonly timer: Timer,
  carry: Carry,
  spell: Spell,  // the one under way, which has no length while the phone sleeps
  summary: Summary,
  starts: List<Size> = [],  // scratch space for `blame`
}
  claim @summary.times.total() == @timer.now

pub fn Sweep.new(settle: Size, component_count: Size) -> Sweep {
  claim result.timer.now == 0

  Sweep {
    timer: Timer.new(settle),
    carry: Carry.new(component_count),
    spell: Spell { parts: List.filled(component_count, Part {}) },
    summary: Summary { tallies: List.filled(component_count, Tally {}) },
  }
}

// Moves past the next page, and calls `ended` with each spell that ends in it.
pub fn Sweep.advance<E>(edit self, page: Page, ended: fn(Spell) fails E) {
  claim if succeeds { @timer.now == old @timer.now + page.length }

  if page.lanes.is_empty() {
    @pass(:nobody, page.length, ended)
  } else {
    @pass_stretches(page, ended)
  }

  for lane in page.lanes {
    @summary.tallies[lane.component].add_lane(lane.busy, @carry.was_busy(lane.component))
  }

  @carry.advance(page)
}

fn Sweep.pass_stretches<E>(edit self, page: Page, ended: fn(Spell) fails E) {
  claim if succeeds { @timer.now == old @timer.now + page.length }

  outline = Outline.of(page)
  var from: Size = 0, blamed_until: Size = 0
  while from < page.length {
    stretch = outline.stretch_at(page, from)
    @pass(stretch.busy, stretch.end - from, ended)
    while stretch.busy is not :nobody and blamed_until < stretch.end {
      tick = max(from, blamed_until)
      blamed_until = @spell.blame(page, stretch.suspects, tick, @carry, edit @starts)
    }

    from = stretch.end
  }
}

// Moves past one stretch, and calls `ended` with the spell if the phone falls asleep in it.
fn Sweep.pass<E>(edit self, busy: Busy, length: Size, ended: fn(Spell) fails E) {
  require length > 0
  claim @timer.now == old @timer.now + length

  if @spell.length() == 0 { @spell.start = @timer.now }
  outcome = @timer.advance(busy, length)
  if outcome.credit is some(credit) {
    @spell.parts[credit.component].regained += credit.to - credit.from
  }

  @summary.times.asleep += length - outcome.awake
  if busy is :nobody {
    @summary.times.settling += outcome.awake
    @spell.settling += outcome.awake
  } else {
    @summary.times.busy += outcome.awake
    @spell.busy += outcome.awake
  }

  if outcome.awake < length { end_spell(edit @spell, edit @summary, ended) }
}

// Ends the trace, and calls `ended` with the spell if the phone is still awake.
pub fn Sweep.finish<E>(take self, ended: fn(Spell) fails E) -> Summary {
  claim if succeeds { result.times.total() == old @timer.now }

  Sweep { spell: last_spell, summary: so_far, .. } = take self
  var spell = last_spell, summary = so_far
  end_spell(edit spell, edit summary, ended)
  summary
}

// Blames the oldest of the runs that are going on at a busy tick, and returns the tick by which
// they've all ended. Any others have begun during those, and only prolong the spell if they outlast
// them, so nobody else can be to blame before that tick.
fn Spell.blame(
  edit self,
  page: Page,
  suspects: [Lane],
  tick: Tick,
  carry: Carry,
  edit starts: List<Size>,
) -> Size {
  starts.grow_to(suspects.size, 0)
  var oldest = Int.max_value()
  for index, lane in suspects {
    starts[index] = carry.start_of(lane, tick)
    oldest = min(oldest, starts[index])
  }

  // The trace doesn't show who started a spell that's under way at its first tick.
  woke_phone = oldest == @start and @start > 0
  var all_ended: Size = tick
  for index, lane in suspects {
    if starts[index] != oldest { continue }
    edit part = @parts[lane.component]
    if woke_phone { part.started = true } else { part.prolonged = true }
    all_ended = max(all_ended, page.find_tick(tick, word => ~lane.busy[word]))
  }

  all_ended
}

// Counts a lane's busy ticks, and the runs that begin in it.
simd fn Tally.add_lane(edit self, busy: Masks, was_busy: Bool) {
  simd512.enable()

  var ticks = 0
  for word in busy { ticks += word.count_ones() }

  @busy += ticks
  @runs += runs.count_starts(busy, was_busy)
}

// Reports the spell, if there is one, adds it to the summary, and clears it for reuse.
fn end_spell<E>(edit spell: Spell, edit summary: Summary, ended: fn(Spell) fails E) {
  if spell.length() == 0 { return }
  ended(spell)

  summary.spells += 1
  for component, part in spell.parts {
    edit tally = summary.tallies[component]
    tally.started += Int(part.started)
    tally.prolonged += Int(part.prolonged)
    tally.regained += part.regained
  }

  spell.parts.fill(Part {})
  spell.busy = 0
  spell.settling = 0
}
