// Follows a trace a stretch at a time, finds its waking spells, and says who's responsible for
// each.
import ./runs
import ./timer { Timer }

// One component's part in a spell. `regained` is the sleep that silencing it alone would win back.
pub data Part { started: Bool = false, prolonged: Bool = false, regained: Size = 0 }

// An unbroken time without deep sleep. It has a part for each component.
pub data Spell { start: Size = 0, busy: Size = 0, settling: Size = 0, parts: List<Part> }

pub fn Spell.length(self) -> Size { @busy + @settling }

pub fn Spell.end(self) -> Size { @start + @length() }

// One component's totals for the whole trace. `started` and `prolonged` count spells.
pub data Tally {
  runs: Size = 0,
  busy: Size = 0,
  started: Size = 0,
  prolonged: Size = 0,
  regained: Size = 0,
}

pub data Times { asleep: Size = 0, settling: Size = 0, busy: Size = 0 }

pub spec fn Times.total(self) -> Int { @asleep + @settling + @busy }

pub data Summary { times: Times = Times {}, spells: Size = 0, tallies: List<Tally> }

pub type Sweep {
  pub readonly timer: Timer,
  tracker: runs.Tracker,
  spell: Spell,  // the one under way, which has no length while the phone sleeps
  summary: Summary,
}
  claim @summary.times.total() == @timer.now

pub fn Sweep.new(settle: Size, component_count: Size) -> Sweep {
  claim result.timer.now == 0

  Sweep {
    timer: Timer.new(settle),
    tracker: runs.Tracker.new(component_count),
    spell: Spell { parts: List.filled(component_count, Part {}) },
    summary: Summary { tallies: List.filled(component_count, Tally {}) },
  }
}

// Moves past `length` ticks during which just these components are busy, and calls `ended` with the
// spell if the phone falls asleep in them.
pub fn Sweep.advance<E>(edit self, busy: [Size], length: Size, ended: fn(Spell) fails E) {
  require length > 0
  claim @timer.now == old @timer.now + length

  if @spell.length() == 0 { @spell.start = @timer.now }
  outcome = @timer.advance(busy, length)
  @tracker.advance(busy, length, run => @summary.tallies[run.component].add_run(run))
  if outcome.credit is some(credit) {
    @spell.parts[credit.component].regained += credit.to - credit.from
  }

  @summary.times.asleep += length - outcome.awake
  if busy.is_empty() {
    @summary.times.settling += outcome.awake
    @spell.settling += outcome.awake
  } else {
    @summary.times.busy += outcome.awake
    @spell.busy += outcome.awake
    @spell.blame(busy, @tracker)
  }

  if outcome.awake < length { end_spell(edit @spell, edit @summary, ended) }
}

// Ends the trace, and calls `ended` with the spell if the phone is still awake.
pub fn Sweep.finish<E>(take self, ended: fn(Spell) fails E) -> Summary {
  claim if succeeds { result.times.total() == old @timer.now }

  Sweep { tracker, spell: last_spell, summary: so_far, .. } = take self
  var spell = last_spell, summary = so_far
  tracker.finish(run => summary.tallies[run.component].add_run(run))
  end_spell(edit spell, edit summary, ended)
  summary
}

// Blames the oldest of the runs that are going on. Any others have begun during those, and only
// prolong the spell if they outlast them, by which time they're the oldest.
fn Spell.blame(edit self, busy: [Size], tracker: runs.Tracker) {
  var oldest = Int.max_value()
  for component in busy { oldest = min(oldest, tracker.start_of(component)) }

  // The trace doesn't show who started a spell that's under way at its first tick.
  woke_phone = oldest == @start and @start > 0
  for component in busy {
    if tracker.start_of(component) != oldest { continue }
    if woke_phone { @parts[component].started = true } else { @parts[component].prolonged = true }
  }
}

fn Tally.add_run(edit self, run: runs.Run) {
  @runs += 1
  @busy += run.end - run.start
}

// Reports the spell, if there is one, adds it to the summary, and clears it for reuse.
fn end_spell<E>(edit spell: Spell, edit summary: Summary, ended: fn(Spell) fails E) {
  if spell.length() == 0 { return }
  ended(spell)

  summary.spells += 1
  for component, part in spell.parts {
    edit tally = summary.tallies[component]
    tally.started += Int(part.started)
    tally.prolonged += Int(part.prolonged)
    tally.regained += part.regained
  }

  spell.parts.fill(Part {})
  spell.busy = 0
  spell.settling = 0
}
