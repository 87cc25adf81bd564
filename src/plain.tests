// The plain tick-by-tick pass that the program is tested against. It calls none of its code.

// `busy[component][tick]` says whether that component was busy then. Ticks before `from` aren't
// counted.
pub data Night { settle: Size, busy: List<List<Bool>>, from: Size = 0 }

pub data Span { start: Size, end: Size }

// Generated nights are built from steps with few components and short times, so ties are common.
pub type Step = (Busy, Ticks)
pub type Busy = Int where 0 <= it < 8  // a bit for each of three components
pub type Ticks = Int where 1 <= it <= 6
pub type Settle = Int where 0 <= it <= 7

// A step may be followed by a pause, or the phone would seldom sleep.
pub fn night_of(settle: Settle, steps: [(Step, Ticks?)]) -> Night {
  var busy: List<List<Bool>> = [[], [], []]
  for ((bits, ticks), pause) in steps {
    for component in 0..3 {
      busy[component].grow_by(ticks, ((bits >> component) & 1) == 1)
      busy[component].grow_by(pause else 0, false)
    }
  }

  Night { settle, busy }
}

pub fn Night.length(self) -> Size { @busy[0].size }

// Returns the part `from..to`, whose end is as if the trace ended there.
pub fn Night.part(self, from: Size, to: Size) -> Night {
  Night { settle: @settle, busy: @busy.map(lane => copy lane[..to]), from }
}

// Returns the longest unbroken spans of true.
pub fn spans(flags: [Bool]) -> List<Span> {
  var found = List<Span>()
  for tick, flag in flags {
    if not flag { continue }
    if tick == 0 or not flags[tick - 1] { found.push(Span { start: tick, end: tick }) }
    found[found.size - 1].end = tick + 1
  }

  found
}

// Returns every run with its component, in the order that they end.
pub fn Night.runs(self) -> List<(Size, Span)> {
  var runs = List<(Size, Span)>()
  for component, lane in @busy {
    for span in spans(lane) { runs.push((component, span)) }
  }

  runs.sorted_by(((component, span)) => (span.end, component))
}

// Returns the same night, had this component stayed quiet.
pub fn Night.silenced(self, component: Size) -> Night {
  var night = self
  night.busy[component].fill(false)
  night
}

pub fn Night.is_busy(self, tick: Int) -> Bool { @busy.any(lane => lane[tick]) }

// The phone sleeps at a quiet tick that has a whole settling period of quiet ticks before it.
pub fn Night.awake(self) -> List<Bool> {
  var awake = List<Bool>(), quiet_for = 0
  for tick in 0..@length() {
    quiet_for = if @is_busy(tick) { 0 } else { quiet_for + 1 }
    awake.push(quiet_for <= @settle)
  }

  awake
}

pub fn Night.awake_time(self) -> Size { @awake()[@from..].count(is_awake => is_awake) }

// Returns the components that hold each tick: those that are busy at it, or in the settling period
// before it.
pub fn Night.holders(self) -> List<List<Size>> {
  var holders = List.filled(@length(), List<Size>())
  for component, lane in @busy {
    var last_busy: Int? = none
    for tick, is_busy in lane {
      if is_busy { last_busy = tick }
      if last_busy is some(last) and tick - last <= @settle { holders[tick].push(component) }
    }
  }

  holders
}

// Returns the time that each group holds, after the opening.
pub fn Night.groups(self) -> Map<List<Size>, Size> {
  var held = Map<List<Size>, Size>()
  awake = @awake()
  for tick, members in @holders() {
    if tick >= @from and tick >= @settle and awake[tick] { held.get_or_insert(members, 0) += 1 }
  }

  held
}

// The last three lists have an item for each component.
pub data Waking {
  span: Span,
  busy: Size,
  started: List<Bool>,
  prolonged: List<Bool>,
  regained: List<Size>,
}

// A spell that's under way at `from` counts from there. It names those of its runs that reach that
// far.
pub fn Night.spells(self) -> List<Waking> {
  count = @busy.size
  all_runs = @runs()
  awake_without = List.filled_by(count, component => @silenced(component).awake())

  var spells = List<Waking>()
  for whole in spans(@awake()) {
    if whole.end <= @from { continue }
    span = Span { start: max(whole.start, @from), end: whole.end }
    var busy = 0, regained: List<Size> = List.filled(count, 0)
    for tick in span.start..span.end {
      if @is_busy(tick) { busy += 1 }
      for component in 0..count {
        if not awake_without[component][tick] { regained[component] += 1 }
      }
    }

    var started = List.filled(count, false), prolonged = List.filled(count, false)
    runs = all_runs.filter(((_, run)) => whole.start <= run.start < whole.end)
    for (component, run) in runs {
      if run.end <= @from { continue }
      if run.start == whole.start and whole.start > 0 {
        started[component] = true
      } else if runs.all(((_, other)) => other.start >= run.start or other.end < run.end) {
        prolonged[component] = true
      }
    }

    spells.push(Waking { span, busy, started, prolonged, regained })
  }

  spells
}
