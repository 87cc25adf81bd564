// The settling timer. It decides when the phone is awake, and when that's down to one component.

// Which components are busy. It doesn't matter to the timer which ones `several` are, since
// silencing any one of them leaves another.
pub type Busy = nobody | only(Size) | several

// Whether some component would be busy, had `silenced` stayed quiet.
pub spec fn Busy.has_other_than(self, silenced: Size?) -> Bool {
  match self {
    :nobody => false
    :only(component) => silenced != component
    :several => true
  }
}

// A stretch that the timer has been given, as its claims remember it. `busy` stayed the same in
// `start..end`, which are ticks of the whole trace.
pub spec data PastStretch { start: Int, end: Int, busy: Busy }

// The rule for being awake, had `silenced` stayed quiet: the trace is younger than the settling
// period, or some other component was busy at this tick or within the settling period before it.
pub spec fn is_awake(past: [PastStretch], settle: Int, tick: Int, silenced: Size?) -> Bool {
  tick < settle or any stretch in past { holds_awake(stretch, settle, tick, silenced) }
}

spec fn holds_awake(stretch: PastStretch, settle: Int, tick: Int, silenced: Size?) -> Bool {
  stretch.start <= tick < stretch.end + settle and stretch.busy.has_other_than(silenced)
}

// The ticks `start..end` would be asleep if this component alone had stayed quiet.
pub data Credit { component: Size, start: Size, end: Size } where start < end

// What the timer made of a stretch. Its first `awake` ticks are awake, and the rest are asleep.
pub data Outcome { awake: Size, credit: Credit? }

pub spec fn Outcome.credits(self, component: Size, tick: Int) -> Bool {
  @credit is some(credit) and credit.component == component and credit.start <= tick < credit.end
}

// The one component that was busy last, and the tick at which all the others will have settled.
data Straggler { component: Size, others_settled: Int }

pub type Timer {
  pub readonly settle: Size,
  pub readonly now: Size = 0,
  settled: Int,  // the tick at which the phone sleeps, unless something is busy first
  straggler: Straggler? = none,
  pub readonly past: ProofOnly<List<PastStretch>> = proof_only([]),
}
  claim @settle <= @settled <= @now + @settle
  claim if @straggler is some(last) { @settle <= last.others_settled <= @settled }
  claim every tick: Int, silenced: Size? {
    if tick >= @now {
      is_awake(@past, @settle, tick, silenced)
        == (tick < settled_without(silenced, @straggler, @settled))
    }
  }

spec fn settled_without(silenced: Size?, straggler: Straggler?, settled: Int) -> Int {
  if straggler is some(last) and silenced == last.component { last.others_settled } else { settled }
}

pub fn Timer.new(settle: Size) -> Timer {
  claim result.settle == settle and result.now == 0 and result.past.is_empty()

  Timer { settle, settled: settle }
}

// Moves past `length` ticks during which `busy` stays the same.
pub fn Timer.advance(edit self, busy: Busy, length: Size) -> Outcome {
  require length > 0
  claim @now == old @now + length and @settle == old @settle
  claim @past == old @past + [PastStretch { start: old @now, end: @now, busy }]
  claim result.awake <= length

  claim every tick in old @now..@now {
    (tick < old @now + result.awake) == is_awake(@past, @settle, tick, none)
  }

  // A component is credited with just the ticks that silencing it would turn into sleep.
  claim if result.credit is some(credit) { old @now <= credit.start and credit.end <= @now }
  claim every tick in old @now..@now, component: Size {
    result.credits(component, tick)
      == (is_awake(@past, @settle, tick, none) and not is_awake(@past, @settle, tick, component))
  }

  // The harm: credit for a tick at which another component was busy, or hadn't settled yet.
  claim if result.credit is some(credit) {
    every stretch in @past {
      if stretch.busy != :nobody and stretch.busy != :only(credit.component) {
        every tick in credit.start..credit.end {
          not (stretch.start <= tick < stretch.end + @settle)
        }
      }
    }
  }

  start = @now
  end: Size = start + length
  match busy {
    :nobody => {}
    :only(component) => if @straggler?.component != component {
      @straggler = Straggler { component, others_settled: @settled }
    }
    :several => @straggler = none
  }

  if busy is not :nobody { @settled = end + @settle }
  @now = end
  @past = proof_only(@past + [PastStretch { start, end, busy }])

  awake_end = max(start, min(@settled, end))
  var credit: Credit? = none
  if @straggler is some(last) and max(start, last.others_settled) < awake_end {
    credit = Credit {
      component: last.component,
      start: max(start, last.others_settled),
      end: awake_end,
    }
  }

  Outcome { awake: awake_end - start, credit }
}
