// Why it's enough to blame the oldest runs, and then skip to where they end.
part of sweep

spec fn same_blame(shares: [Share], others: [Share]) -> Bool {
  shares.size == others.size and every component, share in shares {
    share.started == others[component].started and share.prolonged == others[component].prolonged
  }
}

proof fn nobody_is_blamed(shares: [Share], night: Timeline, woke: Int, start: Int) {
  claim if every share in shares { share == Share {} } {
    are_blamed(shares, night, woke, start, start)
  }
}

proof fn quiet_adds_no_blame(
  before: [Share],
  after: [Share],
  night: Timeline,
  woke: Int,
  start: Int,
  now: Int,
  until: Int,
) {
  require start <= now <= until
    and are_blamed(before, night, woke, start, now)
    and same_blame(after, before)
  require every tick in now..until { not night.has_busy(tick, none) }
  claim are_blamed(after, night, woke, start, until)
}

// While one of the oldest runs goes on, no other run becomes the oldest.
proof fn blame_until(
  night: Timeline,
  leader: Size,
  woke: Int,
  start: Int,
  now: Int,
  until: Int,
  component: Size,
) {
  require night.is_oldest(leader, now) and 0 <= woke <= start <= now < until
  require every each in now..until { night.is_busy(leader, each) }
  require not night.has_busy(woke - 1, none)

  spec oldest = night.busy_since(leader, now + 1)
  spec is_blamed = night.busy_since(component, now + 1) == oldest
  spec woke_phone = oldest == woke and woke > 0
  claim night.starts(component, woke, start, until)
    == (night.starts(component, woke, start, now) or (is_blamed and woke_phone))
  claim night.prolongs(component, woke, start, until)
    == (night.prolongs(component, woke, start, now) or (is_blamed and not woke_phone))
}

proof fn quiet_before(spell: Spell, night: Timeline, settle: Size) {
  require spell.is_timed(night, settle)
  claim not night.has_busy(spell.woke - 1, none)
}

proof fn still_blamed(
  shares: [Share],
  night: Timeline,
  past: Timeline,
  woke: Int,
  start: Int,
  until: Int,
) {
  require night.extends(past)
    and 0 <= start
    and until <= past.length()
    and are_blamed(shares, past, woke, start, until)
  claim are_blamed(shares, night, woke, start, until)
}
