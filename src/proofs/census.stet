// Why the groups' times stay right, from one stretch and one page to the next.
part of census

// Whether these ticks come after the opening, and just these components hold each of them.
spec fn are_holders(holders: Members, night: Timeline, settle: Int, from: Int, to: Int) -> Bool {
  0 <= settle <= from <= to and every tick in from..to, component: Size {
    night.holds(settle, component, tick) == holders.has(component)
  }
}

proof fn same_bits(mask: u64, first: Int, last: Int) {
  require 0 <= first <= last < word_ticks
  require every k in first + 1..last + 1 { has_bit(mask, k) == has_bit(mask, k - 1) }
  decreases last - first
  claim has_bit(mask, last) == has_bit(mask, first)

  if first < last { same_bits(mask, first, last - 1) }
}

// After the opening, the phone is awake just if some component that isn't silenced holds the tick.
proof fn awake_if_held(night: Timeline, settle: Int, tick: Int) {
  require tick >= settle
  claim night.is_awake(settle, tick, none)
    == any component: Size { night.holds(settle, component, tick) }
  claim every silenced: Members {
    night.is_awake_without(settle, tick, silenced) == any component: Size {
      night.holds(settle, component, tick) and not silenced.has(component)
    }
  }
}

proof fn stretch_is_awake(
  holders: Members,
  night: Timeline,
  settle: Int,
  from: Int,
  start: Int,
  to: Int,
) {
  require from <= start and are_holders(holders, night, settle, start, to)

  spec is_held = any component: Size { holders.has(component) }
  claim every tick in start..to { night.is_awake(settle, tick, none) == is_held }
  claim night.awake_time(settle, from, to)
    == night.awake_time(settle, from, start) + if is_held { to - start } else { 0 }
}

proof fn stretch_is_held(
  holders: Members,
  night: Timeline,
  settle: Int,
  from: Int,
  start: Int,
  to: Int,
  group: Members,
) {
  require from <= start
    and are_holders(holders, night, settle, start, to)
    and group.width() == holders.width()

  spec is_theirs = group == holders and any component: Size { holders.has(component) }
  claim night.held_by(settle, group, from, to)
    == night.held_by(settle, group, from, start) + if is_theirs { to - start } else { 0 }

  prove every tick in start..to { night.belongs_to(settle, tick, group) == is_theirs } by {
    if night.belongs_to(settle, tick, group) { members.same_members_are_equal(group, holders) }
  }
}

proof fn stretch_is_regained(
  holders: Members,
  night: Timeline,
  settle: Int,
  from: Int,
  start: Int,
  to: Int,
  silenced: Members,
) {
  require from <= start and are_holders(holders, night, settle, start, to)

  spec is_regained = holders.is_subset(silenced) and any component: Size { holders.has(component) }
  claim night.regained_by(settle, silenced, from, to)
    == night.regained_by(settle, silenced, from, start) + if is_regained { to - start } else { 0 }

  stretch_is_awake(holders, night, settle, from, start, to)
  prove every tick in start..to {
    night.is_awake_without(settle, tick, silenced) != holders.is_subset(silenced)
  } by {
    awake_if_held(night, settle, tick)
  }
}

proof fn opening_adds_nothing(
  held: Map<Members, Size>,
  width: Int,
  night: Timeline,
  settle: Int,
  from: Int,
  start: Int,
  to: Int,
) {
  require are_groups(held, width, night, settle, from, start)
    and 0 <= from
    and 0 <= start <= to <= max(start, max(from, settle))
  claim are_groups(held, width, night, settle, from, to)

  first = max(from, start)
  if to <= first { return }
  counting.count_span(first, to, first, to, tick => night.is_awake(settle, tick, none))
  prove every group: Members {
    night.held_by(settle, group, from, to) == night.held_by(settle, group, from, start)
      and night.regained_by(settle, group, from, to)
        == night.regained_by(settle, group, from, start)
  } by {
    counting.count_span(first, to, to, to, tick => night.belongs_to(settle, tick, group))
  }
}

// What comes later doesn't change who held a tick.
proof fn still_groups(
  held: Map<Members, Size>,
  width: Int,
  night: Timeline,
  past: Timeline,
  settle: Int,
  from: Size,
) {
  spec now = past.length()

  require night.extends(past) and are_groups(held, width, past, settle, from, now)

  claim are_groups(held, width, night, settle, from, now)

  prove every tick in 0..now, component: Size {
    night.holds(settle, component, tick) == past.holds(settle, component, tick)
  }

  prove every tick in 0..now {
    night.is_awake(settle, tick, none) == past.is_awake(settle, tick, none)
  }

  prove every group: Members {
    night.held_by(settle, group, from, now) == past.held_by(settle, group, from, now)
      and night.regained_by(settle, group, from, now) == past.regained_by(settle, group, from, now)
  } by {
    prove every tick in 0..now {
      night.belongs_to(settle, tick, group) == past.belongs_to(settle, tick, group)
    }

    prove every tick in 0..now {
      night.is_awake_without(settle, tick, group) == past.is_awake_without(settle, tick, group)
    }
  }
}
