// Picks the groups that hold the most time, and works out the sleep that each would regain.
import parallel
import ./census { Census }
import ./members { Members }
import ./subsets { Group, Tree }
import ./timeline

pub data Row { group: Group, regained: Size }

// `more` counts the groups that aren't listed.
pub data Ranking { listed: List<Row> = [], more: Size = 0, more_held: Size = 0, opening: Size }

pub fn Ranking.of(counted: Census, top: Size) -> Ranking {
  spec night = counted.past
  spec settle = counted.holds.settle
  spec from = counted.from
  claim result.listed.size == min(top, counted.held.size)
    and result.listed.size + result.more == counted.held.size
    and result.opening == timeline.opening_time(settle, from, night.length())

  // Rule 7: the times add up to the night's awake time since `from`.
  claim result.listed.sum(row => row.group.held) + result.more_held + result.opening
    == night.awake_time(settle, from, night.length())

  // Rule 4: a listed group's times are the night's.
  claim every row in result.listed {
    row.group.held > 0
      and row.group.held == night.held_by(settle, row.group.members, from, night.length())
      and row.regained == night.regained_by(settle, row.group.members, from, night.length())
  }

  // The most held comes first, and no group that's left out holds more than one that's listed.
  claim every at in 1..result.listed.size {
    result.listed[at - 1].group.held >= result.listed[at].group.held
  }

  claim every members, time in counted.held {
    (any row in result.listed { row.group.members == members })
      or every row in result.listed { row.group.held >= time }
  }

  opening = counted.opening()
  if counted.held.is_empty() { return Ranking { opening } }

  groups = by_members(counted.held)
  tree = Tree.of(groups)
  order = by_rank(groups)
  count = min(top, order.size)

  // Silencing a group regains just the time of the groups that have no other member.
  listed = parallel.map(order[..count], at => {
    Row { group: groups[at], regained: tree.held_within(groups[at].members) }
  })

  prove every rank in 0..count {
    listed[rank].group == groups[order[rank]]
      and listed[rank].regained == subsets.held_within(groups, groups[order[rank]].members)
  }

  prove listed.map(row => row.group.held) == order[..count].map(at => groups[at].held)
  prove listed.sum(row => row.group.held) == order[..count].sum(at => groups[at].held)
  proof sum_join(order[..count], order[count..], at => groups[at].held)
  prove every at in 0..groups.size {
    (any row in listed { row.group == groups[at] })
      or every row in listed { row.group.held >= groups[at].held }
  } by {
    prove order.has(at)
  }

  Ranking {
    listed,
    more: order.size - count,
    more_held: order[count..].sum(at => groups[at].held),
    opening,
  }
}

// Lists the groups so that of any two, the first has the earliest component that they don't share.
fn by_members(held: Map<Members, Size>) -> List<Group> {
  claim result.size == held.size and result.sum(group => group.held) == held.values().sum()
  claim every group in result { held.get(group.members) == group.held }
  claim every members, _ in held {
    any group in result { group.members == members }
  }

  claim every set: Members {
    subsets.held_within(result, set) == census.held_within(held, set)
  }

  var groups = held.map((members, time) => Group { members, held: time })
  groups.sort_with((one, other) => one.members.comes_before(other.members))
  groups
}

// Returns the groups' positions, with the most held first and then the smaller. The sorts are
// stable, so any other tie stays in the given order.
fn by_rank(groups: [Group]) -> List<Int> {
  claim result.size == groups.size and every at in result { 0 <= at < groups.size }
  claim every at in 0..groups.size { result.has(at) }
  claim result.sum(at => groups[at].held) == groups.sum(group => group.held)
  claim every later in 0..result.size, earlier in 0..later {
    groups[result[earlier]].held >= groups[result[later]].held
  }

  var order = List.filled_by(groups.size, at => at)
  order.sort_by_int(at => groups[at].members.count())
  order.sort_by_int(at => -groups[at].held)
  order
}
