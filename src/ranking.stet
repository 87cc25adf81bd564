// Picks the groups that hold the most time, and works out the sleep that each would regain.
import parallel
import ./members { Members }
import ./subsets { Group, Tree }

pub data Row { group: Group, regained: Size }

// `more` counts the groups that aren't listed.
pub data Ranking { listed: List<Row> = [], more: Size = 0, more_held: Size = 0 }

pub fn Ranking.of(held: Map<Members, Size>, top: Size) -> Ranking {
  if held.is_empty() { return Ranking {} }

  // This order suits the tree. The later sorts are stable, so it also settles the last ties.
  var groups = held.map((members, time) => Group { members, held: time })
  groups.sort_with((one, other) => one.members.comes_before(other.members))
  tree = Tree.of(groups)

  var order = List.filled_by(groups.size, at => at)
  order.sort_by_int(at => groups[at].members.count())
  order.sort_by_int(at => -groups[at].held)

  // Silencing a group regains just the time of the groups that have no other member.
  count = min(top, order.size)
  Ranking {
    listed: parallel.map(order[..count], at => {
      Row { group: groups[at], regained: tree.held_within(groups[at].members) }
    }),
    more: order.size - count,
    more_held: order[count..].sum(at => groups[at].held),
  }
}
