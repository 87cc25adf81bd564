// Picks the groups that hold the most time, and works out the sleep that each would regain.
import ./members { Members }

pub data Group { members: Members, held: Size }

pub data Row { group: Group, regained: Size }

// `more` counts the groups that aren't listed.
pub data Ranking { listed: List<Row>, more: Size, more_held: Size }

pub fn Ranking.of(held: Map<Members, Size>, top: Size) -> Ranking {
  var groups = held.map((members, time) => Group { members, held: time })
  groups.sort_with(ranks_before)
  count = min(top, groups.size)
  Ranking {
    listed: groups[..count].map(group => Row {
      group,
      regained: held_within(groups, group.members),
    }),
    more: groups.size - count,
    more_held: groups[count..].sum(group => group.held),
  }
}

fn ranks_before(one: Group, other: Group) -> Bool {
  if one.held != other.held { return one.held > other.held }
  (size, other_size) = (one.members.count(), other.members.count())
  if size != other_size { size < other_size } else { one.members.comes_before(other.members) }
}

// Silencing some components regains just the time of the groups that have no other member.
fn held_within(groups: [Group], silenced: Members) -> Size {
  groups.sum(group => if group.members.is_within(silenced) { group.held } else { 0 })
}
