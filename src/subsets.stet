// Adds up the time of the groups that are within a set of components, without looking at most of
// them. A restless night may have a million groups, and that's asked for thousands of sets.
import ./members { Members }

pub data Group { members: Members, held: Size }

// The time of the groups that have no member outside `set`.
pub spec fn held_within(groups: [Group], set: Members) -> Int {
  groups.sum(group => if group.members.is_subset(set) { group.held } else { 0 })
}

// Every one of the groups has all of `shared`, so none is within a set that lacks some of those.
// Unless they're few, the groups are also divided between two `halves`.
pub type Tree { pub readonly groups: [Group], shared: Members, halves: List<Tree> }
  claim every group in @groups { @shared.is_subset(group.members) }
  claim if @halves is [left, right] { @groups == left.groups + right.groups }

const leaf_groups = 8

// Any order gives the same answers, but they come much faster if similar groups are neighbors.
pub fn Tree.of(groups: [Group]) -> Tree {
  require not groups.is_empty()
  claim result.groups == groups

  if groups.size <= leaf_groups {
    var shared = copy groups[0].members
    for group in groups { shared.retain(group.members) }

    return Tree { groups, shared, halves: [] }
  }

  (left, right) = (Tree.of(groups[..groups.size / 2]), Tree.of(groups[groups.size / 2..]))
  var shared = copy left.shared
  shared.retain(right.shared)
  Tree { groups, shared, halves: [left, right] }
}

pub fn Tree.held_within(self, set: Members) -> Int {
  claim result == held_within(@groups, set)

  if not @shared.is_within(set) { return 0 }
  if @halves is [left, right] { return left.held_within(set) + right.held_within(set) }
  @groups.sum(group => if group.members.is_within(set) { group.held } else { 0 })
}
