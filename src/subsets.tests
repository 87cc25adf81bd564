import random

type Width = Int where 1 <= it <= 200

// Only a few components vary, from anywhere in the header, so that many sets are within others.
fn random_set(edit rng: random.Rng, width: Width, varied: [Int]) -> Members {
  var held = List.filled(width.round_up(64), u64(0)), set = Members.new(width)
  for component in varied { held[component] = u64(rng.chance(0.5)) }
  set.gather(held, 0)
  set
}

test "the tree adds up just the groups within a set, sorted or not" (
  seed: u32,
  width: Width,
  is_sorted: Bool,
) {
  var rng = random.new(seed)
  varied = List.filled_by(8, _ => rng.below(width))
  count = rng.between(1, 200)
  var groups = List.filled_by(count, _ => {
    Group { members: random_set(edit rng, width, varied), held: rng.between(1, 1000) }
  })

  if is_sorted {
    groups.sort_with((one, other) => one.members.comes_before(other.members))
  }

  tree = Tree.of(groups)
  for _ in 0..10 {
    set = random_set(edit rng, width, varied)
    within = groups.filter(group => group.members.list().all(member => set.list().has(member)))
    expect tree.held_within(set) == within.sum(group => group.held)
  }
}
