// Makes up nights for the plain pass, and writes them as traces for the program.
import random
import ../plain { Night }

// Up to three pages.
pub type TraceLength = Int where 0 <= it <= 3 * 4096

// Runs are up to this long, and the gaps between them up to eight times as long.
pub type Pace = Int where 1 <= it <= 5000

pub fn random_night(
  edit rng: random.Rng,
  length: Size,
  pace: Pace,
  component_count: Size,
) -> Night {
  busy = List.filled_by(component_count, _ => {
    var lane = List<Bool>(), is_busy = rng.chance(0.3)
    while lane.size < length {
      lane.grow_by(1 + rng.below(if is_busy { pace } else { 8 * pace }), is_busy)
      is_busy = not is_busy
    }

    lane.truncate(length)
    lane
  })

  Night { settle: rng.below(2 * pace), busy }
}

// What a component does for a whole page. One that's restless has more runs than a core will draft.
pub table Mood | change: F64 {
  quiet        | 0.0
  busy         | 0.0
  calm         | 0.001
  restless     | 0.9
}

// A page's mood is drawn from `moods`. There are enough pages that the cores reuse their results.
pub fn long_night(edit rng: random.Rng, moods: [Mood]) -> Night {
  length = rng.between(9 * 4096, 12 * 4096)
  busy = List.filled_by(2, _ => {
    var lane = List<Bool>(), is_busy = false
    for start in 0..length by 4096 {
      mood = moods[rng.below(moods.size)]
      if mood is :quiet | :busy { is_busy = mood is :busy }
      for _ in start..min(start + 4096, length) {
        if rng.chance(mood.change) { is_busy = not is_busy }
        lane.push(is_busy)
      }
    }

    lane
  })

  Night { settle: rng.below(500), busy }
}

// Gives each component its own range of busy states, and picks a new state at every tick.
pub fn encode(edit rng: random.Rng, night: Night) -> List<u8> {
  lows = night.busy.map(_ => rng.below(156))
  var file = concat(["sleep-trace 1\nlength {night.length()}\nsettle {night.settle}\n"])
  for component, low in lows { file.extend("component c{component} {low}-{low + 100}\n") }
  file.extend("data\n")

  for start in 0..night.length() by 4096 {
    for component, lane in night.busy {
      for is_busy in lane[start..min(start + 4096, lane.size)] {
        offset = if is_busy { rng.below(101) } else { 101 + rng.below(155) }
        file.push(u8((lows[component] + offset) % 256))
      }
    }
  }

  file
}
