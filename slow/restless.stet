// Writes a restless night of eight hours and 32 components (920 MB), to time the program on.
// Its one argument is a seed.
import io
import random

const length = 28_800_000
const page_ticks = 4096

// The shortest and longest times that a component stays in a state while the phone is active.
table Kind | count: Int | shortest: Int | longest: Int {
  cpu      | 8          | 1             | 20
  device   | 8          | 20            | 500
  sensor   | 16         | 1             | 3000  // wakes at any time, 18 times an hour
}

data Span { start: Int, end: Int }

// The phone is active for a third of the time.
fn bouts(edit rng: random.Rng) -> List<Span> {
  var found = List<Span>(), now = 0
  while now < length {
    start = now + rng.between(400, 24_000)
    now = start + rng.between(200, 12_000)
    if start < length { found.push(Span { start, end: min(now, length) }) }
  }

  found
}

// States 0 and 1 are quiet, and 16 to 31 are busy.
fn lane(edit rng: random.Rng, kind: Kind, active: [Span]) -> List<u8> {
  var states = List.filled(length, u8(1))
  if kind is :sensor {
    for _ in 0..18 * 8 {
      start = rng.below(length)
      states[start..min(start + rng.between(kind.shortest, kind.longest), length)].fill(16)
    }

    return states
  }

  for bout in active {
    var now = bout.start, is_busy = rng.chance(0.5)
    while now < bout.end {
      end = min(now + rng.between(kind.shortest, kind.longest), bout.end)
      states[now..end].fill(u8(if is_busy { rng.between(16, 31) } else { rng.below(2) }))
      (now, is_busy) = (end, not is_busy)
    }
  }

  states
}

fn main() -> u8 {
  seed = Env.args().first()?.to_int() else return io.report(2, "usage: restless SEED")
  var rng = random.new(seed), lanes = List<List<u8>>()
  active = bouts(edit rng)
  io.with_stdout(add => {
    add("sleep-trace 1\nlength {length}\nsettle 2000\n")
    for kind in Kind.all {
      for number in 0..kind.count {
        add("component {kind.name}{number} 16-31\n")
        lanes.push(lane(edit rng, kind, active))
      }
    }

    add("data\n")
    for start in 0..length by page_ticks {
      for states in lanes { add(states[start..min(start + page_ticks, length)]) }
    }
  })

  0
}
