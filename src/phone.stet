// Records a night of an invented phone, so that there's a trace to try the other commands on.
import random
import ./header
import ./page { page_ticks }

const settle = 2000

// Every component rests in this state. Its busy states are its power levels.
const idle: u8 = 1

table Component | lowest: u8 | highest: u8 {
  cpu           | 16         | 31
  modem         | 128        | 135
  wifi          | 4          | 7
  bluetooth     | 2          | 3
  gps           | 200        | 201
  sensors       | 2          | 2
  audio         | 64         | 79
  screen        | 192        | 255
}

// Things that the phone keeps doing, with the mean time between them in milliseconds.
table Habit    | period: Int {
  paging       | 300_000
  mail         | 900_000
  beacon_scan  | 180_000
  step_counter | 45_000
  location     | 240_000
  notification | 5_400_000
}

// A habit keeps a component busy from `delay` after it begins, for up to `longest`.
data Burst { component: Component, delay: Int, longest: Int }

fn burst(component: Component, delay: Int, longest: Int) -> Burst {
  Burst { component, delay, longest }
}

fn Habit.bursts(self) -> List<Burst> {
  match self {
    :paging => [burst(:modem, 0, 300)]
    :mail => [burst(:cpu, 0, 400), burst(:wifi, 100, 9000), burst(:cpu, 4000, 1500)]
    :beacon_scan => [burst(:bluetooth, 0, 1200)]
    :step_counter => [burst(:sensors, 0, 20), burst(:cpu, 8, 30)]

    // This is the bug to find: indoors, the GPS searches for a long time.
    :location => [burst(:cpu, 0, 100), burst(:gps, 40, 45_000), burst(:modem, 500, 2500)]
    :notification => [
      burst(:modem, 0, 1500),
      burst(:cpu, 200, 3000),
      burst(:audio, 600, 1800),
      burst(:screen, 600, 15_000),
    ]
  }
}

data Planned { component: Component, start: Int, end: Int, state: u8 }

type Phone {
  rng: random.Rng,
  due: List<Int>,               // when each habit is next done
  planned: List<Planned> = [],  // bursts that haven't ended yet
}

// Passes a whole trace to `add`, a page at a time. The same seed gives the same trace.
pub fn record<E>(length: Size, seed: Int, add: fn([u8]) fails E) {
  add("{header.signature}length {length}\nsettle {settle}\n")
  for each in Component.all { add("component {each.name} {each.lowest}-{each.highest}\n") }
  add("data\n")

  var rng = random.new(seed)
  due = Habit.all.map(habit => rng.below(habit.period))
  var phone = Phone { rng, due }, states = List.filled(Component.all.size * page_ticks, idle)
  for start in 0..length by page_ticks {
    ticks = min(page_ticks, length - start)
    phone.plan(start, start + ticks)
    for index, component in Component.all {
      phone.draw(component, start, edit states.chunk(index, ticks))
    }

    add(states[..Component.all.size * ticks])
  }
}

// Forgets the bursts that ended by `start`, and plans those of the habits that are due before
// `end`.
fn Phone.plan(edit self, start: Int, end: Int) {
  @planned.retain(each => each.end > start)
  for index, habit in Habit.all {
    while @due[index] < end {
      for Burst { component, delay, longest } in habit.bursts() {
        from = @due[index] + delay
        to = from + @rng.between(longest / 4, longest)
        state = u8(@rng.between(component.lowest, component.highest))
        @planned.push(Planned { component, start: from, end: to, state })
      }

      @due[index] += @rng.between(habit.period / 2, habit.period * 3 / 2)
    }
  }
}

// Fills `lane` with the component's states from `start` on.
fn Phone.draw(self, component: Component, start: Int, edit lane: [u8]) {
  lane.fill(idle)
  for each in @planned {
    (from, to) = (max(each.start - start, 0), min(each.end - start, lane.size))
    if each.component == component and from < to { lane[from..to].fill(each.state) }
  }
}
