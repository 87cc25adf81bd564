// Traces that are small enough to work out by hand. State 35, which is busy in them, is a #.

// Has every part of the format, apart from a second page. The radio has two quiet states.
pub const sample = """
  sleep-trace 1
  length 24
  settle 2
  component radio 65-90
  component cpu 35
  data
  ....ABB..,,,.....C............###...#....#......
  """

pub const sample_report = """
  A trace of 0:00:00.024, with a settling period of 2 ms

  asleep    0:00:00.009  37.5%
  settling  0:00:00.008  33.3%
  busy      0:00:00.007  29.2%

  component  runs         busy  started  prolonged     regained
  cpu           3  0:00:00.005        2          1  0:00:00.005
  radio         2  0:00:00.004        2          0  0:00:00.002

  Of 0:00:00.015 awake, 0:00:00.008 can't be regained by silencing one component.

  4 waking spells

           at       length  started by  prolonged by
  0:00:00.004  0:00:00.007  radio       cpu
  0:00:00.012  0:00:00.003  cpu         -
  0:00:00.017  0:00:00.003  radio,cpu   -
  0:00:00.000  0:00:00.002  -           -

  """

// The radio starts a spell, and the CPU prolongs it.
pub const prolonged_once = """
  sleep-trace 1
  length 12
  settle 2
  component radio 35
  component cpu 35
  data

  """
  + "....###....."
  + "......###..."

// The radio starts a spell, which the CPU and then the GPS prolong. Later the GPS starts its own.
pub const prolonged_twice = """
  sleep-trace 1
  length 20
  settle 2
  component radio 35
  component cpu 35
  component gps 35
  data

  """
  + "....##.............."
  + ".....####..........."
  + "........#####....#.."

// Each of four spells has two components, and there's sleep between them for a part to begin in.
pub const waking_in_pairs = """
  sleep-trace 1
  length 40
  settle 2
  component radio 35
  component cpu 35
  component gps 35
  data

  """
  + "....##......###..................##....."
  + ".....##.......###......##..............."
  + ".......................####.......###..."

// The radio's one long run hides several of the others', which silencing it brings out.
pub const hidden_by_radio = """
  sleep-trace 1
  length 30
  settle 2
  component radio 35
  component cpu 35
  component sensors 35
  component gps 35
  data

  """
  + "....############.............."
  + ".....#......#.........##......"
  + "............##........##......"
  + "..............###...........#."

// The whole night is its opening, although the radio has a run.
pub const shorter_than_settling = """
  sleep-trace 1
  length 3
  settle 5
  component radio 35
  component cpu 35
  data

  """
  + ".#."
  + "..."
