// Worked examples of each command on a whole night, as it was recorded and with some of it
// silenced.
import random
import server/scenarios { CommandResult, run_command, write_file }
import ../main { with_tool }
import ../plain { Night }
import ./drawn_nights {
  hidden_by_radio, prolonged_once, sample, sample_report, shorter_than_settling,
}
import ./plain_output { groups_result }
import ./random_nights { encode }

const sample_spells = """
  start\tend\tbusy\tsettling\tstarted_by\tprolonged_by\tregained
  0\t2\t0\t2\t-\t-\t-
  4\t11\t5\t2\tradio\tcpu\tradio=2,cpu=2
  12\t15\t1\t2\tcpu\t-\tcpu=3
  17\t20\t1\t2\tradio,cpu\t-\t-

  """

test "spells lists each spell, from a file or standard input" with scenarios {
  with_tool(() => {
    expect run_command("spells sample") == CommandResult { stdout: sample_spells }
    expect run_command("spells -", input: sample) == CommandResult { stdout: sample_spells }
  })
}

test "busy states may be single or in ranges, and a run may pass from one to another"
    with scenarios {
  night = "sleep-trace 1\nlength 16\nsettle 0\n"
    + "component modem 48,65-67\ncomponent Wi-Fi_2.4 97-98,122\ndata\n"
    + "0AB.D@.CCA..1.0."
    + "..azc..ba.y.zz.."
  with_tool(() => {
    write_file("night", night)
    expect run_command("spells night") == CommandResult {
      stdout: """
        start\tend\tbusy\tsettling\tstarted_by\tprolonged_by\tregained
        0\t4\t4\t0\t-\tmodem,Wi-Fi_2.4\tmodem=2,Wi-Fi_2.4=1
        7\t10\t3\t0\tmodem,Wi-Fi_2.4\t-\tmodem=1
        12\t15\t3\t0\tWi-Fi_2.4\tmodem\tmodem=1,Wi-Fi_2.4=2

        """,
    }
  })
}

test "runs lists each run" with scenarios {
  with_tool(() => {
    expect run_command("runs sample") == CommandResult {
      stdout: "component\tstart\tend\n"
        + "radio\t4\t7\ncpu\t6\t9\ncpu\t12\t13\nradio\t17\t18\ncpu\t17\t18\n",
    }
  })
}

test "a run may end at a page's border, or cross it" with scenarios {
  night = "sleep-trace 1\nlength 4100\nsettle 3\ncomponent radio 35\ncomponent cpu 35\ndata\n"
    + ("##" + ".".repeat(4088) + "######")
    + (".".repeat(63) + "##" + ".".repeat(3935) + "#".repeat(96))
    + "##.."
    + ".#.#"
  with_tool(() => {
    expect run_command("runs -", input: night) == CommandResult {
      stdout: """
        component\tstart\tend
        radio\t0\t2
        cpu\t63\t65
        cpu\t4000\t4096
        radio\t4090\t4098
        cpu\t4097\t4098
        cpu\t4099\t4100

        """,
    }
  })
}

test "report sums up the night" with scenarios {
  with_tool(() => {
    expect run_command("report sample") == CommandResult { stdout: sample_report }
  })
}

test "report lists the ten longest spells, and the earlier ones in a tie" with scenarios {
  night = "sleep-trace 1\nlength 64\nsettle 1\ncomponent radio 35\ncomponent cpu 35\ndata\n"
    + "...#........###.......#........##............#........##........"
    + ".......##.....####........#.........#...##.......##...##......##"
  with_tool(() => {
    write_file("night", night)
    expect run_command("report night") == CommandResult {
      stdout: """
        A trace of 0:00:00.064, with a settling period of 1 ms

        asleep    0:00:00.029  45.3%
        settling  0:00:00.012  18.8%
        busy      0:00:00.023  35.9%

        component  runs         busy  started  prolonged     regained
        cpu           8  0:00:00.016        7          1  0:00:00.018
        radio         6  0:00:00.010        6          0  0:00:00.011

        Of 0:00:00.035 awake, 0:00:00.006 can't be regained by silencing one component.

        The 10 longest of 13 waking spells

                 at       length  started by  prolonged by
        0:00:00.012  0:00:00.007  radio       cpu
        0:00:00.007  0:00:00.003  cpu         -
        0:00:00.031  0:00:00.003  radio       -
        0:00:00.040  0:00:00.003  cpu         -
        0:00:00.049  0:00:00.003  cpu         -
        0:00:00.054  0:00:00.003  radio,cpu   -
        0:00:00.003  0:00:00.002  radio       -
        0:00:00.022  0:00:00.002  radio       -
        0:00:00.026  0:00:00.002  cpu         -
        0:00:00.036  0:00:00.002  cpu         -

        """,
    }
  })
}

test "report gives no percentages for a trace with no ticks" with scenarios {
  with_tool(() => {
    write_file("night", "sleep-trace 1\nlength 0\nsettle 2000\ncomponent cpu 35\ndata\n")
    expect run_command("report night") == CommandResult {
      stdout: """
        A trace of 0:00:00.000, with a settling period of 2,000 ms

        asleep    0:00:00.000  -
        settling  0:00:00.000  -
        busy      0:00:00.000  -

        component  runs         busy  started  prolonged     regained
        cpu           0  0:00:00.000        0          0  0:00:00.000

        Of 0:00:00.000 awake, 0:00:00.000 can't be regained by silencing one component.

        0 waking spells

        """,
    }
  })
}

test "report takes a trace with no ticks, and one with many spells" with scenarios {
  with_tool(() => {
    empty = "sleep-trace 1\nlength 0\nsettle 0\ncomponent cpu 35\ndata\n"
    expect run_command("report -", input: empty).stdout.ends_with("\n0 waking spells\n")

    restless = empty.replace("length 0", "length 2400") + ".#".repeat(1200)
    expect run_command("report -", input: restless).stdout
      .contains("The 10 longest of 1,200 waking")
  })
}

test "groups lists who holds the awake time, and what silencing them would regain" with scenarios {
  with_tool(() => {
    write_file("night", prolonged_once)
    expect run_command("groups night")
      == groups_result(["3\t7\tradio,cpu", "2\t2\tradio", "2\t2\tcpu", "2\t-\t(opening)"])

    write_file("night", shorter_than_settling)
    expect run_command("groups night") == groups_result(["3\t-\t(opening)"])

    write_file("night", hidden_by_radio)
    expect run_command("groups night --silence radio") == groups_result([
      "6\t9\tcpu,sensors",
      "5\t5\tgps",
      "3\t3\tcpu",
      "1\t6\tsensors,gps",
      "1\t16\tcpu,sensors,gps",
      "2\t-\t(opening)",
    ])
  })
}

test "groups breaks ties by size and then by the header, and sums up the rest" with scenarios {
  with_tool(() => {
    night = "sleep-trace 1\nlength 30\nsettle 1\n"
      + "component wifi 35\ncomponent cpu 35\ncomponent gps 35\ndata\n"
      + "#.......#...#.......#.....#..."
      + "....#...#.......#...#........."
      + "............#...#...#..##....."
    expect run_command("groups - --top 5", input: night) == groups_result([
      "3\t3\twifi",
      "3\t3\tgps",
      "2\t2\tcpu",
      "2\t7\twifi,cpu",
      "2\t8\twifi,gps",
      "4\t-\t(2 more)",
      "1\t-\t(opening)",
    ])

    expect run_command("groups - --top 6", input: night).stdout.contains("\t(1 more)\n")
    expect not run_command("groups - --top 7", input: night).stdout.contains("more")
  })
}

test "groups breaks a tie by the header, even among more than 64 components" with scenarios {
  var rng = random.new(1)
  pairs = [(64, 128), (1, 129), (64, 65), (63, 64), (1, 2), (128, 129), (0, 130)]
  busy = List.filled_by(131, c => pairs.map(((a, b)) => c == a or c == b))
  file = encode(edit rng, Night { settle: 0, busy })
  with_tool(() => {
    expect run_command("groups -", input: file) == groups_result([
      "1\t1\tc0,c130",
      "1\t1\tc1,c2",
      "1\t1\tc1,c129",
      "1\t1\tc63,c64",
      "1\t1\tc64,c65",
      "1\t1\tc64,c128",
      "1\t1\tc128,c129",
      "0\t-\t(opening)",
    ])
  })
}

test "silencing a component splits its spell, which others then start" with scenarios {
  with_tool(() => {
    expect run_command("spells --silence radio -", input: hidden_by_radio) == CommandResult {
      stdout: """
        start\tend\tbusy\tsettling\tstarted_by\tprolonged_by\tregained
        0\t2\t0\t2\t-\t-\t-
        5\t8\t1\t2\tcpu\t-\tcpu=3
        12\t19\t5\t2\tcpu,sensors\tgps\tgps=3
        22\t26\t2\t2\tcpu,sensors\t-\t-
        28\t30\t1\t1\tgps\t-\tgps=2

        """,
    }
  })
}

test "the report says what silencing regains, and keeps the silenced rows" with scenarios {
  with_tool(() => {
    write_file("night", hidden_by_radio)
    expect run_command("report night --silence sensors,cpu --silence sensors") == CommandResult {
      stdout: """
        A trace of 0:00:00.030, with a settling period of 2 ms
        Silencing cpu,sensors regains 0:00:00.004

        asleep    0:00:00.011  36.7%
        settling  0:00:00.005  16.7%
        busy      0:00:00.014  46.7%

        component  runs         busy  started  prolonged     regained
        radio         1  0:00:00.012        1          0  0:00:00.010
        gps           2  0:00:00.004        1          1  0:00:00.003
        cpu           0  0:00:00.000        0          0  0:00:00.000
        sensors       0  0:00:00.000        0          0  0:00:00.000

        Of 0:00:00.019 awake, 0:00:00.006 can't be regained by silencing one component.

        3 waking spells

                 at       length  started by  prolonged by
        0:00:00.004  0:00:00.015  radio       gps
        0:00:00.000  0:00:00.002  -           -
        0:00:00.028  0:00:00.002  gps         -

        """,
    }

    expect run_command("report night --silence gps,sensors,cpu,radio").stdout.lines()[1]
      == "Silencing radio,cpu,sensors,gps regains 0:00:00.021"
  })
}
