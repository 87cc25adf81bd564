// These tests run the real main on a simulated machine.
import random
import server/scenarios { CommandResult, run_command, start_command, write_file }
import ./plain { Night }
import ./end_to_end/drawn_nights {
  hidden_by_radio, prolonged_once, prolonged_twice, sample, sample_report, shorter_than_settling,
  waking_in_pairs,
}
import ./end_to_end/plain_output { groups_result }
import ./end_to_end/random_nights { encode }

const sample_spells = """
  start\tend\tbusy\tsettling\tstarted_by\tprolonged_by\tregained
  0\t2\t0\t2\t-\t-\t-
  4\t11\t5\t2\tradio\tcpu\tradio=2,cpu=2
  12\t15\t1\t2\tcpu\t-\tcpu=3
  17\t20\t1\t2\tradio,cpu\t-\t-

  """

// Runs `scene` on a machine that has the tool, and the sample as the file "sample".
pub fn with_tool(scene: fn()) {
  scenarios.run(main, autostart: false, files: [("sample", sample)], scene)
}

// Runs `scene` on a machine that has `file` as "night", and a tool whose batches are of this size.
// No batch is less than a page, so a size of 1 gives each page a batch of its own.
pub fn with_night(file: [u8], batch_bytes: Size, scene: fn()) {
  scenarios.run(() => run_tool(batch_bytes), autostart: false, files: [("night", file)], scene)
}

test "spells lists each spell, from a file or standard input" with scenarios {
  with_tool(() => {
    expect run_command("spells sample") == CommandResult { stdout: sample_spells }
    expect run_command("spells -", input: sample) == CommandResult { stdout: sample_spells }
  })
}

test "runs lists each run" with scenarios {
  with_tool(() => {
    expect run_command("runs sample") == CommandResult {
      stdout: "component\tstart\tend\n"
        + "radio\t4\t7\ncpu\t6\t9\ncpu\t12\t13\nradio\t17\t18\ncpu\t17\t18\n",
    }
  })
}

test "report sums up the night" with scenarios {
  with_tool(() => {
    expect run_command("report sample") == CommandResult { stdout: sample_report }
  })
}

test "report takes a trace with no ticks, and one with many spells" with scenarios {
  with_tool(() => {
    empty = "sleep-trace 1\nlength 0\nsettle 0\ncomponent cpu 35\ndata\n"
    expect run_command("report -", input: empty).stdout.ends_with("\n0 waking spells\n")

    restless = empty.replace("length 0", "length 2400") + ".#".repeat(1200)
    expect run_command("report -", input: restless).stdout
      .contains("The 10 longest of 1,200 waking")
  })
}

test "invent writes a trace that can be read, and repeats it for a seed" with scenarios {
  with_tool(() => {
    empty = run_command("invent --minutes 0").stdout
    expect run_command("report -", input: empty).stdout.starts_with("A trace of 0:00:00.000,")
    expect run_command("invent --minutes -1").exit_code == 2

    night = invented(70_000, 1)
    expect run_command("runs -", input: night).stdout.contains("\nsensors\t")
    expect night == invented(70_000, 1) and night != invented(70_000, 2)
  })
}

fn invented(length: Size, seed: Int) -> List<u8> {
  var file = List<u8>()
  phone.record(length, seed, piece => file.extend(piece))
  file
}

test "silencing a component splits its spell, which others then start" with scenarios {
  with_tool(() => {
    expect run_command("spells --silence radio -", input: hidden_by_radio) == CommandResult {
      stdout: """
        start\tend\tbusy\tsettling\tstarted_by\tprolonged_by\tregained
        0\t2\t0\t2\t-\t-\t-
        5\t8\t1\t2\tcpu\t-\tcpu=3
        12\t19\t5\t2\tcpu,sensors\tgps\tgps=3
        22\t26\t2\t2\tcpu,sensors\t-\t-
        28\t30\t1\t1\tgps\t-\tgps=2

        """,
    }
  })
}

test "the report says what silencing regains, and keeps the silenced rows" with scenarios {
  with_tool(() => {
    write_file("night", hidden_by_radio)
    expect run_command("report night --silence sensors,cpu --silence sensors") == CommandResult {
      stdout: """
        A trace of 0:00:00.030, with a settling period of 2 ms
        Silencing cpu,sensors regains 0:00:00.004

        asleep    0:00:00.011  36.7%
        settling  0:00:00.005  16.7%
        busy      0:00:00.014  46.7%

        component  runs         busy  started  prolonged     regained
        radio         1  0:00:00.012        1          0  0:00:00.010
        gps           2  0:00:00.004        1          1  0:00:00.003
        cpu           0  0:00:00.000        0          0  0:00:00.000
        sensors       0  0:00:00.000        0          0  0:00:00.000

        Of 0:00:00.019 awake, 0:00:00.006 can't be regained by silencing one component.

        3 waking spells

                 at       length  started by  prolonged by
        0:00:00.004  0:00:00.015  radio       gps
        0:00:00.000  0:00:00.002  -           -
        0:00:00.028  0:00:00.002  gps         -

        """,
    }

    expect run_command("report night --silence gps,sensors,cpu,radio").stdout.lines()[1]
      == "Silencing radio,cpu,sensors,gps regains 0:00:00.021"
  })
}

test "groups lists who holds the awake time, and what silencing them would regain" with scenarios {
  with_tool(() => {
    write_file("night", prolonged_once)
    expect run_command("groups night")
      == groups_result(["3\t7\tradio,cpu", "2\t2\tradio", "2\t2\tcpu", "2\t-\t(opening)"])

    write_file("night", shorter_than_settling)
    expect run_command("groups night") == groups_result(["3\t-\t(opening)"])

    write_file("night", hidden_by_radio)
    expect run_command("groups night --silence radio") == groups_result([
      "6\t9\tcpu,sensors",
      "5\t5\tgps",
      "3\t3\tcpu",
      "1\t6\tsensors,gps",
      "1\t16\tcpu,sensors,gps",
      "2\t-\t(opening)",
    ])
  })
}

test "groups breaks ties by size and then by the header, and sums up the rest" with scenarios {
  with_tool(() => {
    night = "sleep-trace 1\nlength 30\nsettle 1\n"
      + "component wifi 35\ncomponent cpu 35\ncomponent gps 35\ndata\n"
      + "#.......#...#.......#.....#..."
      + "....#...#.......#...#........."
      + "............#...#...#..##....."
    expect run_command("groups - --top 5", input: night) == groups_result([
      "3\t3\twifi",
      "3\t3\tgps",
      "2\t2\tcpu",
      "2\t7\twifi,cpu",
      "2\t8\twifi,gps",
      "4\t-\t(2 more)",
      "1\t-\t(opening)",
    ])

    expect run_command("groups - --top 6", input: night).stdout.contains("\t(1 more)\n")
    expect not run_command("groups - --top 7", input: night).stdout.contains("more")
  })
}

test "groups breaks a tie by the header, even among more than 64 components" with scenarios {
  var rng = random.new(1)
  pairs = [(64, 128), (1, 129), (64, 65), (63, 64), (1, 2), (128, 129), (0, 130)]
  busy = List.filled_by(131, c => pairs.map(((a, b)) => c == a or c == b))
  file = encode(edit rng, Night { settle: 0, busy })
  with_tool(() => {
    expect run_command("groups -", input: file) == groups_result([
      "1\t1\tc0,c130",
      "1\t1\tc1,c2",
      "1\t1\tc1,c129",
      "1\t1\tc63,c64",
      "1\t1\tc64,c65",
      "1\t1\tc64,c128",
      "1\t1\tc128,c129",
      "0\t-\t(opening)",
    ])
  })
}

test "the help shows groups and silencing" with scenarios {
  with_tool(() => {
    expect run_command("--help").stdout.contains("groups")
    expect run_command("--help").stdout.contains("--silence")
    expect run_command("groups --help").stdout.contains("--top N")
    for command in trace_commands {
      expect run_command("{command} --help").stdout.contains("--silence NAMES")
    }
  })
}

pub const trace_commands: List<Text> = ["report", "spells", "runs", "groups"]

// These take --from and --to.
pub const part_commands: List<Text> = ["report", "groups"]

// These print as they read, so they may have printed some lines by the time that they're refused.
pub const streaming_commands: List<Text> = ["spells", "runs"]

test "groups counts just a part, which has no opening of its own" with scenarios {
  with_tool(() => {
    write_file("night", waking_in_pairs)
    expect run_command("groups --from 0:00:00.021 night") == groups_result([
      "4\t4\tgps",
      "4\t8\tcpu,gps",
      "3\t8\tradio,gps",
      "1\t1\tradio",
      "0\t-\t(opening)",
    ])

    expect run_command("groups night --from 1 --to 20 --top 2")
      == groups_result(["6\t12\tradio,cpu", "3\t3\tradio", "3\t-\t(1 more)", "1\t-\t(opening)"])

    // Both were last busy before the part, and still hold its start.
    expect run_command("groups night --from 7 --to 11")
      == groups_result(["1\t1\tcpu", "1\t2\tradio,cpu", "0\t-\t(opening)"])
  })
}

test "the report counts just a part, and says which" with scenarios {
  with_tool(() => {
    write_file("night", waking_in_pairs)
    expect run_command("report night --from 10 --to 30") == CommandResult {
      stdout: """
        A trace of 0:00:00.040, with a settling period of 2 ms
        From 0:00:00.010 to 0:00:00.030

        asleep    0:00:00.007  35.0%
        settling  0:00:00.004  20.0%
        busy      0:00:00.009  45.0%

        component  runs         busy  started  prolonged     regained
        radio         1  0:00:00.003        1          0  0:00:00.002
        cpu           2  0:00:00.005        1          1  0:00:00.002
        gps           1  0:00:00.004        1          0  0:00:00.002

        Of 0:00:00.013 awake, 0:00:00.007 can't be regained by silencing one component.

        2 waking spells

                 at       length  started by  prolonged by
        0:00:00.012  0:00:00.007  radio       cpu
        0:00:00.023  0:00:00.006  cpu,gps     -

        """,
    }

    expect run_command("report night --to 16") == CommandResult {
      stdout: """
        A trace of 0:00:00.040, with a settling period of 2 ms
        From 0:00:00.000 to 0:00:00.016

        asleep    0:00:00.005  31.3%
        settling  0:00:00.004  25.0%
        busy      0:00:00.007  43.8%

        component  runs         busy  started  prolonged     regained
        radio         2  0:00:00.005        2          0  0:00:00.003
        cpu           2  0:00:00.004        0          2  0:00:00.001
        gps           0  0:00:00.000        0          0  0:00:00.000

        Of 0:00:00.011 awake, 0:00:00.007 can't be regained by silencing one component.

        3 waking spells

                 at       length  started by  prolonged by
        0:00:00.004  0:00:00.005  radio       cpu
        0:00:00.012  0:00:00.004  radio       cpu
        0:00:00.000  0:00:00.002  -           -

        """,
    }
  })
}

test "silencing regains the sleep in the part" with scenarios {
  with_tool(() => {
    ran = run_command("report - --silence cpu --to 0:00:00.030 --from 10", input: waking_in_pairs)
    expect ran == CommandResult {
      stdout: """
        A trace of 0:00:00.040, with a settling period of 2 ms
        From 0:00:00.010 to 0:00:00.030
        Silencing cpu regains 0:00:00.002

        asleep    0:00:00.009  45.0%
        settling  0:00:00.004  20.0%
        busy      0:00:00.007  35.0%

        component  runs         busy  started  prolonged     regained
        gps           1  0:00:00.004        1          0  0:00:00.006
        radio         1  0:00:00.003        1          0  0:00:00.005
        cpu           0  0:00:00.000        0          0  0:00:00.000

        Of 0:00:00.011 awake, 0:00:00.000 can't be regained by silencing one component.

        2 waking spells

                 at       length  started by  prolonged by
        0:00:00.023  0:00:00.006  gps         -
        0:00:00.012  0:00:00.005  radio       -

        """,
    }
  })
}

test "a part may be given in seconds, and span two pages" with scenarios {
  screen = List.filled_by(5200, tick => 150 <= tick < 700 or 5050 <= tick < 5200)
  modem =
    List.filled_by(5200, tick => 600 <= tick < 650 or 2000 <= tick < 2040 or 4080 <= tick < 4130)
  var night =
    "sleep-trace 1\nlength 5200\nsettle 100\n" + "component screen 35\ncomponent modem 35\ndata\n"
  for is_busy in screen[..4096] + modem[..4096] + screen[4096..] + modem[4096..] {
    night.push(if is_busy { '#' } else { '.' })
  }

  with_tool(() => {
    write_file("night", night)
    expect run_command("report night --from 0:00:01 --to 0:00:05") == CommandResult {
      stdout: """
        A trace of 0:00:05.200, with a settling period of 100 ms
        From 0:00:01.000 to 0:00:05.000

        asleep    0:00:03.710  92.8%
        settling  0:00:00.200   5.0%
        busy      0:00:00.090   2.3%

        component  runs         busy  started  prolonged     regained
        modem         2  0:00:00.090        2          0  0:00:00.290
        screen        0  0:00:00.000        0          0  0:00:00.000

        Of 0:00:00.290 awake, 0:00:00.000 can't be regained by silencing one component.

        2 waking spells

                 at       length  started by  prolonged by
        0:00:04.080  0:00:00.150  modem       -
        0:00:02.000  0:00:00.140  modem       -

        """,
    }
  })
}

test "a part that begins while the phone is settling doesn't count that as sleep" with scenarios {
  with_tool(() => {
    expect run_command("report - --from 7 --to 11", input: waking_in_pairs) == CommandResult {
      stdout: """
        A trace of 0:00:00.040, with a settling period of 2 ms
        From 0:00:00.007 to 0:00:00.011

        asleep    0:00:00.002  50.0%
        settling  0:00:00.002  50.0%
        busy      0:00:00.000   0.0%

        component  runs         busy  started  prolonged     regained
        cpu           0  0:00:00.000        0          0  0:00:00.001
        radio         0  0:00:00.000        0          0  0:00:00.000
        gps           0  0:00:00.000        0          0  0:00:00.000

        Of 0:00:00.002 awake, 0:00:00.001 can't be regained by silencing one component.

        1 waking spell

                 at       length  started by  prolonged by
        0:00:00.007  0:00:00.002  -           -

        """,
    }
  })
}

test "a part that's the whole trace only adds the report's line" with scenarios {
  with_tool(() => {
    expect run_command("report sample {each("--from 0", "--to 24")}") == CommandResult {
      stdout: sample_report.replace("2 ms\n", "2 ms\nFrom 0:00:00.000 to 0:00:00.024\n"),
    }
  })
}

test "a spell that's under way at --from names just those whose run reaches into the part"
    with scenarios {
  with_tool(() => {
    write_file("night", prolonged_once)
    expect run_command("report night --from 5") == CommandResult {
      stdout: """
        A trace of 0:00:00.012, with a settling period of 2 ms
        From 0:00:00.005 to 0:00:00.012

        asleep    0:00:00.001  14.3%
        settling  0:00:00.002  28.6%
        busy      0:00:00.004  57.1%

        component  runs         busy  started  prolonged     regained
        cpu           1  0:00:00.003        0          1  0:00:00.002
        radio         1  0:00:00.002        1          0  0:00:00.001

        Of 0:00:00.006 awake, 0:00:00.003 can't be regained by silencing one component.

        1 waking spell

                 at       length  started by  prolonged by
        0:00:00.005  0:00:00.006  radio       cpu

        """,
    }

    expect run_command("report night --from 7") == CommandResult {
      stdout: """
        A trace of 0:00:00.012, with a settling period of 2 ms
        From 0:00:00.007 to 0:00:00.012

        asleep    0:00:00.001  20.0%
        settling  0:00:00.002  40.0%
        busy      0:00:00.002  40.0%

        component  runs         busy  started  prolonged     regained
        cpu           1  0:00:00.002        0          1  0:00:00.002
        radio         0  0:00:00.000        0          0  0:00:00.000

        Of 0:00:00.004 awake, 0:00:00.002 can't be regained by silencing one component.

        1 waking spell

                 at       length  started by  prolonged by
        0:00:00.007  0:00:00.004  -           cpu

        """,
    }

    expect run_command("report - --from 9", input: prolonged_twice) == CommandResult {
      stdout: """
        A trace of 0:00:00.020, with a settling period of 2 ms
        From 0:00:00.009 to 0:00:00.020

        asleep    0:00:00.002  18.2%
        settling  0:00:00.004  36.4%
        busy      0:00:00.005  45.5%

        component  runs         busy  started  prolonged     regained
        gps           2  0:00:00.005        1          1  0:00:00.007
        radio         0  0:00:00.000        0          0  0:00:00.000
        cpu           0  0:00:00.000        0          0  0:00:00.000

        Of 0:00:00.009 awake, 0:00:00.002 can't be regained by silencing one component.

        2 waking spells

                 at       length  started by  prolonged by
        0:00:00.009  0:00:00.006  -           gps
        0:00:00.017  0:00:00.003  gps         -

        """,
    }
  })
}

test "of an option that's given twice, the last counts" with scenarios {
  with_tool(() => {
    write_file("night", prolonged_twice)
    expect run_command("groups night --from 2 --from 8 --to 10 --to 18 --top 1 --top 2")
      == groups_result(["5\t5\tgps", "3\t8\tcpu,gps", "0\t-\t(opening)"])
    expect run_command("report night --from 8 --from 2 --to 18 --to 10")
      == run_command("report night --from 2 --to 10")
  })
}

test "the help shows how to pick a part" with scenarios {
  with_tool(() => {
    expect run_command("--help").stdout.contains("H:MM:SS.mmm")
    for command in part_commands {
      help = run_command("{command} --help").stdout
      expect help.contains("--from TIME") and help.contains("--to TIME")
    }
  })
}

test "a reader that goes away ends the tool with 141" with scenarios {
  with_tool(() => {
    process = start_command("runs sample")
    process.close_output()
    expect process.wait_for_exit(1m) == 141
  })
}
