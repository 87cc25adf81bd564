// Worked examples of --from and --to.
import server/scenarios { CommandResult, run_command, write_file }
import ../main { with_tool }
import ./drawn_nights { prolonged_once, prolonged_twice, sample, sample_report, waking_in_pairs }
import ./plain_output { groups_result }

test "the report counts just a part, and says which" with scenarios {
  with_tool(() => {
    write_file("night", waking_in_pairs)
    expect run_command("report night --from 10 --to 30") == CommandResult {
      stdout: """
        A trace of 0:00:00.040, with a settling period of 2 ms
        From 0:00:00.010 to 0:00:00.030

        asleep    0:00:00.007  35.0%
        settling  0:00:00.004  20.0%
        busy      0:00:00.009  45.0%

        component  runs         busy  started  prolonged     regained
        radio         1  0:00:00.003        1          0  0:00:00.002
        cpu           2  0:00:00.005        1          1  0:00:00.002
        gps           1  0:00:00.004        1          0  0:00:00.002

        Of 0:00:00.013 awake, 0:00:00.007 can't be regained by silencing one component.

        2 waking spells

                 at       length  started by  prolonged by
        0:00:00.012  0:00:00.007  radio       cpu
        0:00:00.023  0:00:00.006  cpu,gps     -

        """,
    }

    expect run_command("report night --to 16") == CommandResult {
      stdout: """
        A trace of 0:00:00.040, with a settling period of 2 ms
        From 0:00:00.000 to 0:00:00.016

        asleep    0:00:00.005  31.3%
        settling  0:00:00.004  25.0%
        busy      0:00:00.007  43.8%

        component  runs         busy  started  prolonged     regained
        radio         2  0:00:00.005        2          0  0:00:00.003
        cpu           2  0:00:00.004        0          2  0:00:00.001
        gps           0  0:00:00.000        0          0  0:00:00.000

        Of 0:00:00.011 awake, 0:00:00.007 can't be regained by silencing one component.

        3 waking spells

                 at       length  started by  prolonged by
        0:00:00.004  0:00:00.005  radio       cpu
        0:00:00.012  0:00:00.004  radio       cpu
        0:00:00.000  0:00:00.002  -           -

        """,
    }
  })
}

test "groups counts just a part, which has no opening of its own" with scenarios {
  with_tool(() => {
    write_file("night", waking_in_pairs)
    expect run_command("groups --from 0:00:00.021 night") == groups_result([
      "4\t4\tgps",
      "4\t8\tcpu,gps",
      "3\t8\tradio,gps",
      "1\t1\tradio",
      "0\t-\t(opening)",
    ])

    expect run_command("groups night --from 1 --to 20 --top 2")
      == groups_result(["6\t12\tradio,cpu", "3\t3\tradio", "3\t-\t(1 more)", "1\t-\t(opening)"])

    // Both were last busy before the part, and still hold its start.
    expect run_command("groups night --from 7 --to 11")
      == groups_result(["1\t1\tcpu", "1\t2\tradio,cpu", "0\t-\t(opening)"])
  })
}

test "a part that's the whole trace only adds the report's line" with scenarios {
  with_tool(() => {
    expect run_command("report sample {each("--from 0", "--to 24")}") == CommandResult {
      stdout: sample_report.replace("2 ms\n", "2 ms\nFrom 0:00:00.000 to 0:00:00.024\n"),
    }
  })
}

test "a part may be given in seconds, and span two pages" with scenarios {
  screen = List.filled_by(5200, tick => 150 <= tick < 700 or 5050 <= tick < 5200)
  modem =
    List.filled_by(5200, tick => 600 <= tick < 650 or 2000 <= tick < 2040 or 4080 <= tick < 4130)
  var night =
    "sleep-trace 1\nlength 5200\nsettle 100\n" + "component screen 35\ncomponent modem 35\ndata\n"
  for is_busy in screen[..4096] + modem[..4096] + screen[4096..] + modem[4096..] {
    night.push(if is_busy { '#' } else { '.' })
  }

  with_tool(() => {
    write_file("night", night)
    expect run_command("report night --from 0:00:01 --to 0:00:05") == CommandResult {
      stdout: """
        A trace of 0:00:05.200, with a settling period of 100 ms
        From 0:00:01.000 to 0:00:05.000

        asleep    0:00:03.710  92.8%
        settling  0:00:00.200   5.0%
        busy      0:00:00.090   2.3%

        component  runs         busy  started  prolonged     regained
        modem         2  0:00:00.090        2          0  0:00:00.290
        screen        0  0:00:00.000        0          0  0:00:00.000

        Of 0:00:00.290 awake, 0:00:00.000 can't be regained by silencing one component.

        2 waking spells

                 at       length  started by  prolonged by
        0:00:04.080  0:00:00.150  modem       -
        0:00:02.000  0:00:00.140  modem       -

        """,
    }
  })
}

test "a part that begins while the phone is settling doesn't count that as sleep" with scenarios {
  with_tool(() => {
    expect run_command("report - --from 7 --to 11", input: waking_in_pairs) == CommandResult {
      stdout: """
        A trace of 0:00:00.040, with a settling period of 2 ms
        From 0:00:00.007 to 0:00:00.011

        asleep    0:00:00.002  50.0%
        settling  0:00:00.002  50.0%
        busy      0:00:00.000   0.0%

        component  runs         busy  started  prolonged     regained
        cpu           0  0:00:00.000        0          0  0:00:00.001
        radio         0  0:00:00.000        0          0  0:00:00.000
        gps           0  0:00:00.000        0          0  0:00:00.000

        Of 0:00:00.002 awake, 0:00:00.001 can't be regained by silencing one component.

        1 waking spell

                 at       length  started by  prolonged by
        0:00:00.007  0:00:00.002  -           -

        """,
    }
  })
}

test "a spell that's under way at --from names just those whose run reaches into the part"
    with scenarios {
  with_tool(() => {
    write_file("night", prolonged_once)
    expect run_command("report night --from 5") == CommandResult {
      stdout: """
        A trace of 0:00:00.012, with a settling period of 2 ms
        From 0:00:00.005 to 0:00:00.012

        asleep    0:00:00.001  14.3%
        settling  0:00:00.002  28.6%
        busy      0:00:00.004  57.1%

        component  runs         busy  started  prolonged     regained
        cpu           1  0:00:00.003        0          1  0:00:00.002
        radio         1  0:00:00.002        1          0  0:00:00.001

        Of 0:00:00.006 awake, 0:00:00.003 can't be regained by silencing one component.

        1 waking spell

                 at       length  started by  prolonged by
        0:00:00.005  0:00:00.006  radio       cpu

        """,
    }

    expect run_command("report night --from 7") == CommandResult {
      stdout: """
        A trace of 0:00:00.012, with a settling period of 2 ms
        From 0:00:00.007 to 0:00:00.012

        asleep    0:00:00.001  20.0%
        settling  0:00:00.002  40.0%
        busy      0:00:00.002  40.0%

        component  runs         busy  started  prolonged     regained
        cpu           1  0:00:00.002        0          1  0:00:00.002
        radio         0  0:00:00.000        0          0  0:00:00.000

        Of 0:00:00.004 awake, 0:00:00.002 can't be regained by silencing one component.

        1 waking spell

                 at       length  started by  prolonged by
        0:00:00.007  0:00:00.004  -           cpu

        """,
    }

    expect run_command("report - --from 9", input: prolonged_twice) == CommandResult {
      stdout: """
        A trace of 0:00:00.020, with a settling period of 2 ms
        From 0:00:00.009 to 0:00:00.020

        asleep    0:00:00.002  18.2%
        settling  0:00:00.004  36.4%
        busy      0:00:00.005  45.5%

        component  runs         busy  started  prolonged     regained
        gps           2  0:00:00.005        1          1  0:00:00.007
        radio         0  0:00:00.000        0          0  0:00:00.000
        cpu           0  0:00:00.000        0          0  0:00:00.000

        Of 0:00:00.009 awake, 0:00:00.002 can't be regained by silencing one component.

        2 waking spells

                 at       length  started by  prolonged by
        0:00:00.009  0:00:00.006  -           gps
        0:00:00.017  0:00:00.003  gps         -

        """,
    }
  })
}

test "silencing regains the sleep in the part" with scenarios {
  with_tool(() => {
    ran = run_command("report - --silence cpu --to 0:00:00.030 --from 10", input: waking_in_pairs)
    expect ran == CommandResult {
      stdout: """
        A trace of 0:00:00.040, with a settling period of 2 ms
        From 0:00:00.010 to 0:00:00.030
        Silencing cpu regains 0:00:00.002

        asleep    0:00:00.009  45.0%
        settling  0:00:00.004  20.0%
        busy      0:00:00.007  35.0%

        component  runs         busy  started  prolonged     regained
        gps           1  0:00:00.004        1          0  0:00:00.006
        radio         1  0:00:00.003        1          0  0:00:00.005
        cpu           0  0:00:00.000        0          0  0:00:00.000

        Of 0:00:00.011 awake, 0:00:00.000 can't be regained by silencing one component.

        2 waking spells

                 at       length  started by  prolonged by
        0:00:00.023  0:00:00.006  gps         -
        0:00:00.012  0:00:00.005  radio       -

        """,
    }
  })
}
