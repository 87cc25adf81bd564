// These tests run the real main on a simulated machine.
import server/scenarios { CommandResult, run_command, start_command }

// Has every part of the format, apart from a second page. The radio has two quiet states.
const sample = """
  sleep-trace 1
  length 24
  settle 2
  component radio 65-90
  component cpu 35
  data
  ....ABB..,,,.....C............###...#....#......
  """

const sample_spells = """
  start\tend\tbusy\tsettling\tstarted_by\tprolonged_by\tregained
  0\t2\t0\t2\t-\t-\t-
  4\t11\t5\t2\tradio\tcpu\tradio=2,cpu=2
  12\t15\t1\t2\tcpu\t-\tcpu=3
  17\t20\t1\t2\tradio,cpu\t-\t-

  """

fn with_tool(scene: fn()) {
  scenarios.run(main, autostart: false, files: [("sample", sample)], scene)
}

test "spells lists each spell, from a file or standard input" with scenarios {
  with_tool(() => {
    expect run_command("spells sample") == CommandResult { stdout: sample_spells }
    expect run_command("spells -", input: sample) == CommandResult { stdout: sample_spells }
  })
}

test "runs lists each run" with scenarios {
  with_tool(() => {
    expect run_command("runs sample") == CommandResult {
      stdout: "component\tstart\tend\n"
        + "radio\t4\t7\ncpu\t6\t9\ncpu\t12\t13\nradio\t17\t18\ncpu\t17\t18\n",
    }
  })
}

const sample_report = """
  A trace of 0:00:00.024, with a settling period of 2 ms

  asleep    0:00:00.009  37.5%
  settling  0:00:00.008  33.3%
  busy      0:00:00.007  29.2%

  component  runs         busy  started  prolonged     regained
  cpu           3  0:00:00.005        2          1  0:00:00.005
  radio         2  0:00:00.004        2          0  0:00:00.002

  Of 0:00:00.015 awake, 0:00:00.008 can't be regained by silencing one component.

  4 waking spells

           at       length  started by  prolonged by
  0:00:00.004  0:00:00.007  radio       cpu
  0:00:00.012  0:00:00.003  cpu         -
  0:00:00.017  0:00:00.003  radio,cpu   -
  0:00:00.000  0:00:00.002  -           -

  """

test "report sums up the night" with scenarios {
  with_tool(() => {
    expect run_command("report sample") == CommandResult { stdout: sample_report }
  })
}

test "report takes a trace with no ticks, and one with many spells" with scenarios {
  with_tool(() => {
    empty = "sleep-trace 1\nlength 0\nsettle 0\ncomponent cpu 35\ndata\n"
    expect run_command("report -", input: empty).stdout.ends_with("\n0 waking spells\n")

    restless = empty.replace("length 0", "length 2400") + ".#".repeat(1200)
    expect run_command("report -", input: restless).stdout
      .contains("The 10 longest of 1,200 waking")
  })
}

fn expect_refusal(input: [u8], message: Str) {
  for command in ["report", "spells", "runs"] {
    ran = run_command("{command} -", input: input)
    expect ran.exit_code == 1 and ran.stderr == "broken-sleep: {message}\n"
    if command == "report" { expect ran.stdout == "" }
  }
}

test "a damaged trace is refused, with the reason" with scenarios {
  with_tool(() => {
    expect_refusal("", "this isn't a trace, as its first line isn't \"sleep-trace 1\"")
    expect_refusal(sample.replace("cpu", "radio"), "line 5: two components have this name")
    expect_refusal(sample[..sample.size - 1], "the trace is cut short, after 0 of 24 ms")
    expect_refusal(sample + ".", "there are bytes left over after the trace's 24 ms")
    expect_refusal(
      sample.replace("24", "{1 << 56}") + ".".repeat(8192),
      "the trace is cut short, after 4096 of {1 << 56} ms",
    )
  })
}

test "a trace is refused wherever it's cut" with scenarios {
  with_tool(() => {
    for size in 0..sample.size {
      expect run_command("runs -", input: sample[..size]).exit_code == 1
    }
  })
}

test "a wrong command line or a missing file exits with 2" with scenarios {
  with_tool(() => {
    expect run_command("runs x")
      == CommandResult { exit_code: 2, stderr: "broken-sleep: \"x\": no such file or folder\n" }
    expect run_command("runs").exit_code == 2
    expect run_command("--help").stdout.contains("usage")
  })
}

test "a reader that goes away ends the tool with 141" with scenarios {
  with_tool(() => {
    process = start_command("runs sample")
    process.close_output()
    expect process.wait_for_exit(1m) == 141
  })
}
