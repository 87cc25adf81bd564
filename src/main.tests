// Runs the real main on a simulated machine, for the tests in end_to_end/, and tests the command
// line itself.
import server/scenarios { CommandResult, run_command, start_command, write_file }
import ./end_to_end/drawn_nights { prolonged_twice, sample }
import ./end_to_end/plain_output { groups_result }

// Runs `scene` on a machine that has the tool, and the sample as the file "sample".
pub fn with_tool(scene: fn()) {
  scenarios.run(main, autostart: false, files: [("sample", sample)], scene)
}

// Runs `scene` on a machine that has `file` as "night", and a tool whose batches are of this size.
// No batch is less than a page, so a size of 1 gives each page a batch of its own.
pub fn with_night(file: [u8], batch_bytes: Size, scene: fn()) {
  scenarios.run(() => run_tool(batch_bytes), autostart: false, files: [("night", file)], scene)
}

pub const trace_commands: List<Text> = ["report", "spells", "runs", "groups"]

// These take --from and --to.
pub const part_commands: List<Text> = ["report", "groups"]

// These print as they read, so they may have printed some lines by the time that they're refused.
pub const streaming_commands: List<Text> = ["spells", "runs"]

test "the help shows groups and silencing" with scenarios {
  with_tool(() => {
    expect run_command("--help").stdout.contains("groups")
    expect run_command("--help").stdout.contains("--silence")
    expect run_command("groups --help").stdout.contains("--top N")
    for command in trace_commands {
      expect run_command("{command} --help").stdout.contains("--silence NAMES")
    }
  })
}

test "the help shows how to pick a part" with scenarios {
  with_tool(() => {
    expect run_command("--help").stdout.contains("H:MM:SS.mmm")
    for command in part_commands {
      help = run_command("{command} --help").stdout
      expect help.contains("--from TIME") and help.contains("--to TIME")
    }
  })
}

test "of an option that's given twice, the last counts" with scenarios {
  with_tool(() => {
    write_file("night", prolonged_twice)
    expect run_command("groups night --from 2 --from 8 --to 10 --to 18 --top 1 --top 2")
      == groups_result(["5\t5\tgps", "3\t8\tcpu,gps", "0\t-\t(opening)"])
    expect run_command("report night --from 8 --from 2 --to 18 --to 10")
      == run_command("report night --from 2 --to 10")
  })
}

test "a reader that goes away ends the tool with 141" with scenarios {
  with_tool(() => {
    process = start_command("runs sample")
    process.close_output()
    expect process.wait_for_exit(1m) == 141
  })
}

test "invent writes a trace that can be read, and repeats it for a seed" with scenarios {
  with_tool(() => {
    empty = run_command("invent --minutes 0").stdout
    expect run_command("report -", input: empty).stdout.starts_with("A trace of 0:00:00.000,")
    expect run_command("invent --minutes -1").exit_code == 2

    night = invented(70_000, 1)
    expect run_command("runs -", input: night).stdout.contains("\nsensors\t")
    expect night == invented(70_000, 1) and night != invented(70_000, 2)
  })
}

test "invent writes just the header for a night of no minutes" with scenarios {
  with_tool(() => {
    expect run_command("invent --minutes 0") == CommandResult {
      stdout: """
        sleep-trace 1
        length 0
        settle 2000
        component cpu 16-31
        component modem 128-135
        component wifi 4-7
        component bluetooth 2-3
        component gps 200-201
        component sensors 2-2
        component audio 64-79
        component screen 192-255
        data

        """,
    }
  })
}

fn invented(length: Size, seed: Int) -> List<u8> {
  var file = List<u8>()
  phone.record(length, seed, piece => file.extend(piece))
  file
}
