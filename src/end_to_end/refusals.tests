// What the tool refuses, and what it says: first a wrong command line, then a wrong name or part,
// and then a damaged trace. changing_files.tests has the files that change.
import random
import server/scenarios { CommandResult, run_command, start_command, write_file }
import ../main { part_commands, streaming_commands, trace_commands, with_night, with_tool }
import ../plain { Night }
import ./drawn_nights { hidden_by_radio, prolonged_once, prolonged_twice, sample, waking_in_pairs }
import ./random_nights { TraceLength, encode, random_night }

test "a wrong command line or a missing file exits with 2" with scenarios {
  with_tool(() => {
    expect run_command("runs x")
      == CommandResult { exit_code: 2, stderr: "broken-sleep: \"x\": no such file or folder\n" }
    expect run_command("runs").exit_code == 2
    expect run_command("--help").stdout.contains("usage")
  })
}

test "groups lists from 1 to 10,000" with scenarios {
  with_tool(() => {
    for top in ["1", "10000"] {
      expect run_command("groups sample --top {top}").exit_code == 0
    }

    for top in ["0", "-1", "10001", "1.5", "x", "", "99999999999999999999"] {
      ran = run_command("groups sample --top={top}")
      expect ran.exit_code == 2 and ran.stdout == ""
    }
  })
}

test "a wrong --top is named in the message" with scenarios {
  with_tool(() => {
    ran = run_command("groups - --top 0", input: prolonged_once)
    expect ran.exit_code == 2 and ran.stdout == "" and ran.stderr.contains("--top")
  })
}

test "a wrong TIME is refused before the trace is opened" with scenarios {
  with_tool(() => {
    for command in part_commands {
      for option in ["--from=", "--from -1", "--from 0:0:01", "--to 1.5", "--to 0:00:60"] {
        ran = run_command("{command} missing {option}")
        expect ran.exit_code == 2 and ran.stdout == "" and ran.stderr.contains("H:MM:SS.mmm")
      }
    }
  })
}

test "spells and runs take no part" with scenarios {
  with_tool(() => {
    ran = run_command("{each("spells", "runs")} sample {each("--from", "--to")} 10")
    expect ran.exit_code == 2 and ran.stdout == "" and ran.stderr.contains("unknown option")
  })
}

test "an unknown or empty name prints nothing, and exits with 2" with scenarios {
  with_tool(
    () => for command in trace_commands {
      expect run_command("{command} - --silence cpu,modem,Radio", input: hidden_by_radio)
        == CommandResult {
          exit_code: 2,
          stderr: "broken-sleep: the trace has no component named modem\n",
        }

      for names in ["", ",", "cpu,", ",cpu", "cpu,,radio", "cpu --silence="] {
        ran = run_command("{command} sample --silence={names}")
        expect ran.exit_code == 2 and ran.stdout == "" and ran.stderr.contains("has an empty name")
      }
    }
  )
}

test "an unknown name is reported after a damaged header, and before damaged pages" with scenarios {
  with_tool(
    () => for command in trace_commands {
      write_file("bad_header", sample.replace("settle", "settle?"))
      write_file("bad_pages", sample + ".")
      expect run_command("{command} bad_header --silence modem").exit_code == 1
      expect run_command("{command} bad_pages --silence modem").exit_code == 2
      expect run_command("{command} bad_pages --silence radio,cpu").exit_code == 1
    }
  )
}

fn expect_wrong_part(options: Str, message: Str, input: Str = waking_in_pairs) {
  for command in part_commands {
    expect run_command("{command} - {options}", input: input)
      == CommandResult { exit_code: 2, stderr: "broken-sleep: {message}\n" }
  }
}

test "a part that's empty, backwards or too long prints nothing, and exits with 2" with scenarios {
  with_tool(() => {
    expect_wrong_part("--from 10 --to 41", "the part goes past the trace's 40 ms")
    expect_wrong_part("--from 41", "the part goes past the trace's 40 ms")
    expect_wrong_part("--from 40", "the part from 40 to 40 ms is empty or backwards")
    expect_wrong_part("--to 0", "the part from 0 to 0 ms is empty or backwards")
    expect_wrong_part("--from 30 --to 10", "the part from 30 to 10 ms is empty or backwards")

    empty = "sleep-trace 1\nlength 0\nsettle 0\ncomponent cpu 35\ndata\n"
    expect_wrong_part("--from 0", "the part from 0 to 0 ms is empty or backwards", empty)
  })
}

test "a wrong part is reported after a damaged header or a name, and before damaged pages"
    with scenarios {
  with_tool(() => {
    expect_wrong_part("--to 41", "the part goes past the trace's 40 ms", waking_in_pairs + ".")
    expect_wrong_part("--to 41 --silence modem", "the trace has no component named modem")
    for command in part_commands {
      expect run_command("{command} - --to 0", input: sample.replace("data", "?")).exit_code == 1
    }
  })
}

fn expect_refusal(input: [u8], message: Str) {
  write_file("damaged", input)
  for command in trace_commands {
    ran = run_command("{command} -", input: input)
    expect ran.exit_code == 1 and ran.stderr == "broken-sleep: {message}\n"
    if not streaming_commands.has(command) { expect ran.stdout == "" }
    expect run_command("{command} damaged") == ran
  }
}

test "a damaged trace is refused, with the reason" with scenarios {
  with_tool(() => {
    expect_refusal("", "this isn't a trace, as its first line isn't \"sleep-trace 1\"")
    expect_refusal(sample.replace("cpu", "radio"), "line 5: two components have this name")
    expect_refusal(sample[..sample.size - 1], "the trace is cut short, after 0 of 24 ms")
    expect_refusal(sample + ".", "there are bytes left over after the trace's 24 ms")
    expect_refusal(
      sample.replace("24", "{1 << 56}") + ".".repeat(8192),
      "the trace is cut short, after 4096 of {1 << 56} ms",
    )
  })
}

test "a file that doesn't change is listed, or refused for its damage" with scenarios {
  with_tool(() => {
    write_file("night", prolonged_twice)
    expect run_command("runs night") == CommandResult {
      stdout: "component\tstart\tend\nradio\t4\t6\ncpu\t5\t9\ngps\t8\t13\ngps\t17\t18\n",
    }

    expect_refusal(
      prolonged_twice[..prolonged_twice.size - 1],
      "the trace is cut short, after 0 of 20 ms",
    )
    expect_refusal(prolonged_twice + ".", "there are bytes left over after the trace's 20 ms")
  })
}

test "a name that's repeated further down is refused at that line" with scenarios {
  night = "sleep-trace 1\nlength 4\nsettle 2\n"
    + "component radio 35\ncomponent cpu 35\ncomponent radio 36\ndata\n.#....#....."
  with_tool(() => {
    expect_refusal(night, "line 6: two components have this name")
    expect run_command("spells -", input: night).stdout == ""
  })
}

test "a header's last line feed can't be cut off, even if no pages follow" with scenarios {
  with_tool(() => {
    expect_refusal(
      "sleep-trace 1\nlength 0\nsettle 0\ncomponent cpu 35\ndata",
      "line 5: the trace ends inside its header",
    )
    expect_refusal("sleep-trace 1\nlength 1", "line 2: the trace ends inside its header")
  })
}

test "a header that has lost its last line is refused at that line" with scenarios {
  with_tool(() => {
    expect_refusal(
      sample.replace("data\n", ""),
      "line 6: expected \"component NAME STATES\", or \"data\" after the last one",
    )
  })
}

// Whether a header that begins like this could go on with any number of this byte. A name may be of
// any length, and a number may begin with zeros.
fn may_repeat(head: Str, byte: u8) -> Bool {
  line = head.split('\n').last() else panic("a split has a part")
  match line.split(' ').list() {
    ["component", name] =>
      byte.is_letter() or (not name.is_empty() and (byte.is_digit() or "_.-".has(byte)))
    [_] => false
    else => byte == '0' and line.trim_chars("0").bytes.last() is some(' ' | ',' | '-')
  }
}

// The input is never closed, so a tool that read on past the damage would wait for ever.
fn expect_prompt_refusals(state: u8) {
  head = "sleep-trace 1\nlength 24\nsettle 0\ncomponent radio 0-9,65\ncomponent cpu 35\ndata\n"
  with_tool(() => {
    for size in 0..head.size {
      process = start_command("report -")
      process.type_bytes(concat([head[..size], List.filled(64, state)]))
      if may_repeat(head[..size], state) { process.type_text("#") }
      expect process.wait_for_exit(1m) == 1 and process.stdout() == ""
    }
  })
}

test "wherever a header breaks off, the pages that follow aren't read" (state: u8) with scenarios {
  expect_prompt_refusals(state)
}

test "the pages after a broken header aren't read, even if they look like more of it"
    with scenarios {
  expect_prompt_refusals(each(0, '\n', ' ', ',', '-', '.', '0', '1', 'a'))
}

test "a trace is refused wherever it's cut" with scenarios {
  with_tool(() => {
    for size in 0..sample.size {
      expect run_command("runs -", input: sample[..size]).exit_code == 1
    }
  })
}

test "groups prints nothing for a silenced trace that's cut short" with scenarios {
  with_tool(() => {
    write_file("night", hidden_by_radio[..hidden_by_radio.size - 1])
    ran = run_command("groups night --silence gps")
    expect ran.exit_code == 1 and ran.stdout == ""
  })
}

test "spells and runs are printed as they're read, before any damage is found" with scenarios {
  with_tool(() => {
    cut = "sleep-trace 1\nlength 5000\nsettle 0\ncomponent cpu 35\ndata\n.#" + ".".repeat(4500)
    (spells, runs) = (run_command("spells -", input: cut), run_command("runs -", input: cut))
    expect spells.exit_code == 1 and spells.stdout.ends_with("\n1\t2\t1\t0\tcpu\t-\tcpu=1\n")
    expect runs.exit_code == 1 and runs.stdout == "component\tstart\tend\ncpu\t1\t2\n"
  })
}

test "no spell is printed from a page that's cut short" with scenarios {
  cut = "sleep-trace 1\nlength 4200\nsettle 2\ncomponent cpu 35\ndata\n"
    + (".".repeat(10) + "###" + ".".repeat(4137) + "#".repeat(10) + ".".repeat(20))
  with_tool(() => {
    expect run_command("spells -", input: cut) == CommandResult {
      exit_code: 1,
      stdout: """
        start\tend\tbusy\tsettling\tstarted_by\tprolonged_by\tregained
        0\t2\t0\t2\t-\t-\t-
        10\t15\t3\t2\tcpu\t-\tcpu=5

        """,
      stderr: "broken-sleep: the trace is cut short, after 4096 of 4200 ms\n",
    }
  })
}

// Rule 6, from a pipe and from a file that would be read in batches of a page if it were whole.
fn expect_only_whole_passes(night: Night, file: [u8], change: Int) {
  damaged = if change < 0 {
    copy file[..file.size + change]
  } else {
    concat([file, file[..change]])
  }

  data_left = night.length() * night.busy.size + change
  whole_ticks = data_left / (night.busy.size * 4096) * 4096
  with_night(damaged, batch_bytes: 1, () => {
    if change > 0 {
      expect_refusal(damaged, "there are bytes left over after the trace's {night.length()} ms")
    } else {
      expect_refusal(damaged, "the trace is cut short, after {whole_ticks} of {night.length()} ms")
    }
  })
}

test "a trace that has lost or gained any bytes is refused" (
  seed: u32,
  length: TraceLength,
  is_cut: Bool,
) with scenarios {
  var rng = random.new(seed)
  component_count = 1 + rng.below(3)
  night = random_night(edit rng, length, 2000, component_count)
  size = rng.between(1, max(length * component_count, 1))
  expect_only_whole_passes(
    night,
    encode(edit rng, night),
    if is_cut and length > 0 { -size } else { size },
  )
}

test "a trace that's off by a byte, a lane, a tick or a page is refused" with scenarios {
  var rng = random.new(1)
  night = random_night(edit rng, each(8192, 8193), 2000, 2)
  expect_only_whole_passes(night, encode(edit rng, night), each(-1, 1) * each(1, 2, 4096, 8192))
}

test "damage that's pages after the part is still refused" with scenarios {
  var rng = random.new(1)
  night = random_night(edit rng, 3 * 4096, 2000, 2)
  file = encode(edit rng, night)
  damaged = each(copy file[..file.size - 1], concat([file, "."]))
  with_night(damaged, batch_bytes: 1, () => {
    for command in part_commands {
      ran = run_command("{command} night --to 10")
      expect ran.exit_code == 1 and ran.stdout == ""
      expect run_command("{command} - --to 10", input: damaged) == ran
    }
  })
}
