// These tests compare the whole program with the plain pass, on nights of up to twelve pages.
import random
import server/scenarios { CommandResult, run_command }
import ../main { trace_commands, with_night }
import ../plain { Night }
import ./plain_output {
  cell, plain_clock, plain_groups, plain_report, plain_runs, plain_spells, plain_title,
  without_layout,
}
import ./random_nights { Pace, TraceLength, encode, long_night, random_night }

// Reads the night from a pipe, and from a file in batches of one page or two.
fn expect_plain_answers(edit rng: random.Rng, night: Night) {
  file = encode(edit rng, night)
  spells = CommandResult { stdout: plain_spells(night) }
  runs = CommandResult { stdout: plain_runs(night) }
  report_lines = [plain_title(night)] + plain_report(night)
  batch_bytes = rng.between(1, 2) * night.busy.size * 4096
  top = rng.between(1, 20)
  (groups, top_groups) = (plain_groups(night, 20), plain_groups(night, top))
  with_night(file, batch_bytes, () => {
    expect run_command("spells -", input: file) == spells and run_command("spells night") == spells
    expect run_command("runs -", input: file) == runs and run_command("runs night") == runs
    expect run_command("groups -", input: file) == groups
    expect run_command("groups night --top {top}") == top_groups
    reported = run_command("report night")
    expect reported == run_command("report -", input: file)
    expect without_layout(reported.stdout) == report_lines
  })
}

test "spells, runs and the report match the plain pass" (seed: u32, length: TraceLength, pace: Pace)
    with scenarios {
  var rng = random.new(seed)
  component_count = 1 + rng.below(4)
  night = random_night(edit rng, length, pace, component_count)
  expect_plain_answers(edit rng, night)
}

test "every answer matches the plain pass at the borders of pages" with scenarios {
  length = each(4095, 4096, 4097, 8192, 8193)
  var rng = random.new(length)
  night = random_night(edit rng, length, each(3, 100, 2000), 3)
  expect_plain_answers(edit rng, night)
}

test "every answer matches the plain pass, for about ten spells or thousands" with scenarios {
  var rng = random.new(1)
  lane = List.filled_by(2 * each(1, 9, 10, 11, 2000), tick => tick % 2 == 1)
  expect_plain_answers(edit rng, Night { settle: 0, busy: [lane, lane] })
}

test "every answer matches the plain pass, for more components than a mask has bits"
    with scenarios {
  var rng = random.new(1)
  night = random_night(edit rng, 300, 10, 70)
  expect_plain_answers(edit rng, night)
}

test "every answer matches the plain pass over many batches" (seed: u32) with scenarios {
  var rng = random.new(seed)
  night = long_night(edit rng, [:quiet, :busy, :calm, :calm])
  expect_plain_answers(edit rng, night)
}

// The plain pass is too slow to find the spells among this many runs.
test "runs match the plain pass when a batch has too many to draft" (seed: u32) with scenarios {
  var rng = random.new(seed)
  night = long_night(edit rng, [:quiet, :quiet, :busy, :calm, :calm, :restless])
  batch_bytes = rng.between(1, 3) * night.busy.size * 4096
  file = encode(edit rng, night)
  with_night(file, batch_bytes, () => {
    expect run_command("runs night") == CommandResult { stdout: plain_runs(night) }
  })
}

// Rule 8. The names come in any order, in one option or several, and some of them more than once.
fn expect_silence_is_quiet(edit rng: random.Rng, night: Night) {
  var quieter = night, options = "", is_silenced = night.busy.map(_ => false)
  for index in 0..rng.between(1, night.busy.size + 1) {
    component = rng.below(night.busy.size)
    quieter = quieter.silenced(component)
    is_silenced[component] = true
    options.add(if index == 0 or rng.chance(0.5) { " --silence " } else { "," })
    options.add("c{component}")
  }

  names = cell(night.busy.size, c => if is_silenced[c] { "c{c}" } else { none })
  regained = night.awake_time() - quieter.awake_time()
  added_line = "Silencing {names} regains {plain_clock(regained)}"

  (file, quieter_file) = (encode(edit rng, night), encode(edit rng, quieter))
  batch_bytes = rng.between(1, 2) * night.busy.size * 4096
  with_night(file, batch_bytes, () => {
    for command in trace_commands {
      var stdout = run_command("{command} -", input: quieter_file).stdout
      if command == "report" { stdout.insert(stdout.find_or_end('\n'), "\n" + added_line) }
      expected = CommandResult { stdout }
      expect run_command("{command} night{options}") == expected
      expect run_command("{command}{options} -", input: file) == expected
    }
  })
}

test "silenced components might as well have been quiet" (
  seed: u32,
  length: TraceLength,
  pace: Pace,
) with scenarios {
  var rng = random.new(seed)
  component_count = 1 + rng.below(4)
  night = random_night(edit rng, length, pace, component_count)
  expect_silence_is_quiet(edit rng, night)
}

test "silencing is like being quiet, for many components or too many runs to draft" with scenarios {
  var rng = random.new(each(0..4))
  wide = random_night(edit rng, 300, 10, 70)
  expect_silence_is_quiet(edit rng, wide)
  long = long_night(edit rng, [:quiet, :busy, :calm, :restless])
  expect_silence_is_quiet(edit rng, long)
}

// Reads the part from a pipe, and from a file in batches of one page or two. Half of the time, a
// component is silenced.
fn expect_plain_part(edit rng: random.Rng, night: Night, from: Size, to: Size) {
  var counted = night.part(from, to), options = "--from {from} --to {plain_clock(to)}"
  var title: List<Text> = [plain_title(night), "From {plain_clock(from)} to {plain_clock(to)}"]
  if rng.chance(0.5) {
    (component, awake) = (rng.below(night.busy.size), counted.awake_time())
    counted = counted.silenced(component)
    options.add(" --silence c{component}")
    title.push("Silencing c{component} regains {plain_clock(awake - counted.awake_time())}")
  }

  file = encode(edit rng, night)
  (groups, report_lines) = (plain_groups(counted, 20), title + plain_report(counted))
  batch_bytes = rng.between(1, 2) * night.busy.size * 4096
  with_night(file, batch_bytes, () => {
    expect run_command("groups night {options}") == groups
    expect run_command("groups {options} -", input: file) == groups
    reported = run_command("report night {options}")
    expect reported == run_command("report {options} -", input: file)
    expect without_layout(reported.stdout) == report_lines
  })
}

test "any part matches the plain pass" (seed: u32, length: TraceLength, pace: Pace) with scenarios {
  var rng = random.new(seed)
  component_count = 1 + rng.below(4)
  night = random_night(edit rng, length + 1, pace, component_count)
  from = rng.between(0, length)
  to = rng.between(from + 1, length + 1)
  expect_plain_part(edit rng, night, from, to)
}

test "a part matches the plain pass when it begins or ends at a page's border" with scenarios {
  (from, to) = each((0, 4096), (1, 4097), (4095, 4096), (4096, 8192), (4097, 8193), (8192, 8193))
  var rng = random.new(from)
  night = random_night(edit rng, 8193, each(10, 2000), 3)
  expect_plain_part(edit rng, night, from, to)
}
