// Rule 9: these tests change a file while the tool reads it.
import io
import random
import sim
import server/scenarios { CommandResult, main_host, run_command, write_file }
import ../batches
import ../main { part_commands, streaming_commands, trace_commands, with_night }
import ./drawn_nights { sample }
import ./random_nights { TraceLength, encode, random_night }

const changed_message = "broken-sleep: \"night\": it changed while it was being read\n"

// A night of ten pages takes 15 file operations: four to open it and read its header, one for each
// page, and one to check it. So this one comes after the header, with most pages yet to be read.
const amid_the_pages = 8

test "a file that's overwritten while it's read doesn't give a mix of two nights" with scenarios {
  head = "sleep-trace 1\nlength 40000\nsettle 0\ncomponent cpu 35\ndata\n"
  (night, next) = (head + ".".repeat(40_000), head + "#".repeat(40_000))
  with_night(night, batch_bytes: 1, () => {
    (ran, _) = sim.pause_at_file_operation(
      amid_the_pages,
      1m,
      () => run_command("report night"),
      _ => write_file("night", next),
    )

    expect ran == CommandResult { exit_code: 2, stderr: changed_message }
  })
}

test "a file that shrinks while it's read is said to have changed" with scenarios {
  night = "sleep-trace 1\nlength 40000\nsettle 0\ncomponent cpu 35\ndata\n" + ".".repeat(40_000)
  with_night(night, batch_bytes: 1, () => {
    (ran, _) = sim.pause_at_file_operation(
      amid_the_pages,
      1m,
      () => run_command("runs night"),
      _ => write_file("night", night[..20_000]),
    )

    expect ran.exit_code == 2 and ran.stderr == changed_message
  })
}

// What another program may do to the file "night".
table Meddling        | is_change: Bool {
  overwrite           | true
  touch               | true
  grow                | true
  grow_keeping_time   | true
  shrink              | true
  shrink_keeping_time | true
  copy_over           | true
  rename              | false
  rename_over         | false
  delete              | false
}

fn meddle(meddling: Meddling, file: [u8], at: Size) {
  match meddling {
    :overwrite => write_file("night", concat([file[..at], [~file[at]], file[at + 1..]]))
    :touch => write_file("night", file)
    :grow => write_file("night", concat([file, file[at..]]))
    :grow_keeping_time => main_host().edit_disk(disk => disk.files["night"].extend(file[at..]))
    :shrink => write_file("night", file[..at])
    :shrink_keeping_time => main_host().edit_disk(disk => disk.files["night"].truncate(at))
    :copy_over => write_file("night", sample)
    :rename => main_host().run_function(() => io.rename("night", "other"))
    :rename_over => main_host().run_function(() => io.save("night", file[..at]))
    :delete => main_host().run_function(() => io.remove("night"))
  }
}

// The command is run undisturbed, and then once for each of its file operations, with the
// meddling just before that one. The first two only open the file and look at its size and time.
fn expect_one_night(command: Str, file: [u8], batch_bytes: Size, meddling: Meddling, at: Size) {
  with_night(file, batch_bytes, () => {
    before = sim.file_operations()
    undisturbed = run_command(command)
    expect undisturbed.exit_code == 0

    for operation in 3..=sim.file_operations() - before {
      main_host().edit_disk(disk => { disk.files["night"] = file })
      (ran, meddled) = sim.pause_at_file_operation(
        operation,
        1m,
        () => run_command(command),
        _ => meddle(meddling, file, at),
      )

      expect meddled is not none
      if meddling.is_change {
        expect ran.exit_code == 2 and ran.stderr == changed_message
        if not streaming_commands.any(name => command.starts_with(name)) { expect ran.stdout == "" }
      } else {
        expect ran == undisturbed
      }
    }
  })
}

test "a file is refused just if it changes while it's read" (
  seed: u32,
  length: TraceLength,
  meddling: Meddling,
) with scenarios {
  var rng = random.new(seed)
  component_count = 1 + rng.below(3)
  night = random_night(edit rng, length + 1, 2000, component_count)
  file = encode(edit rng, night)
  name = trace_commands[rng.below(trace_commands.size)]
  var command = "{name} night"
  if rng.chance(0.5) { command.add(" --silence c{rng.below(component_count)}") }
  if part_commands.has(name) and rng.chance(0.5) {
    command.add(" --to {1 + rng.below(length + 1)}")
  }

  batch_bytes = if rng.chance(0.5) { 1 } else { batches.usual_bytes }
  expect_one_night(command, file, batch_bytes, meddling, rng.below(file.size))
}

test "each command refuses just a changed file, in order and on all cores" with scenarios {
  var rng = random.new(1)
  night = random_night(edit rng, 8193, 2000, 2)
  file = encode(edit rng, night)
  command = "{each(trace_commands)} night"
  expect_one_night(command, file, each(1, batches.usual_bytes), each(Meddling.all), 10_000)
}
