// The command line of broken-sleep. It exits with 1 for a damaged trace, and with 2 for a wrong
// option or a file that can't be read, or changes while it's read.
import cli
import io
import ./batches
import ./damage
import ./group_list
import ./part { Bounds }
import ./phone
import ./report
import ./run_list
import ./silence { Silencing }
import ./source
import ./spell_list
import ./trace { Trace }

// Finds what kept a phone from deep sleep. A TRACE of - is standard input.
// With --silence NAMES, a TRACE is read as if those components had stayed quiet.
// With --from TIME or --to TIME, report and groups count just that part of it.
// A TIME is from the trace's start, in whole milliseconds, H:MM:SS or H:MM:SS.mmm.
type Command =
  // sum up the lost sleep, and who's responsible
  | report(trace: cli.FileOrDash, Bounds, Silencing)
  | spells(trace: cli.FileOrDash, Silencing)  // list every waking spell
  | runs(trace: cli.FileOrDash, Silencing)    // list every run of busy states
  // list the components that lose sleep together
  | groups(trace: cli.FileOrDash, Groups, Bounds, Silencing)
  | invent(Invent)  // write a trace of an invented phone to standard output

data Groups {
  top: Top = 20,  // how many groups to list
}

type Top = Int where 1 <= it <= 10_000

data Invent {
  minutes: u32 = 480,  // how long to record
  seed: Int = 1,       // the same seed gives the same trace
}

Command is cli.Cli
Groups is cli.Cli { top as "--top N" }
Invent is cli.Cli

// Every command reads its trace through this, so none succeeds if the file changes meanwhile.
fn with_trace<T: Owned, E>(
  path: Path?,
  silencing: Silencing,
  bounds: Bounds,
  batch_bytes: Size,
  read_all: fn(take Trace) -> T fails E,
) -> T {
  names = silencing.names()
  source.read_unchanged(path, file => read_all(Trace.open(file, names, bounds, batch_bytes)))
}

fn run(command: Command, batch_bytes: Size) {
  // Rule 9: a file is only opened by the function that checks it afterwards.
  claim never uses files except [
    source.read_unchanged,
    io.File.reader,
    io.File.read_at,
    io.Reader.fill,
  ]

  match command {
    :report(file, bounds, silencing) => {
      text = with_trace(file.path(), silencing, bounds, batch_bytes, report.of_trace)
      io.with_stdout(add => add(text))
    }
    :spells(file, silencing) =>
      with_trace(file.path(), silencing, Bounds {}, batch_bytes, spell_list.print)
    :runs(file, silencing) =>
      with_trace(file.path(), silencing, Bounds {}, batch_bytes, run_list.print)
    :groups(file, groups, bounds, silencing) => {
      (census, head) = with_trace(file.path(), silencing, bounds, batch_bytes, group_list.count)
      group_list.print(census, head, groups.top)
    }
    :invent(night) =>
      io.with_stdout(add => phone.record(Int(night.minutes) * 60_000, night.seed, add))
  }
}

// Tests pass a small `batch_bytes`, so that a short file is read on several cores.
fn run_tool(batch_bytes: Size) -> u8 {
  command = cli.read<Command>("broken-sleep") catch e { return cli.report(e) }
  run(command, batch_bytes) catch e {
    return match e {
      damage.Damage(found) => io.report(1, "broken-sleep: {found}")
      silence.UnknownName(unknown) => io.report(2, "broken-sleep: {unknown}")
      part.WrongPart(wrong) => io.report(2, "broken-sleep: {wrong}")
      source.Changed(changed) => io.report(2, "broken-sleep: {changed}")
      io.Error(error) => io.report(2, "broken-sleep: {error}")
    }
  }

  0
}

fn main() -> u8 { run_tool(batches.usual_bytes) }
