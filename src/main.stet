// The command line of broken-sleep. It exits with 1 for a damaged trace, and with 2 for a wrong
// option or a file that can't be read, or changes while it's read.
import cli
import io
import ./batches
import ./damage
import ./group_list
import ./part { Bounds }
import ./phone
import ./report
import ./run_list
import ./silence { Silencing }
import ./source
import ./spell_list
import ./trace { Request }

// Finds what kept a phone from deep sleep. A TRACE of - is standard input.
// With --silence NAMES, a TRACE is read as if those components had stayed quiet.
// With --from TIME or --to TIME, report and groups count just that part of it.
// A TIME is from the trace's start, in whole milliseconds, H:MM:SS or H:MM:SS.mmm.
type Command =
  // sum up the lost sleep, and who's responsible
  | report(trace: cli.FileOrDash, Bounds, Silencing)
  // list every waking spell
  | spells(trace: cli.FileOrDash, Silencing)
  // list every run of busy states
  | runs(trace: cli.FileOrDash, Silencing)
  // list the components that lose sleep together
  | groups(trace: cli.FileOrDash, Groups, Bounds, Silencing)
  // write a trace of an invented phone to standard output
  | invent(Invent)

data Groups {
  top: Top = 20,  // how many groups to list
}

type Top = Int where 1 <= it <= 10_000

data Invent {
  minutes: u32 = 480,  // how long to record
  seed: Int = 1,       // the same seed gives the same trace
}

Command is cli.Cli
Groups is cli.Cli { top as "--top N" }
Invent is cli.Cli

fn run(command: Command, batch_bytes: Size) {
  // Rule 9: a file is only opened by the function that checks it afterwards.
  claim never uses files except [
    source.read_unchanged,
    io.File.reader,
    io.File.read_at,
    io.Reader.fill,
  ]

  match command {
    :report(file, bounds, silencing) =>
      report.print(Request { path: file.path(), silencing, bounds, batch_bytes })
    :spells(file, silencing) =>
      spell_list.print(Request { path: file.path(), silencing, batch_bytes })
    :runs(file, silencing) => run_list.print(Request { path: file.path(), silencing, batch_bytes })
    :groups(file, groups, bounds, silencing) =>
      group_list.print(Request { path: file.path(), silencing, bounds, batch_bytes }, groups.top)
    :invent(night) =>
      io.with_stdout(add => phone.record(Int(night.minutes) * 60_000, night.seed, add))
  }
}

// Tests pass a small `batch_bytes`, so that a short file is read on several cores.
fn run_tool(batch_bytes: Size) -> u8 {
  command = cli.read<Command>("broken-sleep") catch e { return cli.report(e) }
  run(command, batch_bytes) catch e {
    return match e {
      damage.Damage(found) => io.report(1, "broken-sleep: {found}")
      silence.UnknownName(unknown) => io.report(2, "broken-sleep: {unknown}")
      part.WrongPart(wrong) => io.report(2, "broken-sleep: {wrong}")
      source.Changed(changed) => io.report(2, "broken-sleep: {changed}")
      io.Error(error) => io.report(2, "broken-sleep: {error}")
    }
  }

  0
}

fn main() -> u8 { run_tool(batches.usual_bytes) }
