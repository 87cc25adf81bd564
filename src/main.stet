// The command line of broken-sleep. It exits with 1 for a damaged trace, and with 2 for a wrong
// option or a file that can't be read, or changes while it's read.
import cli
import io
import ./batches
import ./damage
import ./group_list
import ./part { Bounds, Time }
import ./phone
import ./report
import ./run_list
import ./silence
import ./source
import ./spell_list
import ./trace { Trace }

// Finds what kept a phone from deep sleep. A TRACE of - is standard input.
// With --silence NAMES, a TRACE is read as if those components had stayed quiet.
// With --from TIME or --to TIME, report and groups count just that part of it.
// A TIME is from the trace's start, in whole milliseconds, H:MM:SS or H:MM:SS.mmm.
type Command =
  | report(trace: cli.FileOrDash, Report)  // sum up the lost sleep, and who's responsible
  | spells(trace: cli.FileOrDash, Silencing)  // list every waking spell
  | runs(trace: cli.FileOrDash, Silencing)  // list every run of busy states
  | groups(trace: cli.FileOrDash, Groups)  // list the components that lose sleep together
  | invent(Invent)  // write a trace of an invented phone to standard output

data Silencing {
  silence: List<Names>,  // answer as if these components, joined by commas, had stayed quiet
}

data Report {
  from: Time?,           // count from this time, and not from the trace's start
  to: Time?,             // count up to this time, and not to the trace's end
  silence: List<Names>,  // answer as if these components, joined by commas, had stayed quiet
}

data Groups {
  top: Top = 20,         // how many groups to list
  from: Time?,           // count from this time, and not from the trace's start
  to: Time?,             // count up to this time, and not to the trace's end
  silence: List<Names>,  // answer as if these components, joined by commas, had stayed quiet
}

type Top = Int where 1 <= it <= 10_000
type Names = Text where not it.split(',').any(name => name.is_empty()), "has an empty name"

data Invent {
  minutes: u32 = 480,  // how long to record
  seed: Int = 1,       // the same seed gives the same trace
}

Command is cli.Cli
Silencing is cli.Cli { silence as "--silence NAMES" }

Report is cli.Cli {
  from as "--from TIME", to as "--to TIME", silence as "--silence NAMES"
}

Groups is cli.Cli {
  top as "--top N", from as "--from TIME", to as "--to TIME", silence as "--silence NAMES"
}

Invent is cli.Cli

// Every command reads its trace through this, so none succeeds if the file changes meanwhile.
fn with_trace<T: Owned, E>(
  path: Path?,
  silenced: [Names],
  bounds: Bounds,
  batch_bytes: Size,
  read_all: fn(take Trace) -> T fails E,
) -> T {
  names = silenced.flat_map(joined => joined.split(',').map(name => "{name}"))
  source.read_unchanged(path, file => read_all(Trace.open(file, names, bounds, batch_bytes)))
}

fn run(command: Command, batch_bytes: Size) {
  // Rule 9: a file is only opened by the function that checks it afterwards.
  claim never uses files except [
    source.read_unchanged,
    io.File.reader,
    io.File.read_at,
    io.Reader.fill,
  ]

  match command {
    :report(file, options) => {
      bounds = Bounds { from: options.from, to: options.to }
      text = with_trace(file.path(), options.silence, bounds, batch_bytes, report.of_trace)
      io.with_stdout(add => add(text))
    }
    :spells(file, options) =>
      with_trace(file.path(), options.silence, Bounds {}, batch_bytes, spell_list.print)
    :runs(file, options) =>
      with_trace(file.path(), options.silence, Bounds {}, batch_bytes, run_list.print)
    :groups(file, options) => {
      bounds = Bounds { from: options.from, to: options.to }
      (census, head) =
        with_trace(file.path(), options.silence, bounds, batch_bytes, group_list.count)
      group_list.print(census, head, options.top)
    }
    :invent(night) =>
      io.with_stdout(add => phone.record(Int(night.minutes) * 60_000, night.seed, add))
  }
}

// Tests pass a small `batch_bytes`, so that a short file is read on several cores.
fn run_tool(batch_bytes: Size) -> u8 {
  command = cli.read<Command>("broken-sleep") catch e { return cli.report(e) }
  run(command, batch_bytes) catch e {
    return match e {
      damage.Damage(found) => io.report(1, "broken-sleep: {found}")
      silence.UnknownName(unknown) => io.report(2, "broken-sleep: {unknown}")
      part.WrongPart(wrong) => io.report(2, "broken-sleep: {wrong}")
      source.Changed(changed) => io.report(2, "broken-sleep: {changed}")
      io.Error(error) => io.report(2, "broken-sleep: {error}")
    }
  }

  0
}

fn main() -> u8 { run_tool(batches.usual_bytes) }
