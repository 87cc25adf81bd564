// The command line of broken-sleep. It exits with 1 for a damaged trace, and with 2 for a wrong
// option or a file that can't be read.
import cli
import io
import ./batches
import ./listing
import ./phone
import ./report
import ./run_list
import ./trace { Trace }

// Finds what kept a phone from deep sleep. A TRACE of - is standard input.
type Command =
  | report(trace: cli.FileOrDash)  // sum up the lost sleep, and who's responsible
  | spells(trace: cli.FileOrDash)  // list every waking spell
  | runs(trace: cli.FileOrDash)    // list every run of busy states
  | invent(Invent)                 // write a trace of an invented phone to standard output

data Invent {
  minutes: u32 = 480,  // how long to record
  seed: Int = 1,       // the same seed gives the same trace
}

Command is cli.Cli
Invent is cli.Cli

fn run(command: Command, batch_bytes: Size) {
  match command {
    :report(file) => {
      text = report.of_trace(Trace.open(file.path(), batch_bytes))
      io.with_stdout(add => add(text))
    }
    :spells(file) => listing.print_spells(Trace.open(file.path(), batch_bytes))
    :runs(file) => run_list.print(Trace.open(file.path(), batch_bytes))
    :invent(night) =>
      io.with_stdout(add => phone.record(Int(night.minutes) * 60_000, night.seed, add))
  }
}

// Tests pass a small `batch_bytes`, so that a short file is read on several cores.
fn run_tool(batch_bytes: Size) -> u8 {
  command = cli.read<Command>("broken-sleep") catch e { return cli.report(e) }
  run(command, batch_bytes) catch e {
    return match e {
      trace.Damage(damage) => io.report(1, "broken-sleep: {damage}")
      io.Error(error) => io.report(2, "broken-sleep: {error}")
    }
  }

  0
}

fn main() -> u8 { run_tool(batches.usual_bytes) }
