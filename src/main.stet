// The command line of broken-sleep. It exits with 1 for a damaged trace, and with 2 for a wrong
// option or a file that can't be read.
import cli
import io
import ./header { Header }
import ./listing
import ./phone
import ./report
import ./trace

// Finds what kept a phone from deep sleep. A TRACE of - is standard input.
type Command =
  | report(trace: cli.FileOrDash)  // sum up the lost sleep, and who's responsible
  | spells(trace: cli.FileOrDash)  // list every waking spell
  | runs(trace: cli.FileOrDash)    // list every run of busy states
  | invent(Invent)                 // write a trace of an invented phone to standard output

data Invent {
  minutes: u32 = 480,  // how long to record
  seed: Int = 1,       // the same seed gives the same trace
}

Command is cli.Cli
Invent is cli.Cli

fn open(file: cli.FileOrDash) -> (io.Reader, Header) {
  var input = io.reader_or_stdin(file.path())
  head = trace.read_header(edit input)
  (input, head)
}

fn run(command: Command) {
  match command {
    :report(file) => {
      var (input, head) = open(file)
      text = report.of_trace(edit input, head)
      io.with_stdout(add => add(text))
    }
    :spells(file) => {
      var (input, head) = open(file)
      listing.print_spells(edit input, head)
    }
    :runs(file) => {
      var (input, head) = open(file)
      listing.print_runs(edit input, head)
    }
    :invent(night) =>
      io.with_stdout(add => phone.record(Int(night.minutes) * 60_000, night.seed, add))
  }
}

fn main() -> u8 {
  command = cli.read<Command>("broken-sleep") catch e { return cli.report(e) }
  run(command) catch e {
    return match e {
      trace.Damage(damage) => io.report(1, "broken-sleep: {damage}")
      io.Error(error) => io.report(2, "broken-sleep: {error}")
    }
  }

  0
}
