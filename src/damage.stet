// The ways in which a trace can be damaged, and what the user is told of each.
import ./header

pub type Damage =
  | not_a_trace
  | bad_header(line_number: Int, header.Problem)
  | cut_short(whole_ticks: Size, length: Size)
  | left_over(length: Size)

Damage is Shown {
  fn text(self) -> LogLine {
    match self {
      :not_a_trace => "this isn't a trace, as its first line isn't \"sleep-trace 1\""
      :bad_header(line_number, problem) => "line {line_number}: {problem.message}"
      :cut_short(whole_ticks, length) =>
        "the trace is cut short, after {whole_ticks} of {length} ms"
      :left_over(length) => "there are bytes left over after the trace's {length} ms"
    }
  }
}
