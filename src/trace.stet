// Reads a trace as a stream, so that its length doesn't affect the memory that's needed.
//
// After the header come pages of 4,096 ticks, and a shorter one for any that are left. A page has
// the first component's states for all of its ticks, then the second's, and so on.
import io
import ./header { Header }
import ./page { Page, page_ticks }
import ./sweep { Spell, Summary, Sweep }

pub type Damage =
  | not_a_trace
  | bad_header(line_number: Int, header.Problem)
  | cut_short(whole_ticks: Size, length: Size)
  | left_over(length: Size)

Damage is Shown {
  fn text(self) -> LogLine {
    match self {
      :not_a_trace => "this isn't a trace, as its first line isn't \"sleep-trace 1\""
      :bad_header(line_number, problem) => "line {line_number}: {problem.message}"
      :cut_short(whole_ticks, length) =>
        "the trace is cut short, after {whole_ticks} of {length} ms"
      :left_over(length) => "there are bytes left over after the trace's {length} ms"
    }
  }
}

// Leaves `input` at the first page.
pub fn read_header(edit input: io.Reader) -> Header {
  // Checking this first keeps some other large file from being read in as one line.
  _ = input.fill(header.signature.size)
  if not input.buffered().starts_with(header.signature) { fail Damage.not_a_trace }
  input.skip(header.signature.size)

  var line_number = 1
  header.parse(() => {
    line_number += 1
    input.read_until('\n')
  }) catch header.Problem(problem) {
    fail Damage.bad_header(line_number, problem)
  }
}

// Reads all the pages, and calls `visit` with each.
pub fn each_page<E>(edit input: io.Reader, head: Header, visit: fn(Page) fails E) {
  var current = Page.new()
  for start in 0..head.length by page_ticks {
    ticks = min(page_ticks, head.length - start)
    current.reset(ticks)
    for index, component in head.components {
      if input.fill(ticks) < ticks { fail Damage.cut_short(start, head.length) }
      current.mark(index, component.busy_states, input.buffered()[..ticks])
      input.skip(ticks)
    }

    visit(current)
  }

  if input.fill(1) > 0 { fail Damage.left_over(head.length) }
}

// Reads all the pages, and calls `visit` with each spell.
pub fn each_spell<E>(edit input: io.Reader, head: Header, visit: fn(Spell) fails E) -> Summary {
  claim if succeeds { result.times.total() == head.length }

  var state = Sweep.new(head.settle, head.components.size)
  each_page(edit input, head, page => state.advance(page, visit))

  // Checked on every run, because only tests show that the pages cover the trace.
  if state.timer.now != head.length { panic("the pages don't add up to the trace's length") }
  state.finish(visit)
}
