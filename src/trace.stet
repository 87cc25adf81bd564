// Reads a trace a few pages at a time, so that its length doesn't affect the memory that's needed.
// A file is read on all cores, and anything else in order.
//
// After the header come pages of 4,096 ticks, and a shorter one for any that are left. A page has
// the first component's states for all of its ticks, then the second's, and so on.
import io
import system
import ./batches { Batches, Reading }
import ./part { Bounds, Part }
import ./header { Header }
import ./layout
import ./page { Page, page_ticks }
import ./silence { Silence }
import ./sweep { Spell, Summary, Sweep }

pub type Damage =
  | not_a_trace
  | bad_header(line_number: Int, header.Problem)
  | cut_short(whole_ticks: Size, length: Size)
  | left_over(length: Size)

Damage is Shown {
  fn text(self) -> LogLine {
    match self {
      :not_a_trace => "this isn't a trace, as its first line isn't \"sleep-trace 1\""
      :bad_header(line_number, problem) => "line {line_number}: {problem.message}"
      :cut_short(whole_ticks, length) =>
        "the trace is cut short, after {whole_ticks} of {length} ms"
      :left_over(length) => "there are bytes left over after the trace's {length} ms"
    }
  }
}

// An open trace, whose header has been read. If it has `batches`, its pages can be read from those.
// Pages are read as they were recorded, so `silence` has to be applied to each.
pub type Trace {
  pub readonly head: Header,
  pub readonly silence: Silence,
  pub readonly part: Part,
  pub readonly batches: Batches?,
  input: io.Reader,
  pub readonly file: read io.File?,
}
  claim @input.end == system.no_limit

// Reads standard input if there's no file.
pub fn Trace.open(file: io.File?, silenced: [Text], bounds: Bounds, batch_bytes: Size) -> Trace {
  // Rule 6: only a file of just the right size skips the checks of `each_page`.
  claim if succeeds and result.batches is some(batches) {
    batches.offset == result.input.position()
      and result.input.size() is some(size)
      and size == batches.offset + result.head.length * result.head.components.size
  }

  var input = if file is some(opened) { opened.reader() } else { io.stdin() }
  head = read_header(edit input)
  Trace {
    batches: Batches.of(head, input.position(), input.size(), batch_bytes),
    silence: Silence.of(head, silenced),
    part: Part.of(bounds, head.length),
    head,
    input,
    file,
  }
}

// Leaves `input` at the first page.
fn read_header(edit input: io.Reader) -> Header {
  _ = input.fill(header.signature.size)
  if not input.buffered().starts_with(header.signature) { fail Damage.not_a_trace }
  input.skip(header.signature.size)

  var line_number = 1
  header.parse(edit line_number, () => {
    if input.fill(1) == 0 { fail header.Problem.unfinished }
    byte = input.buffered()[0]
    input.skip(1)
    byte
  }) catch header.Problem(problem) {
    fail Damage.bad_header(line_number, problem)
  }
}

// Reads all the pages in order, and calls `visit` with each.
pub fn Trace.each_page<E>(edit self, visit: fn(Page) fails E) {
  spec name = old @input.name
  spec first = old @input.position()
  spec count = old @head.components.size
  spec length = old @head.length
  claim never uses files except [files.read, visit]

  // Rule 6: the input is refused as damaged just if its size isn't what the header says.
  claim every contents: List<u8> {
    if io.holds(name, contents) and first <= contents.size {
      (if succeeds { contents.size == first + length * count })
        and (if fails Damage(_) { contents.size != first + length * count })
    }
  }

  // It has no other way to turn a trace down.
  claim if fails {
    fails Damage(_) or io.Reader.fill failed _ or hand_over failed _
  }

  // Each page is passed on once and in order, and is what the input's bytes say.
  claim before hand_over(page, start, _) {
    start == hand_over.calls.size * page_ticks
      and page.length == min(page_ticks, length - start)
      and every contents: List<u8> {
        if io.holds(name, contents) {
          layout.is_page_at(page, old @head, contents, first + start * count)
        }
      }
  }

  claim if succeeds { hand_over.calls.size * page_ticks >= length }

  var current = Page.new(), start: Size = 0
  while start < @head.length {
    invariant start == min(hand_over.calls.size * page_ticks, length)
      and identical(@head, old @head)
    invariant @input.position() == first + start * count
    invariant every contents: List<u8> {
      if io.holds(name, contents) and first <= contents.size { @input.position() <= contents.size }
    }

    read_page(edit @input, @head, start, edit current)
    hand_over(current, start, visit)
    start += current.length
  }

  if @input.fill(1) > 0 { fail Damage.left_over(@head.length) }
}

// A claim can't name the calls of `visit`, so it names these.
inline fn hand_over<E>(page: Page, _start: Size, visit: fn(Page) fails E) { visit(page) }

// Replaces `page` with the one that comes next in the input, and whose first tick is `start`.
fn read_page(edit input: io.Reader, head: Header, start: Size, edit page: Page) {
  require start < head.length
  spec offset = old input.position()
  spec size = min(page_ticks, head.length - start) * head.components.size
  claim never uses files except [files.read]
  claim input.name == old input.name and input.end == old input.end
  claim page.length == min(page_ticks, head.length - start)
  claim if succeeds { input.position() == offset + size }
  claim every contents: List<u8> {
    if input.end == system.no_limit and io.holds(input.name, contents) {
      (if succeeds {
        offset + size <= contents.size and layout.is_page_at(page, head, contents, offset)
      }) and (if fails Damage(_) { offset + size > contents.size })
    }
  }

  ticks = min(page_ticks, head.length - start)
  page.reset(ticks)
  for index in 0..head.components.size {
    invariant page.length == ticks and input.position() == offset + index * ticks
    invariant every contents: List<u8> {
      if input.end == system.no_limit and io.holds(input.name, contents) {
        (index == 0 or input.position() <= contents.size)
          and layout.has_components(page, head, contents, offset, index)
      }
    }

    if input.fill(ticks) < ticks { fail Damage.cut_short(start, head.length) }
    layout.mark_next(edit page, head, index, input.buffered()[..ticks])
    input.skip(ticks)
  }
}

// Reads all the pages, on all cores if it can, and calls `visit` with each in order, as `part`
// cuts them. Those after the part are still read, since they may be damaged. It calls `caught_up`
// before it may have to wait for more of the trace. Those calls come one at a time, but on any
// core.
pub fn Trace.fold_pages<S: Owned, E: Copy>(
  edit self,
  take initial: S,
  visit: concurrent fn(edit S, Page) fails E,
  caught_up: concurrent fn(edit S) fails E,
) -> S {
  part = copy @part
  var progress = Progress { state: initial }
  if (@batches, @file) is (some(batches), some(file)) {
    progress = batches.fold(
      file,
      @head,
      progress,
      Reading {},
      List<Page>(),
      (batch, edit reading, edit pages) => batch.read_pages(edit reading, edit pages),
      (edit so_far, pages) => {
        for page in pages { so_far.add(page, part, visit) }
        caught_up(edit so_far.state)
      },
    )
  } else {
    @each_page(page => {
      progress.add(page, part, visit)
      caught_up(edit progress.state)
    })
  }

  // Checked on every run, because only tests show that the pages cover the trace.
  if progress.start != @head.length { panic("the pages don't add up to the trace's length") }
  progress.state
}

// A fold's state, and the tick at which the next page starts.
data Progress<S> { state: S, start: Size = 0 }

inline fn Progress.add<S, E>(edit self, page: Page, part: Part, visit: fn(edit S, Page) fails E) {
  part.cut(page, @start, piece => visit(edit @state, piece))
  @start += page.length
}

// Like `fold_pages`, but calls `visit` with each spell of the silenced part. `visit_recorded` gets
// each page before it's silenced.
pub fn Trace.fold_spells<S: Owned, E: Copy>(
  edit self,
  take initial: S,
  visit: concurrent fn(edit S, Spell) fails E,
  caught_up: concurrent fn(edit S) fails E,
  visit_recorded: concurrent fn(edit S, Page) fails E,
) -> (S, Summary) {
  claim if succeeds { result.1.times.total() == @part.to - @part.from }

  silence = copy @silence
  var (sweep, state) = @fold_pages(
    (Sweep.new(@head.settle, @head.components.size, @part.from), initial),
    (edit both, recorded) => {
      visit_recorded(edit both.1, recorded)
      silence.apply(recorded, page => both.0.advance(page, spell => visit(edit both.1, spell)))
    },
    (edit both) => caught_up(edit both.1),
  )

  // Checked on every run, because only tests show that the pages cover the part.
  if sweep.timer.now != @part.to { panic("the pages don't end where the part does") }
  summary = sweep.finish(spell => visit(edit state, spell))
  caught_up(edit state)
  (state, summary)
}
