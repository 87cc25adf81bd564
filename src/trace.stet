// Reads a trace a few pages at a time, so that its length doesn't affect the memory that's needed.
// A file is read on all cores, and anything else in order.
import io
import system
import ./batches { Batches, Reading }
import ./part { Bounds, Part }
import ./header { Header }
import ./in_order
import ./page { Page }
import ./silence { Silence }
import ./sweep { Spell, Summary, Sweep }

// An open trace, whose header has been read. If it has `batches`, its pages can be read from those.
// Pages are read as they were recorded, so `silence` has to be applied to each.
pub type Trace {
  pub readonly head: Header,
  pub readonly silence: Silence,
  pub readonly part: Part,
  pub readonly batches: Batches?,
  input: io.Reader,
}
  claim @input.end == system.no_limit

// Reads standard input if there's no file.
pub fn Trace.open(file: io.File?, silenced: [Text], bounds: Bounds, batch_bytes: Size) -> Trace {
  // Rule 6: only a file of just the right size skips the checks of `in_order.each_page`.
  claim if succeeds and result.batches is some(batches) {
    batches.offset == result.input.position()
      and result.input.size() is some(size)
      and size == batches.offset + result.head.length * result.head.components.size
  }

  var input = if file is some(opened) { opened.reader() } else { io.stdin() }
  head = in_order.read_header(edit input)
  Trace {
    batches: if file is some(opened) {
      Batches.of(opened, head, input.position(), input.size(), batch_bytes)
    } else {
      none
    },
    silence: Silence.of(head, silenced),
    part: Part.of(bounds, head.length),
    head,
    input,
  }
}

// Reads all the pages in order, and calls `visit` with each.
pub fn Trace.each_page<E>(edit self, visit: fn(Page) fails E) {
  in_order.each_page(edit @input, @head, visit)
}

// Reads all the pages, on all cores if it can, and calls `visit` with each in order, as `part`
// cuts them. Those after the part are still read, since they may be damaged. It calls `caught_up`
// before it may have to wait for more of the trace. Those calls come one at a time, but on any
// core.
pub fn Trace.fold_pages<S: Owned, E: Copy>(
  edit self,
  take initial: S,
  visit: concurrent fn(edit S, Page) fails E,
  caught_up: concurrent fn(edit S) fails E,
) -> S {
  part = copy @part
  var progress = Progress { state: initial }
  if @batches is some(batches) {
    progress = batches.fold(
      @head,
      progress,
      Reading {},
      List<Page>(),
      (batch, edit reading, edit pages) => batch.read_pages(edit reading, edit pages),
      (edit so_far, pages) => {
        for page in pages { so_far.add(page, part, visit) }
        caught_up(edit so_far.state)
      },
    )
  } else {
    @each_page(page => {
      progress.add(page, part, visit)
      caught_up(edit progress.state)
    })
  }

  // Checked on every run, because only tests show that the pages cover the trace.
  if progress.start != @head.length { panic("the pages don't add up to the trace's length") }
  progress.state
}

// A fold's state, and the tick at which the next page starts.
data Progress<S> { state: S, start: Size = 0 }

inline fn Progress.add<S, E>(edit self, page: Page, part: Part, visit: fn(edit S, Page) fails E) {
  part.cut(page, @start, piece => visit(edit @state, piece))
  @start += page.length
}

// Like `fold_pages`, but calls `visit` with each spell of the silenced part. `visit_recorded` gets
// each page before it's silenced.
pub fn Trace.fold_spells<S: Owned, E: Copy>(
  edit self,
  take initial: S,
  visit: concurrent fn(edit S, Spell) fails E,
  caught_up: concurrent fn(edit S) fails E,
  visit_recorded: concurrent fn(edit S, Page) fails E,
) -> (S, Summary) {
  claim if succeeds { result.1.times.total() == @part.to - @part.from }

  silence = copy @silence
  var (sweep, state) = @fold_pages(
    (Sweep.new(@head.settle, @head.components.size, @part.from), initial),
    (edit both, recorded) => {
      visit_recorded(edit both.1, recorded)
      silence.apply(recorded, page => both.0.advance(page, spell => visit(edit both.1, spell)))
    },
    (edit both) => caught_up(edit both.1),
  )

  // Checked on every run, because only tests show that the pages cover the part.
  if sweep.timer.now != @part.to { panic("the pages don't end where the part does") }
  summary = sweep.finish(spell => visit(edit state, spell))
  caught_up(edit state)
  (state, summary)
}
