// Opens a trace, and hands its pages to a command a few at a time, so that its length doesn't
// affect the memory that's needed. batches.stet reads a file on all cores, and in_order.stet
// anything else.
import io
import system
import ./batches { Batch, Batches, Reading }
import ./header { Header }
import ./in_order
import ./page { Page }
import ./part { Bounds, Part }
import ./silence { Silence, Silencing }
import ./source { Changed }

// Which trace to read, and how. With no `path`, it's standard input.
pub data Request {
  path: Path?,
  silencing: Silencing,
  bounds: Bounds = Bounds {},
  batch_bytes: Size,
}

// Opens the trace for `read_all`. There's no other way to get one, so no command succeeds if the
// file changes meanwhile.
pub fn Request.read<T: Owned, E>(self, read_all: fn(edit Trace) -> T fails E) -> T {
  source.read_unchanged(@path, file => {
    var trace = Trace.open(file, self)
    read_all(edit trace)
  })
}

// An open trace, whose header has been read. Its pages only come out through the folds below, which
// silence them. They're read on all cores if it has `batches`, and otherwise from `input`.
pub type Trace {
  pub readonly head: Header,
  pub readonly silence: Silence,
  pub readonly part: Part,
  batches: Batches?,
  input: io.Reader,
}
  claim @input.end == system.no_limit

// Reads standard input if there's no file.
fn Trace.open(file: io.File?, request: Request) -> Trace {
  // Rule 6: only a file of just the right size skips the checks of `in_order.each_page`.
  claim if succeeds and result.batches is some(batches) {
    batches.offset == result.input.position()
      and result.input.size() is some(size)
      and size == batches.offset + result.head.length * result.head.components.size
  }

  var input = if file is some(opened) { opened.reader() } else { io.stdin() }
  head = in_order.read_header(edit input)
  Trace {
    batches: if file is some(opened) {
      Batches.of(opened, head, input.position(), input.size(), request.batch_bytes)
    } else {
      none
    },
    silence: Silence.of(head, request.silencing.names()),
    part: Part.of(request.bounds, head.length),
    head,
    input,
  }
}

// Reads all the pages, and calls `visit` with each in order, silenced and as the part cuts them.
// Those after the part are still read, since they may be damaged. `counted` says how many ticks a
// state has counted. `caught_up` is called whenever the next page may have to be waited for. The
// calls come one at a time, but on any core.
pub fn Trace.fold_pages<S: Owned, E: Copy>(
  edit self,
  take initial: S,
  visit: concurrent fn(edit S, Page) fails E,
  counted: fn(S) -> Size,
  caught_up: concurrent fn(edit S) fails E = carry_on,
) -> S {
  claim if succeeds { counted(result) == @part.length() }

  @fold_with_recorded(initial, (edit state, page, _) => visit(edit state, page), counted, caught_up)
}

// Like `fold_pages`, but `visit` gets each page twice: silenced, and then as it was recorded.
pub fn Trace.fold_with_recorded<S: Owned, E: Copy>(
  edit self,
  take initial: S,
  visit: concurrent fn(edit S, Page, Page) fails E,
  counted: fn(S) -> Size,
  caught_up: concurrent fn(edit S) fails E = carry_on,
) -> S {
  claim if succeeds { counted(result) == @part.length() }

  var progress = Progress { state: initial }
  if @batches is some(batches) {
    progress = batches.fold(
      @head,
      progress,
      Reading {},
      List<Page>(),
      (batch, edit reading, edit pages) => batch.read_pages(edit reading, edit pages),
      (edit so_far, pages) => {
        for page in pages { so_far.add(page, @part, @silence, visit) }
        caught_up(edit so_far.state)
      },
    )
  } else {
    in_order.each_page(edit @input, @head, page => {
      progress.add(page, @part, @silence, visit)
      caught_up(edit progress.state)
    })
  }

  // These are checked on every run, because only tests show that the pages cover the trace and the
  // part.
  if progress.start != @head.length { panic("the pages don't add up to the trace's length") }
  if counted(progress.state) != @part.length() { panic("the pages don't end where the part does") }
  progress.state
}

// The `caught_up` of a command that prints nothing until it has read the whole trace.
pub fn carry_on<S>(edit _state: S) {}

// A fold's state, and the tick at which the next page starts.
data Progress<S> { state: S, start: Size = 0 }

inline fn Progress.add<S, E>(
  edit self,
  page: Page,
  part: Part,
  silence: Silence,
  visit: fn(edit S, Page, Page) fails E,
) {
  part.cut(page, @start, recorded => {
    silence.apply(recorded, silenced => visit(edit @state, silenced, recorded))
  })

  @start += page.length
}

// For work that's worth doing on all cores too. `write` makes a draft from each batch, as `work`
// does in `Batches.fold`, and `add_draft` gets those in order. If the trace has no batches,
// `add_page` gets each page instead. Pages are silenced, but aren't cut, so no part may have been
// picked.
pub fn Trace.fold_drafts<S: Owned, W: Copy + Owned, D: Copy + Owned, E: Copy>(
  edit self,
  take initial: S,
  blank_scratch: W,
  blank_draft: D,
  write: concurrent fn(SilencedBatch, edit W, edit D) fails E | io.Error | Changed,
  add_draft: concurrent fn(edit S, D) fails E | io.Error,
  add_page: fn(edit S, Page) fails E | io.Error,
) -> S {
  require not @part.is_picked

  if @batches is some(batches) {
    return batches.fold(
      @head,
      initial,
      blank_scratch,
      blank_draft,
      (batch, edit scratch, edit draft) => {
        write(SilencedBatch { batch, silence: @silence }, edit scratch, edit draft)
      },
      add_draft,
    )
  }

  var state = initial
  in_order.each_page(edit @input, @head, recorded => {
    @silence.apply(recorded, page => add_page(edit state, page))
  })

  state
}

pub type SilencedBatch { batch: read Batch, silence: read Silence }

pub fn SilencedBatch.start(self) -> Size { @batch.start }

pub fn SilencedBatch.size(self) -> Size { @batch.size() }

pub fn SilencedBatch.each_page<E>(self, edit reading: Reading, visit: fn(Page) fails E) {
  @batch.each_page(edit reading, (edit recorded) => @silence.apply(recorded, visit))
}
