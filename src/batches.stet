// Reads a file's pages on all cores. Copying them from the system is most of the program's work.
import cores
import io
import ./header { Header }
import ./layout
import ./page { Page, page_ticks }
import ./source { Changed }

// A core takes about this many bytes at a time.
pub const usual_bytes = 1 << 20

// Several batches are in memory at once, so a trace with more components is read in order.
const most_components = 1024

// A read of this size is still in the core's cache when it's marked.
const read_bytes = 16 * page_ticks

// A file in batches. `offset` is where its first page is, and `ticks` is a batch's length.
pub type Batches { file: read io.File, pub readonly offset: Size, ticks: Size where it > 0 }
  claim @ticks % page_ticks == 0

// Returns none if the trace should be read in order. That includes one whose size is wrong, so that
// there's one place that finds such damage.
pub fn Batches.of(
  file: io.File,
  head: Header,
  offset: Size,
  file_size: Size?,
  batch_bytes: Size,
) -> Batches? {
  from file
  claim if result is some(batches) {
    batches.offset == offset
      and file_size is some(size)
      and size == offset + head.length * head.components.size
  }

  count = head.components.size
  if count > most_components { return none }
  if (try file_size) - offset != (try head.length.checked_mul(count)) { return none }

  ticks = max(batch_bytes / (count * page_ticks), 1) * page_ticks
  if head.length <= ticks { none } else { Batches { file, offset, ticks } }
}

// The pages for the ticks `start..end`. `first_page` is where the file's pages begin.
pub type Batch {
  pub readonly start: Size,
  end: Size,
  first_page: Size,
  file: read io.File,
  head: read Header,
}

// Memory that one core allocates and another frees is slow to be used again, so it's kept here.
port Spares<W: Owned, R: Owned> {
  take_scratch() -> W?
  take_result() -> R?
  keep_scratch(take scratch: W)
  keep_result(take result: R)
}

locked type Shelf<W: Owned, R: Owned> { scratch: List<W> = [], results: List<R> = [] }

Shelf<W: Owned, R: Owned> is Spares<W, R> {
  fn take_scratch(edit self) -> W? { @scratch.pop() }
  fn take_result(edit self) -> R? { @results.pop() }
  fn keep_scratch(edit self, take scratch: W) { @scratch.push(scratch) }
  fn keep_result(edit self, take result: R) { @results.push(result) }
}

// Calls `work` for each batch, on all cores, and passes its results to `add` in order. `work` gets
// scratch space and a result to overwrite, each of which is a copy of the blank one or has been
// used.
pub fn Batches.fold<S: Owned, W: Copy + Owned, R: Copy + Owned, E: Copy>(
  self,
  head: Header,
  take initial: S,
  blank_scratch: W,
  blank_result: R,
  work: concurrent fn(Batch, edit W, edit R) fails E | io.Error,
  add: concurrent fn(edit S, R) fails E | io.Error,
) -> S {
  with Spares<W, R> = Shelf<W, R> {} {
    (state, _) = cores.fold_stream(
      0,
      (edit next) => if next < head.length { replace(edit next, next + @ticks) } else { none },
      :in_order,
      initial,
      start => {
        end = min(start + @ticks, head.length)
        batch = Batch { start, end, first_page: @offset, file: @file, head }
        var scratch = Spares<W, R>.take_scratch() else blank_scratch
        var result = Spares<W, R>.take_result() else blank_result
        work(batch, edit scratch, edit result)
        Spares<W, R>.keep_scratch(scratch)
        result
      },
      (edit state, take result) => {
        add(edit state, result)
        Spares<W, R>.keep_result(result)
      },
    )

    state
  }
}

// Returns how many bytes of the file the batch takes.
pub fn Batch.size(self) -> Size { (@end - @start) * @head.components.size }

// Returns where in the file the pages from this tick on begin.
fn Batch.offset_of(self, tick: Size) -> Size { @first_page + tick * @head.components.size }

// Scratch space for reading a batch.
pub data Reading { bytes: List<u8> = [], page: Page = Page.new() }

// Calls `visit` with each page, which it may swap for another.
pub fn Batch.each_page<E>(self, edit reading: Reading, visit: fn(edit Page) fails E) {
  spec count = @head.components.size
  claim never uses files except [files.read, visit]

  // Each page is passed on once and in order, and is what the file's bytes say.
  claim before hand_over(page, start, _) {
    start == @start + hand_over.calls.size * page_ticks
      and page.length == min(page_ticks, @end - start)
      and every contents: List<u8> {
        if io.holds(@file.name, contents) {
          layout.is_page_at(page, @head, contents, @first_page + start * count)
        }
      }
  }

  claim if succeeds { @start + hand_over.calls.size * page_ticks >= @end }

  reading.bytes.grow_to(read_bytes, 0)
  var window = Window { end: @offset_of(@start) }, start = @start
  while start < @end {
    invariant start == min(@start + hand_over.calls.size * page_ticks, max(@start, @end))
    invariant window.position() == @first_page + start * count
    invariant every contents: List<u8> {
      if io.holds(@file.name, contents) { window.shows(reading.bytes, contents) }
    }

    ticks = min(page_ticks, @end - start)
    reading.page.reset(ticks)
    for index in 0..@head.components.size {
      spec offset = @first_page + start * count

      invariant reading.page.length == ticks and window.position() == offset + index * ticks
      invariant every contents: List<u8> {
        if io.holds(@file.name, contents) {
          window.shows(reading.bytes, contents)
            and layout.has_components(reading.page, @head, contents, offset, index)
        }
      }

      if window.to - window.from < ticks { window = @refill(window, edit reading.bytes) }
      prove window.to - window.from >= ticks
      layout.mark_next(
        edit reading.page,
        @head,
        index,
        reading.bytes[window.from..window.from + ticks],
      )
      window.from += ticks
    }

    hand_over(edit reading.page, start, visit)
    start += ticks
  }
}

// A claim can't name the calls of `visit`, so it names these.
inline fn hand_over<E>(edit page: Page, _start: Size, visit: fn(edit Page) fails E) {
  visit(edit page)
}

// The bytes `from..to` of a buffer are yet to be marked. `end` is where they end in the file.
data Window { end: Size, from: Size = 0, to: Size = 0 }

spec fn Window.position(self) -> Int { @end - (@to - @from) }

spec fn Window.shows(self, bytes: [u8], contents: [u8]) -> Bool {
  @from <= @to <= bytes.size
    and (@from == @to or appears_at(contents, bytes[@from..@to], @position()))
}

// Only a short page can leave part of a lane over, which is then read again.
fn Batch.refill(self, window: Window, edit bytes: [u8]) -> Window {
  offset = window.end - (window.to - window.from)
  size = min(read_bytes, @offset_of(@end) - offset)

  // The file has become shorter since it was opened.
  if @file.read_at(offset, edit bytes[..size]) < size { fail Changed { name: @file.name } }
  Window { end: offset + size, to: size }
}

// Replaces `pages` with the batch's, and uses their memory again.
pub fn Batch.read_pages(self, edit reading: Reading, edit pages: List<Page>) {
  var count: Size = 0
  @each_page(edit reading, (edit page) => {
    pages.grow_to(count + 1, Page.new())
    swap(edit pages[count], edit page)
    count += 1
  })

  pages.truncate(count)
}
