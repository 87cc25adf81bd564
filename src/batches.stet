// Reads a file's pages on all cores. Copying them from the system is most of the program's work.
import cores
import io
import ./header { Header }
import ./page { Page, page_ticks }

// A core takes about this many bytes at a time.
pub const usual_bytes = 1 << 20

// Several batches are in memory at once, so a trace with more components is read in order.
const most_components = 1024

// A read of this size is still in the core's cache when it's marked.
const read_bytes = 16 * page_ticks

// How a file is divided. `offset` is where its first page is, and `ticks` is a batch's length.
pub type Batches { offset: Size, ticks: Size where it > 0 }

// Returns none if the trace should be read in order. That includes one whose size is wrong, so that
// there's one place that finds such damage.
pub fn Batches.of(head: Header, offset: Size, file_size: Size?, batch_bytes: Size) -> Batches? {
  count = head.components.size
  if count > most_components { return none }
  if (try file_size) - offset != (try head.length.checked_mul(count)) { return none }

  ticks = max(batch_bytes / (count * page_ticks), 1) * page_ticks
  if head.length <= ticks { none } else { Batches { offset, ticks } }
}

// The pages for the ticks `start..end`, which are at `offset` in the file.
pub type Batch {
  pub readonly start: Size,
  end: Size,
  offset: Size,
  file: read io.File,
  head: read Header,
}

// Memory that one core allocates and another frees is slow to be used again, so it's kept here.
port Spares<W: Owned, R: Owned> {
  take_scratch() -> W?
  take_result() -> R?
  keep_scratch(take scratch: W)
  keep_result(take result: R)
}

locked type Shelf<W: Owned, R: Owned> { scratch: List<W> = [], results: List<R> = [] }

Shelf<W: Owned, R: Owned> is Spares<W, R> {
  fn take_scratch(edit self) -> W? { @scratch.pop() }
  fn take_result(edit self) -> R? { @results.pop() }
  fn keep_scratch(edit self, take scratch: W) { @scratch.push(scratch) }
  fn keep_result(edit self, take result: R) { @results.push(result) }
}

// Calls `work` for each batch, on all cores, and passes its results to `add` in order. `work` gets
// scratch space and a result to overwrite, each of which is a copy of the blank one or has been
// used.
pub fn Batches.fold<S: Owned, W: Copy + Owned, R: Copy + Owned, E: Copy>(
  self,
  file: io.File,
  head: Header,
  take initial: S,
  blank_scratch: W,
  blank_result: R,
  work: concurrent fn(Batch, edit W, edit R) fails E | io.Error,
  add: concurrent fn(edit S, R) fails E | io.Error,
) -> S {
  with Spares<W, R> = Shelf<W, R> {} {
    (state, _) = cores.fold_stream(
      0,
      (edit next) => if next < head.length { replace(edit next, next + @ticks) } else { none },
      :in_order,
      initial,
      start => {
        end = min(start + @ticks, head.length)
        batch = Batch { start, end, offset: @offset + start * head.components.size, file, head }
        var scratch = Spares<W, R>.take_scratch() else blank_scratch
        var result = Spares<W, R>.take_result() else blank_result
        work(batch, edit scratch, edit result)
        Spares<W, R>.keep_scratch(scratch)
        result
      },
      (edit state, take result) => {
        add(edit state, result)
        Spares<W, R>.keep_result(result)
      },
    )

    state
  }
}

// Returns how many bytes of the file the batch takes.
pub fn Batch.size(self) -> Size { (@end - @start) * @head.components.size }

// Scratch space for reading a batch.
pub data Reading { bytes: List<u8> = [], page: Page = Page.new() }

// Calls `visit` with each page, which it may swap for another.
pub fn Batch.each_page<E>(self, edit reading: Reading, visit: fn(edit Page) fails E) {
  reading.bytes.grow_to(read_bytes, 0)
  var offset = @offset, from: Size = 0, to: Size = 0
  for start in @start..@end by page_ticks {
    ticks = min(page_ticks, @end - start)
    reading.page.reset(ticks)
    for index, component in @head.components {
      if to - from < ticks {
        // Only a short page can leave part of a lane over, which is then read again.
        offset -= to - from
        (from, to) = (0, min(read_bytes, @offset + @size() - offset))

        // The file has become shorter since it was opened.
        if @file.read_at(offset, edit reading.bytes[..to]) < to { fail @file.error(:busy) }
        offset += to
      }

      reading.page.mark(index, component.busy_states, reading.bytes[from..from + ticks])
      from += ticks
    }

    visit(edit reading.page)
  }
}

// Replaces `pages` with the batch's, and uses their memory again.
pub fn Batch.read_pages(self, edit reading: Reading, edit pages: List<Page>) {
  var count: Size = 0
  @each_page(edit reading, (edit page) => {
    pages.grow_to(count + 1, Page.new())
    swap(edit pages[count], edit page)
    count += 1
  })

  pages.truncate(count)
}
