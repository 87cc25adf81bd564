// Reads a file's pages on all cores. Copying them from the system is most of the program's work.
import cores
import io
import ./header { Header }
import ./page { Page, page_ticks }

// A core takes about this many bytes at a time.
pub const usual_bytes = 1 << 20

// Several batches are in memory at once, so a trace with more components is read in order.
const most_components = 1024

// A read of this size is still in the core's cache when it's marked.
const read_bytes = 16 * page_ticks

// How a file is divided. `offset` is where its first page is, and `ticks` is a batch's length.
pub type Batches { offset: Size, ticks: Size where it > 0 }

// Returns none if the trace should be read in order. That includes one whose size is wrong, so that
// there's one place that finds such damage.
pub fn Batches.of(head: Header, offset: Size, file_size: Size?, batch_bytes: Size) -> Batches? {
  count = head.components.size
  if count > most_components { return none }
  if (try file_size) - offset != (try head.length.checked_mul(count)) { return none }

  ticks = max(batch_bytes / (count * page_ticks), 1) * page_ticks
  if head.length <= ticks { none } else { Batches { offset, ticks } }
}

// The pages for the ticks `start..end`, which are at `offset` in the file.
pub type Batch {
  pub readonly start: Size,
  end: Size,
  offset: Size,
  file: read io.File,
  head: read Header,
}

// Calls `work` for each batch, on all cores, and passes its results to `add` in order.
pub fn Batches.fold<S: Owned, R: Copy + Owned, E: Copy>(
  self,
  file: io.File,
  head: Header,
  take initial: S,
  work: concurrent fn(Batch) -> R fails E | io.Error,
  add: concurrent fn(edit S, take R) fails E | io.Error,
) -> S {
  (state, _) = cores.fold_stream(
    0,
    (edit next) => if next < head.length { replace(edit next, next + @ticks) } else { none },
    :in_order,
    initial,
    start => work(Batch {
      start,
      end: min(start + @ticks, head.length),
      offset: @offset + start * head.components.size,
      file,
      head,
    }),
    add,
  )

  state
}

// Returns how many bytes of the file the batch takes.
pub fn Batch.size(self) -> Size { (@end - @start) * @head.components.size }

pub fn Batch.each_page<E>(self, visit: fn(Page) fails E) {
  var buffer = List.filled(read_bytes, u8(0)), from: Size = 0, to: Size = 0
  var offset = @offset, current = Page.new()
  end_offset = @offset + @size()
  for start in @start..@end by page_ticks {
    ticks = min(page_ticks, @end - start)
    current.reset(ticks)
    for index, component in @head.components {
      if to - from < ticks {
        // Only a short page can leave part of a lane over, which is then read again.
        offset -= to - from
        (from, to) = (0, min(read_bytes, end_offset - offset))

        // The file has become shorter since it was opened.
        if @file.read_at(offset, edit buffer[..to]) < to { fail @file.error(:busy) }
        offset += to
      }

      current.mark(index, component.busy_states, buffer[from..from + ticks])
      from += ticks
    }

    visit(current)
  }
}

pub fn Batch.pages(self) -> List<Page> {
  var pages = List<Page>()
  @each_page(page => pages.push(page))
  pages
}
