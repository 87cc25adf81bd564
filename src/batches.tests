import system { FakeDisk }
import ./header { Component }
import ./states { StateSet }

with Fs, Disk, FileInfo, FileControl = FakeDisk.new()

fn header_of(length: Size, count: Size) -> Header {
  component = Component { name: "c", busy_states: StateSet.of([1]) }
  Header { length, settle: 0, components: List.filled(count, component) }
}

test "only a file of the right size, with more than one batch, is divided" {
  Fs.files["night"] = []
  (file, head) = (io.open("night"), header_of(10_000, 2))
  expect Batches.of(file, head, 7, 20_007, 1)
    is some(Batches { offset: 7, ticks: page.page_ticks, .. })
  expect Batches.of(file, head, 7, each(none, 0, 20_006, 20_008), 1) is none
  expect Batches.of(file, head, 7, 20_007, usual_bytes) is none
  expect Batches.of(file, header_of(1 << 56, 256), 7, 7, 1) is none
}

// Saves pages in which component `c` is busy at just the tick `c`, counted from each page's end.
fn save_pages(head: Header) -> io.File {
  var contents = List<u8>()
  for start in 0..head.length by page_ticks {
    for component in 0..head.components.size {
      contents.grow_by(min(page_ticks, head.length - start), 0)
      contents[contents.size - 1 - component] = 1
    }
  }

  Fs.files["night"] = contents
  io.open("night")
}

fn divide(file: io.File, head: Header) -> Batches {
  from file

  Batches.of(file, head, 0, file.size(), 1) else panic("the trace is too short")
}

// Returns each page's start, and how many components are busy where `save_pages` put them.
fn read_pages(batches: Batches, head: Header) -> List<(Int, Int)> {
  batches.fold(
    head,
    List<(Int, Int)>(),
    Reading {},
    (0, List<Page>()),
    (batch, edit reading, edit result) => {
      result.0 = batch.start
      batch.read_pages(edit reading, edit result.1)
    },
    (edit all, (start, pages)) => for each in pages {
      count = each.lanes.count(lane => page.has_tick(lane.busy, each.length - 1 - lane.component))
      all.push((start, count))
    },
  )
}

test "a short page's lanes may be cut by the end of a read" {
  head = header_of(page_ticks + 4000, 40)
  file = save_pages(head)
  expect read_pages(divide(file, head), head) == [(0, 40), (page_ticks, 40)]
}

test "batches are added in order, whichever core finishes first" {
  head = header_of(5 * page_ticks, 1)
  file = save_pages(head)
  batches = divide(file, head)
  simulate(only: [], () => {
    expect read_pages(batches, head) == List.filled_by(5, number => (number * page_ticks, 1))
  })
}

test "a file that shrinks while it's read is refused" {
  head = header_of(3 * page_ticks, 2)
  file = save_pages(head)
  batches = divide(file, head)
  size = each(0, page_ticks, 6 * page_ticks - 1)
  Fs.files["night"].truncate(size)
  expect read_pages(batches, head) fails Changed { name: "night" }
}
