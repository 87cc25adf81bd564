// Lists the runs in the order that they end, in the same form as the spells. For a file, each core
// drafts the lines of its own batches.
import io
import cpu/simd512
import ./batches { Reading }
import ./header { Header }
import ./page { Page }
import ./run_lines { RunLines, Sheet }
import ./run_order { Sorter }
import ./runs { Carry, Run }
import ./trace { Request, SilencedBatch, Trace }

pub fn print(request: Request) { request.read(print_as_read) }

fn print_as_read(edit input: Trace) {
  head = input.head
  io.with_stdout(add => add("component\tstart\tend\n"))
  var printer = input.fold_drafts(
    Printer.new(head),
    Desk.new(head),
    Draft.new(head),
    write: (batch, edit desk, edit draft) => draft.write(batch, head, edit desk),
    add_draft: (edit so_far, draft) => io.with_stdout(add => so_far.add_draft(draft, head, add)),
    add_page: (edit so_far, page) => io.with_stdout(add => so_far.add_page(page, head, add)),
  )

  io.with_stdout(add => printer.finish(head, add))
}

// Prints the runs of one page or draft after another.
type Printer { carry: Carry, sorter: Sorter, output: Output }

fn Printer.new(head: Header) -> Printer {
  Printer {
    carry: Carry.new(head.components.size),
    sorter: Sorter.new(),
    output: Output { lines: RunLines.new(head), sheet: Sheet.new(leaves_gaps: false) },
  }
}

fn Printer.add_page<E>(edit self, page: Page, head: Header, add: fn([u8]) fails E) {
  @sorter.list_runs(page, edit @carry, ended => @output.print(ended, head, add))
}

fn Printer.add_draft<E>(edit self, draft: Draft, head: Header, add: fn([u8]) fails E) {
  var from: Size = 0
  for gap in draft.sheet.gaps {
    run = @carry.complete(gap.run) else continue
    add(draft.sheet.text()[from..gap.at])
    @output.print([run], head, add)
    from = gap.at
  }

  add(draft.sheet.text()[from..])
  @carry.skip(draft.carry)
  for page in draft.rest { @add_page(page, head, add) }
}

fn Printer.finish<E>(edit self, head: Header, add: fn([u8]) fails E) {
  @carry.finish(ended => @output.print(ended, head, add))
}

type Output { lines: RunLines, sheet: Sheet }

fn Output.print<E>(edit self, ended: [Run], head: Header, add: fn([u8]) fails E) {
  @lines.add(ended, head, edit @sheet, (edit sheet) => flush(edit sheet, add))
  flush(edit @sheet, add)
}

fn flush<E>(edit sheet: Sheet, add: fn([u8]) fails E) {
  add(sheet.text())
  sheet.clear()
}

// A core's scratch space.
data Desk { reading: Reading, sorter: Sorter, lines: RunLines }

fn Desk.new(head: Header) -> Desk {
  Desk { reading: Reading {}, sorter: Sorter.new(), lines: RunLines.new(head) }
}

// A batch's lines, as far as they can be written without the batches before it. Pages whose lines
// might make the text larger than the batch are left in `rest`, and `carry` is from before those.
data Draft { sheet: Sheet, carry: Carry, rest: List<Page> }

fn Draft.new(head: Header) -> Draft {
  Draft { sheet: Sheet.new(leaves_gaps: true), carry: Carry.new(head.components.size), rest: [] }
}

fn Draft.write(edit self, batch: SilencedBatch, head: Header, edit desk: Desk) {
  @sheet.clear()
  @carry.restart(batch.start())
  @rest.clear()

  // A line is counted where its run starts. But `restart` has given each component a run that
  // starts in none of these pages, so a line is set aside for each of those.
  var lines_left = batch.size() / longest_line(head) - head.components.size
  batch.each_page(edit desk.reading, page => {
    lines_left -= count_starts(page)
    if lines_left < 0 {
      @rest.push(page)
    } else {
      desk.sorter.list_runs(page, edit @carry, ended => {
        desk.lines.add(ended, head, edit @sheet, (edit _) => {})
      })
    }
  })
}

fn longest_line(head: Header) -> Int {
  var longest_name: Size = 0
  for component in head.components { longest_name = max(longest_name, component.name.size) }

  longest_name + "\t{head.length}\t{head.length}\n".size
}

simd fn count_starts(page: Page) -> Int {
  simd512.enable()

  var count = 0
  for lane in page.lanes {
    count += runs.count_starts(lane.busy, after_counted_run: false)
  }

  count
}
