// Lists the runs in the order that they end, in the same form as the spells. For a file, each core
// drafts the lines of its own batches.
import io
import cpu/simd512
import ./batches { Batch }
import ./header { Header }
import ./page { Page }
import ./run_lines { RunLines, Sheet }
import ./runs { Carry, Run, Tracker }
import ./trace { Trace }

pub fn print(take opened: Trace) {
  var input = opened
  head = input.head
  var printer = Printer.new(head)
  io.with_stdout(add => add("component\tstart\tend\n"))
  if (input.batches, input.file) is (some(batches), some(file)) {
    printer = batches.fold(
      file,
      head,
      printer,
      batch => Draft.of(batch, head),
      (edit state, take draft) => io.with_stdout(add => state.add_draft(draft, head, add)),
    )
  } else {
    input.each_page(page => io.with_stdout(add => printer.add_page(page, head, add)))
  }

  io.with_stdout(add => printer.finish(head, add))
}

// Prints the runs of one page or draft after another.
type Printer { tracker: Tracker, lines: RunLines }

fn Printer.new(head: Header) -> Printer {
  Printer { tracker: Tracker.new(head.components.size), lines: RunLines.new(head) }
}

fn Printer.add_page<E>(edit self, page: Page, head: Header, add: fn([u8]) fails E) {
  @tracker.advance(page, ended => print_runs(edit @lines, ended, head, add))
}

fn Printer.add_draft<E>(edit self, draft: Draft, head: Header, add: fn([u8]) fails E) {
  for sheet in draft.sheets {
    var from: Size = 0
    for gap in sheet.gaps {
      run = @tracker.carry.complete(gap.run) else continue
      add(sheet.bytes[from..gap.at])
      print_runs(edit @lines, [run], head, add)
      from = gap.at
    }

    add(sheet.bytes[from..sheet.used])
  }

  @tracker.skip(draft.carry)
  for page in draft.rest { @add_page(page, head, add) }
}

fn Printer.finish<E>(take self, head: Header, add: fn([u8]) fails E) {
  var lines = take @lines
  @tracker.finish(ended => print_runs(edit lines, ended, head, add))
}

fn print_runs<E>(edit lines: RunLines, ended: [Run], head: Header, add: fn([u8]) fails E) {
  lines.add(ended, head, (edit sheet) => add(sheet.bytes[..sheet.used]))
  lines.flush((edit sheet) => add(sheet.bytes[..sheet.used]))
}

// A batch's lines, as far as they can be written without the batches before it. Pages whose lines
// might make the text larger than the batch are left in `rest`, and `carry` is from before those.
data Draft { sheets: List<Sheet>, carry: Carry, rest: List<Page> }

fn Draft.of(batch: Batch, head: Header) -> Draft {
  var tracker = Tracker.new(head.components.size, batch.start)
  var lines = RunLines.new(head, leaves_gaps: true), sheets = List<Sheet>(), rest = List<Page>()
  var lines_left = batch.size() / longest_line(head) - head.components.size
  batch.each_page(page => {
    lines_left -= count_starts(page)
    if lines_left < 0 {
      rest.push(page)
    } else {
      tracker.advance(
        page,
        ended => lines.add(ended, head, (edit sheet) => keep(edit sheet, edit sheets)),
      )
    }
  })

  lines.flush((edit sheet) => keep(edit sheet, edit sheets))
  Draft { sheets, carry: tracker.carry, rest }
}

fn keep(edit sheet: Sheet, edit sheets: List<Sheet>) { sheets.push(replace(edit sheet, Sheet {})) }

fn longest_line(head: Header) -> Int {
  var longest_name: Size = 0
  for component in head.components { longest_name = max(longest_name, component.name.size) }

  longest_name + "\t{head.length}\t{head.length}\n".size
}

simd fn count_starts(page: Page) -> Int {
  simd512.enable()

  var count = 0
  for lane in page.lanes { count += runs.count_starts(lane.busy, false) }

  count
}
