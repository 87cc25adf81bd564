// Lists that other programs can read: a line of headings, and then a line for each item, with tabs
// between the columns. Times are in milliseconds, and an end is the first one after the item.
import io
import ./header { Header }
import ./run_lines { RunLines }
import ./runs
import ./sweep { Spell }
import ./trace

// Prints the runs in the order that they end.
pub fn print_runs(edit input: io.Reader, head: Header) {
  io.with_stdout(add => {
    add("component\tstart\tend\n")
    var tracker = runs.Tracker.new(head.components.size), lines = RunLines.new(head)
    trace.each_page(edit input, head, page => {
      tracker.advance(page, ended => lines.add(ended, head, add))
      lines.flush(add)
    })

    tracker.finish(ended => lines.add(ended, head, add))
    lines.flush(add)
  })
}

pub fn print_spells(edit input: io.Reader, head: Header) {
  io.with_stdout(add => {
    add("start\tend\tbusy\tsettling\tstarted_by\tprolonged_by\tregained\n")
    var line = ""
    _ = trace.each_spell(edit input, head, spell => print_spell(spell, head, edit line, add))
  })
}

fn print_spell(spell: Spell, head: Header, edit line: Text, add: fn([u8]) fails io.Error) {
  line.clear()
  line.add("{spell.start}\t{spell.end()}\t{spell.busy}\t{spell.settling}\t")
  add_names(edit line, spell, head, part => part.started)
  line.push('\t')
  add_names(edit line, spell, head, part => part.prolonged)
  line.push('\t')
  add_list(
    edit line,
    spell,
    part => part.regained > 0,
    (edit text, component) => {
      text.add("{head.components[component].name}={spell.parts[component].regained}")
    },
  )

  line.push('\n')
  add(line)
}

// Adds the names of the chosen components, with commas between them, or "-" if there are none.
pub fn add_names(edit line: Text, spell: Spell, head: Header, is_chosen: fn(sweep.Part) -> Bool) {
  add_list(edit line, spell, is_chosen, (edit text, component) => {
    text.add(head.components[component].name)
  })
}

fn add_list(
  edit line: Text,
  spell: Spell,
  is_chosen: fn(sweep.Part) -> Bool,
  add_item: fn(edit Text, Size),
) {
  size_before = line.size
  for component, part in spell.parts {
    if not is_chosen(part) { continue }
    if line.size > size_before { line.push(',') }
    add_item(edit line, component)
  }

  if line.size == size_before { line.push('-') }
}
