// Lists the spells for other programs to read: a line of headings, and then a line for each, with
// tabs between the columns. Times are in milliseconds, and an end is the first one after the spell.
import io
import ./header { Header }
import ./name_list
import ./sweep { Spell, Sweep }
import ./trace { Request, Trace }

pub fn print(request: Request) { request.read(print_as_read) }

fn print_as_read(edit input: Trace) {
  head = input.head
  io.with_stdout(add => add("start\tend\tbusy\tsettling\tstarted_by\tprolonged_by\tregained\n"))
  listing = input.fold_pages(
    Listing { sweep: Sweep.new(head.settle, head.components.size, input.part.from) },
    (edit so_far, page) => so_far.sweep.advance(
      page,
      spell => list_spell(edit so_far.lines, spell, head),
    ),
    counted: so_far => so_far.sweep.counted(),
    caught_up: (edit so_far) => print_lines(edit so_far.lines),
  )

  var lines = listing.lines
  _ = listing.sweep.finish(spell => list_spell(edit lines, spell, head))
  print_lines(edit lines)
}

// `lines` are yet to be printed.
data Listing { sweep: Sweep, lines: Text = "" }

const print_size = 32 * 1024

// Without `inline`, a night of short spells takes 2% more instructions.
inline fn list_spell(edit lines: Text, spell: Spell, head: Header) {
  add_spell(edit lines, spell, head)
  if lines.size >= print_size { print_lines(edit lines) }
}

fn print_lines(edit lines: Text) {
  if lines.is_empty() { return }
  io.with_stdout(add => add(lines))
  lines.clear()
}

fn add_spell(edit line: Text, spell: Spell, head: Header) {
  line.add("{spell.start}\t{spell.end()}\t{spell.busy}\t{spell.settling}\t")
  name_list.add_chosen(edit line, head, spell.shares, share => share.started)
  line.push('\t')
  name_list.add_chosen(edit line, head, spell.shares, share => share.prolonged)
  line.push('\t')
  name_list.add_entries(
    edit line,
    spell.shares,
    share => share.regained > 0,
    (edit text, component) => {
      text.add("{head.components[component].name}={spell.shares[component].regained}")
    },
  )

  line.push('\n')
}
