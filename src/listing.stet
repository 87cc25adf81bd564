// Lists the spells for other programs to read: a line of headings, and then a line for each, with
// tabs between the columns. Times are in milliseconds, and an end is the first one after the spell.
import io
import ./header { Header }
import ./sweep { Spell, Sweep }
import ./trace { Trace }

pub fn print_spells(take opened: Trace) {
  var input = opened
  head = input.head
  io.with_stdout(add => add("start\tend\tbusy\tsettling\tstarted_by\tprolonged_by\tregained\n"))
  listing = input.fold_pages(
    Listing { sweep: Sweep.new(head.settle, head.components.size, input.part.from) },
    (edit so_far, page) => so_far.sweep.advance(
      page,
      spell => list_spell(edit so_far.lines, spell, head),
    ),
    counted: so_far => so_far.sweep.counted(),
    caught_up: (edit so_far) => print_lines(edit so_far.lines),
  )

  var lines = listing.lines
  _ = listing.sweep.finish(spell => list_spell(edit lines, spell, head))
  print_lines(edit lines)
}

// `lines` are yet to be printed.
data Listing { sweep: Sweep, lines: Text = "" }

const print_size = 32 * 1024

fn list_spell(edit lines: Text, spell: Spell, head: Header) {
  add_spell(edit lines, spell, head)
  if lines.size >= print_size { print_lines(edit lines) }
}

fn print_lines(edit lines: Text) {
  if lines.is_empty() { return }
  io.with_stdout(add => add(lines))
  lines.clear()
}

fn add_spell(edit line: Text, spell: Spell, head: Header) {
  line.add("{spell.start}\t{spell.end()}\t{spell.busy}\t{spell.settling}\t")
  add_names(edit line, spell, head, share => share.started)
  line.push('\t')
  add_names(edit line, spell, head, share => share.prolonged)
  line.push('\t')
  add_list(
    edit line,
    spell,
    share => share.regained > 0,
    (edit text, component) => {
      text.add("{head.components[component].name}={spell.shares[component].regained}")
    },
  )

  line.push('\n')
}

// Adds the names of the chosen components, with commas between them, or "-" if there are none.
pub fn add_names(edit line: Text, spell: Spell, head: Header, is_chosen: fn(sweep.Share) -> Bool) {
  add_list(edit line, spell, is_chosen, (edit text, component) => {
    text.add(head.components[component].name)
  })
}

fn add_list(
  edit line: Text,
  spell: Spell,
  is_chosen: fn(sweep.Share) -> Bool,
  add_item: fn(edit Text, Size),
) {
  size_before = line.size
  for component, share in spell.shares {
    if not is_chosen(share) { continue }
    if line.size > size_before { line.push(',') }
    add_item(edit line, component)
  }

  if line.size == size_before { line.push('-') }
}
