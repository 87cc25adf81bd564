// Lists the groups of components that lose sleep together, in the same form as the spells.
import io
import ./census { Census }
import ./name_list
import ./ranking { Ranking }
import ./trace { Request, Trace }

// Reads the whole trace first, so one that's refused gives no list. Ranking can take minutes, so it
// comes after the check for a change to the file.
pub fn print(request: Request, top: Size) {
  (census, head) = request.read((edit input) => (count(edit input), input.head))
  ranked = Ranking.of(census, top)
  io.with_stdout(add => {
    add("held\tregained\tcomponents\n")
    for row in ranked.listed {
      add("{row.group.held}\t{row.regained}\t{name_list.of(head, row.group.members.list())}\n")
    }

    if ranked.more > 0 { add("{ranked.more_held}\t-\t({ranked.more} more)\n") }
    add("{ranked.opening}\t-\t(opening)\n")
  })
}

fn count(edit input: Trace) -> Census {
  input.fold_pages(
    Census.new(input.head.settle, input.head.components.size, input.part.from),
    (edit census, page) => census.advance(page),
    counted: Census.counted,
  )
}
