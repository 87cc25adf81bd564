// Lists the groups of components that lose sleep together, in the same form as the spells.
import io
import ./census { Census }
import ./header { Header }
import ./name_list
import ./ranking { Ranking }
import ./trace { Trace }

// Reads the whole trace and prints nothing, since it may still be refused.
pub fn count(take opened: Trace) -> (Census, Header) {
  var input = opened
  head = input.head
  census = input.fold_pages(
    Census.new(head.settle, head.components.size, input.part.from),
    (edit so_far, page) => so_far.advance(page),
    counted: so_far => so_far.counted(),
  )

  (census, head)
}

pub fn print(census: Census, head: Header, top: Size) {
  ranked = Ranking.of(census, top)
  io.with_stdout(add => {
    add("held\tregained\tcomponents\n")
    for row in ranked.listed {
      names = name_list.of(head, row.group.members.list())
      add("{row.group.held}\t{row.regained}\t{names}\n")
    }

    if ranked.more > 0 { add("{ranked.more_held}\t-\t({ranked.more} more)\n") }
    add("{ranked.opening}\t-\t(opening)\n")
  })
}
