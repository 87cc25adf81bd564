// Lists the groups of components that lose sleep together, in the same form as the spells.
import io
import ./census { Census }
import ./header { Header }
import ./ranking { Ranking }
import ./trace { Trace }

// Reads the whole trace and prints nothing, since it may still be refused.
pub fn count(take opened: Trace) -> (Census, Header) {
  var input = opened
  (head, silence, part) = (input.head, input.silence, input.part)
  census = input.fold_pages(
    Census.new(head.settle, head.components.size, part.from),
    (edit so_far, recorded) => silence.apply(recorded, page => so_far.advance(page)),
    (edit _) => {},
  )

  // Checked on every run, because only tests show that the pages cover the part.
  if census.holds.now != part.to { panic("the pages don't end where the part does") }
  (census, head)
}

pub fn print(census: Census, head: Header, top: Size) {
  ranked = Ranking.of(census, top)
  io.with_stdout(add => {
    add("held\tregained\tcomponents\n")
    for row in ranked.listed {
      names = row.group.members.list().map(component => head.components[component].name)
      add("{row.group.held}\t{row.regained}\t{names.join(",")}\n")
    }

    if ranked.more > 0 { add("{ranked.more_held}\t-\t({ranked.more} more)\n") }
    add("{ranked.opening}\t-\t(opening)\n")
  })
}
