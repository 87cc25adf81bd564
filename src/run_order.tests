import ./paging
import ./plain { Night, Step, Ticks }

fn runs_of(night: Night, page_length: PageLength, most_words: Size = sort_words) -> List<Run> {
  var sorter = Sorter.new(), carry = Carry.new(night.busy.size), found = List<Run>()
  for page in paging.pages_of(night, page_length) {
    sorter.list_runs(page, edit carry, ended => found.extend(ended), most_words)
  }

  carry.finish(ended => found.extend(ended))
  found
}

fn plain_runs(night: Night) -> List<Run> {
  night.runs().map(((component, span)) => Run { component, start: span.start, end: span.end })
}

test "runs match the plain pass, however the pages are cut and sorted" (
  steps: List<(Step, Ticks?)>,
  shortest: Ticks,
) {
  night = plain.night_of(0, steps)
  runs = plain_runs(night)
  for length in paging.page_lengths(shortest) { expect runs_of(night, length) == runs }
  for most_words in [1, 7] { expect runs_of(night, page_ticks, most_words) == runs }
}

test "every tick of a page may be an edge" {
  length = each(page_ticks - 1, page_ticks, page_ticks + 65)
  busy = List.filled_by(3, component => List.filled_by(length, tick => (tick + component) % 2 == 0))
  night = Night { settle: 0, busy }
  expect runs_of(night, page_ticks, each(1, sort_words)) == plain_runs(night)
}

test "runs may touch both ends of the trace" {
  night = Night { settle: 0, busy: [[true, true, true], [true, false, true]] }
  expect runs_of(night, 1) == [
    Run { component: 1, start: 0, end: 1 },
    Run { component: 0, start: 0, end: 3 },
    Run { component: 1, start: 2, end: 3 },
  ]
}

// Finds the runs of every `batch_pages` pages by themselves, and then joins those.
fn runs_by_batches(night: Night, page_length: PageLength, batch_pages: Int) -> List<Run> {
  var sorter = Sorter.new(), found = List<Run>()
  var whole = Carry.new(night.busy.size), restarted = Carry.new(night.busy.size)
  for batch in paging.pages_of(night, page_length).chunks(batch_pages) {
    restarted.restart(whole.now)
    for page in batch {
      sorter.list_runs(
        page,
        edit restarted,
        ended => found.append(ended.filter_map(run => whole.complete(run))),
      )
    }

    whole.skip(restarted)
  }

  whole.finish(ended => found.extend(ended))
  found
}

test "runs match the plain pass, when carries start partway through" (
  steps: List<(Step, Ticks?)>,
  page_length: Ticks,
  batch_pages: Ticks,
) {
  night = plain.night_of(0, steps)
  expect runs_by_batches(night, page_length, batch_pages) == plain_runs(night)
}
