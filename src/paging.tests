// Cuts the plain pass's nights into pages, as the code under test takes them.
import ./page { Lane, Page, PageLength, page_ticks, page_words }
import ./plain { Night, Ticks }

// Most real pages are whole. Short ones put many runs across their borders, and the others across
// the borders of words.
pub fn page_lengths(shortest: Ticks) -> [PageLength; 3] { [shortest, 62 + shortest, page_ticks] }

// A page begins at the night's `from`.
pub fn pages_of(night: Night, longest: PageLength) -> List<Page> {
  pages_between(night, 0, night.from, longest)
    + pages_between(night, night.from, night.length(), longest)
}

pub fn pages_between(night: Night, from: Size, to: Size, longest: PageLength) -> List<Page> {
  var pages = List<Page>()
  for start in from..to by longest {
    length = min(longest, to - start)
    var lanes = List<Lane>()
    for component, flags in night.busy {
      if not flags[start..start + length].has(true) { continue }
      var busy = [u64(0); page_words]
      for tick in 0..length { busy[tick / 64] |= u64(flags[start + tick]) << (tick % 64) }
      lanes.push(Lane(component, busy))
    }

    pages.push(Page(length, lanes))
  }

  pages
}
