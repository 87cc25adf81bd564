// Why a lane's edges, taken in pairs, are its runs.
part of run_order

// Whether `left` has just those of `words` from `next` on.
spec fn is_rest(left: u64, words: u64, next: Int) -> Bool {
  0 <= next <= page_words and every word in 0..page_words {
    has_bit(left, word) == (word >= next and has_bit(words, word))
  }
}

// The ticks of a word's bits, if its first tick is `first`.
spec fn ticks_of(bits: u64, first: Int) -> [Int] {
  opaque

  decreases bits
  claim result.size == bits.count_ones() and is_rising(result)
  claim every tick in result { has_bit(bits, tick - first) }
  claim every tick in first..first + word_ticks {
    if has_bit(bits, tick - first) { result.has(tick) }
  }

  if bits == 0 { return [] }
  rest = bits & (bits -% 1)
  lowest = bits.trailing_zeros()
  prove rest < bits and rest.count_ones() == bits.count_ones() - 1
  prove has_bit(bits, lowest)
  prove every k in 0..word_ticks { has_bit(rest, k) == (has_bit(bits, k) and k > lowest) }
  prove every k in 0..lowest { not has_bit(bits, k) }
  [first + lowest] + ticks_of(rest, first)
}

spec fn is_rising(ticks: [Int]) -> Bool {
  every later in 0..ticks.size {
    every earlier in 0..later { ticks[earlier] < ticks[later] }
  }
}

// Whether these are just the marked ticks in `from..to`, in order.
spec fn lists_marks(ticks: [Int], marks: Masks, from: Int, to: Int) -> Bool {
  opaque

  is_rising(ticks)
    and (every tick in ticks { from <= tick < to and is_marked(marks, tick) })
    and every tick in from..to {
      if is_marked(marks, tick) { ticks.has(tick) }
    }
}

proof fn one_more_word(ticks: [Int], marks: Masks, from: Int, next: Int, word: Int) {
  require 0 <= from <= next <= word < page_words
  require lists_marks(ticks, marks, from * word_ticks, next * word_ticks)
  require every skipped in next..word { marks[skipped] == 0 }
  claim lists_marks(
    ticks + ticks_of(marks[word], word * word_ticks),
    marks,
    from * word_ticks,
    (word + 1) * word_ticks,
  )

  prove every tick in next * word_ticks..word * word_ticks { not is_marked(marks, tick) }
}

spec fn is_edge(busy: Masks, tick: Int) -> Bool {
  tick > 0 and is_marked(busy, tick) != is_marked(busy, tick - 1)
}

// Whether these are just the lane's edges in `from..to`, in order.
spec fn lists_edges(ticks: [Int], busy: Masks, from: Int, to: Int) -> Bool {
  opaque

  is_rising(ticks)
    and (every tick in ticks { from <= tick < to and is_edge(busy, tick) })
    and every tick in from..to {
      if is_edge(busy, tick) { ticks.has(tick) }
    }
}

proof fn edge_marks(ticks: [Int], marks: Masks, busy: Masks, from: Int, next: Int, to: Int) {
  require 0 <= from <= next <= to <= page_words
  require lists_marks(ticks, marks, from * word_ticks, next * word_ticks)
  require every skipped in next..to { marks[skipped] == 0 }
  require every tick in from * word_ticks..to * word_ticks {
    is_marked(marks, tick) == is_edge(busy, tick)
  }

  claim lists_edges(ticks, busy, max(from * word_ticks, 1), to * word_ticks)
}

// Starts and ends take turns, and a lane doesn't change between them.
proof fn edges_alternate(ticks: [Int], busy: Masks, from: Int, to: Int, at: Int) {
  require from > 0 and lists_edges(ticks, busy, from, to) and 0 <= at < ticks.size
  decreases at

  spec since = if at == 0 { from - 1 } else { ticks[at - 1] }
  spec is_end = (Int(is_marked(busy, from - 1)) + at) % 2 == 1
  claim every tick in since..ticks[at] { is_marked(busy, tick) == is_end }
  claim since < ticks[at] and is_marked(busy, ticks[at] - 1) == is_end
  claim is_marked(busy, ticks[at]) != is_end

  unfold lists_edges(ticks, busy, from, to)
  if at > 0 { edges_alternate(ticks, busy, from, to, at - 1) }
}

proof fn edges_pair_up(edges: [u16], ticks: [Int], busy: Masks, from: Int, to: Int, length: Int) {
  spec missing = Int(is_marked(busy, from - 1))
  spec count = missing + ticks.size - Int(ticks.size > 0 and ticks[ticks.size - 1] == length)

  require from > 0 and lists_edges(ticks, busy, from, to)
  require every tick in length..page_ticks { not is_marked(busy, tick) }
  require edges.size == count - count % 2
  require every at in missing..edges.size { edges[at] == ticks[at - missing] }

  claim are_pairs(edges, busy, from, min(to, length))

  prove every at, tick in ticks { is_run_end(busy, tick) == ((missing + at) % 2 == 1) } by {
    edges_alternate(ticks, busy, from, to, at)
  }

  ends = ends_of(edges)
  prove every run, end in ends { end == ticks[2 * run + 1 - missing] }
  prove every at, tick in ticks {
    if tick < length and is_run_end(busy, tick) {
      ends[(missing + at) / 2] == tick and ends.has(tick)
    }
  }

  prove every run in 1..ends.size { is_run(busy, edges[2 * run], ends[run]) } by {
    edges_alternate(ticks, busy, from, to, 2 * run + 1 - missing)
  }
}

spec fn is_run_end(busy: Masks, tick: Int) -> Bool {
  is_marked(busy, tick - 1) and not is_marked(busy, tick)
}

spec fn is_run(busy: Masks, start: Int, end: Int) -> Bool {
  0 < start < end
    and not is_marked(busy, start - 1)
    and every tick in start..end { is_marked(busy, tick) }
}

spec fn ends_of(edges: [u16]) -> [Int] {
  opaque

  claim result.size == edges.size / 2
  claim every run, end in result { end == edges[2 * run + 1] }

  range_list(0, edges.size / 2).map(run => Int(edges[2 * run + 1]))
}

// Whether `edges` has a start and an end for just the runs that end in `from..to`, in order. The
// first start may be missing.
spec fn are_pairs(edges: [u16], busy: Masks, from: Int, to: Int) -> Bool {
  opaque

  ends = ends_of(edges)
  edges.size % 2 == 0
    and is_rising(ends)
    and (every end in ends { from <= end < to and is_run_end(busy, end) })
    and (every tick in from..to {
      if is_run_end(busy, tick) { ends.has(tick) }
    })
    and every run in 1..ends.size { is_run(busy, edges[2 * run], ends[run]) }
}
