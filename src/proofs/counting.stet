// A lemma about counting ticks, for the proofs of both the sweep and the census.

// If just the ticks `start..end` of `low..high` are counted, the count is their number.
pub proof fn count_span(low: Int, high: Int, start: Int, end: Int, is_counted: fn(Int) -> Bool) {
  require low <= start <= end <= high
  require every tick in low..high { is_counted(tick) == (start <= tick < end) }
  decreases high - low
  claim range_list(low, high).count(is_counted) == end - start

  if low < high {
    count_span(low, high - 1, min(start, high - 1), min(end, high - 1), is_counted)
  }
}
