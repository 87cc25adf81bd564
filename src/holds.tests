import ./paging
import ./plain { Night, Step, Ticks }

expect smear(0b0100_0001, 0) == 0b0100_0001
expect smear(0b0100_0001, 2) == 0b1_1100_0111
expect smear(1, 62) == ~u64(0) >> 1

fn expect_plain_holders(night: Night, shortest: Ticks) {
  holders = night.holders()
  for length in paging.page_lengths(shortest) {
    var holds = Holds.new(night.settle, night.busy.size)
    for page in paging.pages_of(night, length) {
      for word in 0..page.length.ceil_div(word_ticks) {
        start = holds.now
        changes = holds.advance(page, word, proof_only(Timeline {}))
        for tick in start..holds.now {
          bit = u64(1) << (tick - start)
          expect [0, 1, 2].filter(c => (holds.masks[c] & bit) != 0) == holders[tick]
          expect ((changes & bit) != 0) == (tick > start and holders[tick] != holders[tick - 1])
        }
      }
    }

    expect holds.now == night.length()
  }
}

test "holders match the plain pass, however the pages are cut" (
  settle: plain.Settle,
  steps: List<(Step, Ticks?)>,
  shortest: Ticks,
) {
  expect_plain_holders(plain.night_of(settle, steps), shortest)
}

test "a hold may end at the border of a word, or outlast the trace" {
  settle = each(0, 1, 62, 63, 64, 65, 127, 128, 1 << 56)
  busy = [0, 63, 64].map(first => List.filled_by(400, tick => tick == first or tick == 200))
  expect_plain_holders(Night { settle, busy }, 2)
}
