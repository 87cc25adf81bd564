import ./page { PageLength }
import ./paging
import ./plain { Night, Settle, Step, Ticks }

fn census_of(night: Night, page_length: PageLength) -> Census {
  var census = Census.new(night.settle, night.busy.size, night.from)
  for page in paging.pages_between(night, 0, night.length(), page_length) { census.advance(page) }

  census
}

fn Census.as_plain(self) -> Map<List<Size>, Size> {
  Map.of_pairs(@held.map((members, time) => (members.list(), time)))
}

test "groups match the plain pass, however the pages are cut" (
  settle: Settle,
  steps: List<(Step, Ticks?)>,
  shortest: Ticks,
) {
  expect_plain_groups(plain.night_of(settle, steps), shortest)
}

test "a part's groups match the plain pass, wherever it begins" (
  settle: Settle,
  steps: List<(Step, Ticks?)>,
  shortest: Ticks,
  place: u16,
) {
  night = plain.night_of(settle, steps)
  expect_plain_groups(night.part(place % (night.length() + 1), night.length()), shortest)
}

fn expect_plain_groups(night: Night, shortest: Ticks) {
  for length in paging.page_lengths(shortest) {
    census = census_of(night, length)
    expect census.as_plain() == night.groups()
    expect census.held.values().sum() + census.opening() == night.awake_time()
  }
}

test "the opening belongs to no group, whoever is busy" {
  settle = each(0, 63, 64, 65, 199, 200, 1 << 56)
  census = census_of(Night { settle, busy: [List.filled(200, true)] }, 200)
  expect census.opening() == min(settle, 200)
  expect census.held.values() == if settle < 200 { [200 - settle] } else { List<Size>() }
}

test "a part has just what's left of the trace's opening" {
  (from, opening, held) = each((1, 99, 100), (64, 36, 100), (100, 0, 100), (101, 0, 99))
  census = census_of(Night { settle: 100, busy: [List.filled(200, true)], from }, 200)
  expect census.opening() == opening and census.held.values() == [held]
}

test "a group may have members from several words" {
  busy: List<List<Bool>> = List.filled_by(130, c => [c is 0 | 63 | 64 | 129, c == 128, false])
  expect census_of(Night { settle: 0, busy }, 3).as_plain()
    == Map.of_pairs([([0, 63, 64, 129], 1), ([128], 1)])
}
