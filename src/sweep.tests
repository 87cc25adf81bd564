import ./page { PageLength }
import ./paging
import ./plain { Night, Settle, Span, Step, Ticks, Waking }

fn sweep_of(night: Night, page_length: PageLength = 6) -> (List<Spell>, Summary) {
  var sweep = Sweep.new(night.settle, night.busy.size, night.from), spells = List<Spell>()
  for page in paging.pages_of(night, page_length) {
    sweep.advance(page, spell => spells.push(spell))
  }

  summary = sweep.finish(spell => spells.push(spell))
  (spells, summary)
}

fn Spell.as_plain(self) -> Waking {
  Waking {
    span: Span { start: @start, end: @end() },
    busy: @busy,
    started: @shares.map(share => share.started),
    prolonged: @shares.map(share => share.prolonged),
    regained: @shares.map(share => share.regained),
  }
}

test "spells match the plain pass, however the pages are cut" (
  settle: Settle,
  steps: List<(Step, Ticks?)>,
  shortest: Ticks,
) {
  expect_plain_spells(plain.night_of(settle, steps), shortest)
}

fn expect_plain_spells(night: Night, shortest: Ticks) {
  spells = night.spells()
  for length in paging.page_lengths(shortest) {
    expect sweep_of(night, length).0.map(spell => spell.as_plain()) == spells
  }
}

test "the summary matches the plain pass" (settle: Settle, steps: List<(Step, Ticks?)>) {
  expect_plain_summary(plain.night_of(settle, steps))
}

test "a part's spells and summary match the plain pass, wherever it begins" (
  settle: Settle,
  steps: List<(Step, Ticks?)>,
  shortest: Ticks,
  place: u16,
) {
  whole = plain.night_of(settle, steps)
  night = whole.part(place % (whole.length() + 1), whole.length())
  expect_plain_spells(night, shortest)
  expect_plain_summary(night)
}

fn expect_plain_summary(night: Night) {
  spells = night.spells()
  awake = night.awake_time()
  busy = spells.sum(spell => spell.busy)
  summary = Summary {
    times: Times { asleep: night.length() - night.from - awake, settling: awake - busy, busy },
    spells: spells.size,
    tallies: List.filled_by(3, component => Tally {
      runs: plain.spans(night.busy[component][night.from..]).size,
      busy: night.busy[component][night.from..].count(is_busy => is_busy),
      started: spells.count(spell => spell.started[component]),
      prolonged: spells.count(spell => spell.prolonged[component]),
      regained: awake - night.silenced(component).awake_time(),
    }),
  }

  for length in paging.page_lengths(6) {
    (_, found) = sweep_of(night, length)
    expect found.times == summary.times and found.spells == summary.spells
    expect found.tallies == summary.tallies
  }
}

test "no lost sleep goes unexplained" (settle: Settle, steps: List<(Step, Ticks?)>) {
  for spell in sweep_of(plain.night_of(settle, steps)).0 {
    expect spell.shares.any(share => share.started) == (spell.start > 0)
    expect spell.shares.all(share => share.regained == 0 or share.started or share.prolonged)
    expect spell.shares.sum(share => share.regained) <= spell.length()
  }
}

// Describes the spells of a night that's drawn with a # for each busy tick. The components are
// a, b and c, and each spell reads "SPAN STARTERS/PROLONGERS REGAINED".
fn described(settle: Size, lanes: [Str], from: Size = 0) -> List<Text> {
  night = Night { settle, busy: lanes.map(lane => lane.bytes.map(state => state == '#')), from }
  sweep_of(night).0.map(spell => {
    var started = "", prolonged = ""
    for component, share in spell.shares {
      if share.started { started.push("abc"[component]) }
      if share.prolonged { prolonged.push("abc"[component]) }
    }

    "{spell.start}..{spell.end()} {started}/{prolonged} {spell.shares.map(share => share.regained)}"
  })
}

test "a run that's hidden inside another prolongs nothing" {
  expect described(2, ["...####....", "....##....."]) == ["0..2 / [0, 0]", "3..9 a/ [2, 0]"]
  expect described(0, [".####.", "...##."]) == ["1..5 a/ [2, 0]"]
}

test "a run that outlasts the earlier ones prolongs the spell" {
  expect described(0, [".###...", "...###."]) == ["1..6 a/b [2, 2]"]
}

test "components that tie are all named, and share no credit" {
  expect described(0, [".##...", ".##...", "......"]) == ["1..3 ab/ [0, 0, 0]"]
  expect described(0, [".#....", "..###.", "..###."]) == ["1..5 a/bc [1, 0, 0]"]
}

test "a spell only ends with a tick of sleep" {
  expect described(2, ["...#..#...."]) == ["0..2 / [0]", "3..9 a/a [6]"]
  expect described(2, ["...#...#..."]) == ["0..2 / [0]", "3..6 a/ [3]", "7..10 a/ [3]"]
}

test "spells may touch both ends of the trace" {
  expect described(0, ["##..#"]) == ["0..2 /a [2]", "4..5 a/ [1]"]
  expect described(1 << 56, ["##..#"]) == ["0..5 /a [0]"]
  expect described(3, [""]) == []
}

test "a spell that's under way counts from there, and names the runs that reach that far" {
  lanes: List<Str> = ["...###.......", ".....###....."]
  expect described(2, lanes, from: 3) == ["3..10 a/b [2, 2]"]
  expect described(2, lanes, from: 5) == ["5..10 a/b [0, 2]"]
  expect described(2, lanes, from: 6) == ["6..10 /b [0, 2]"]
  expect described(2, lanes, from: 9) == ["9..10 / [0, 1]"]
  expect described(2, lanes, from: 10) == []
}

test "a part blames no run that the whole night doesn't" {
  expect described(0, [".####.", "..##.."], from: 2) == ["2..5 a/ [1, 0]"]
  expect described(2, ["...#.....", ".....#..."], from: 5) == ["5..8 /b [0, 2]"]
  expect described(0, ["####."], from: 2) == ["2..4 /a [2]"]
}
