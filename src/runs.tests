import ./plain { Night, Step, Ticks }

fn runs_of(night: Night, longest: Ticks) -> List<Run> {
  var tracker = Tracker.new(night.busy.size), found = List<Run>()
  night.each_stretch(
    longest,
    (busy, length) => tracker.advance(busy, length, run => found.push(run)),
  )
  tracker.finish(run => found.push(run))
  found
}

test "runs match the plain pass, however the stretches are cut" (
  steps: List<(Step, Ticks?)>,
  longest: Ticks,
) {
  night = plain.night_of(0, steps)
  expect runs_of(night, longest)
    == night.runs().map(((component, span)) => Run { component, start: span.start, end: span.end })
}

test "runs may touch both ends of the trace" {
  night = Night { settle: 0, busy: [[true, true, true], [true, false, true]] }
  expect runs_of(night, 1) == [
    Run { component: 1, start: 0, end: 1 },
    Run { component: 0, start: 0, end: 3 },
    Run { component: 1, start: 2, end: 3 },
  ]
}
