import random
import ./header { Component }
import ./states { StateSet }

fn header_of(name_sizes: [Int]) -> Header {
  components = name_sizes.map(size => {
    Component { name: "n".repeat(size), busy_states: StateSet.of([]) }
  })

  Header { length: 0, settle: 0, components }
}

fn expect_plain_lines(head: Header, runs: [Run]) {
  var lines = RunLines.new(head), written = List<u8>(), expected = ""
  var growing = Sheet.new(leaves_gaps: false), flushed = Sheet.new(leaves_gaps: false)
  for some_runs in runs.chunks(700) {
    lines.add(some_runs, head, edit growing, (edit _) => {})
    lines.add(some_runs, head, edit flushed, (edit sheet) => {
      written.extend(sheet.text())
      sheet.clear()
    })
  }

  written.extend(flushed.text())
  for run in runs {
    expected.add("{head.components[run.component].name}\t{run.start}\t{run.end}\n")
  }

  expect written.utf8() == expected and growing.text().utf8() == expected
}

fn random_runs(seed: Int, count: Size, first_tick: Size, component_count: Size) -> List<Run> {
  var rng = random.new(seed), end = first_tick
  List.filled_by(count, _ => {
    end += rng.below(50)
    start = max(end - 1 - rng.below(if rng.chance(0.1) { 30_000 } else { 20 }), 0)
    Run { component: rng.below(component_count), start, end }
  })
}

type Digits = Int where 0 <= it <= 16

test "lines match the plain ones, for times and names of any length" (seed: u32, digits: Digits) {
  head = header_of([1, 5, piece_room - 1, piece_room, piece_room + 1])
  expect_plain_lines(head, random_runs(seed, 500, max(Int(10).pow(digits) - 12_000, 0), 5))
}

test "times are right at the borders of blocks" {
  border = each(1, 2, 10, (1 << 56) / block_ticks) * block_ticks
  times = [border - 2, border - 1, border, border + 1, border + 2]
  var runs = List<Run>()
  for at, end in times {
    for start in times[..at] { runs.grow_by(2, Run { component: 0, start, end }) }
  }

  expect_plain_lines(header_of([3]), runs)
}

test "no line is lost when a sheet fills, even one that's longer than a sheet" {
  expect_plain_lines(header_of([piece_room]), random_runs(1, 4000, 1 << 55, 1))
  expect_plain_lines(header_of([2, 2 * sheet_step]), random_runs(1, 6, 50_000, 2))
}
