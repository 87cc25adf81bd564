// The report for people: where the night went, each component's share, and the longest spells.
import io
import unicode
import ./header { Header }
import ./name_list
import ./silence { Silence }
import ./sweep { Spell, Summary, Sweep }
import ./trace { Request, Trace }

const spells_shown = 10

// Reads the whole trace first, so one that's refused gives no report.
pub fn print(request: Request) {
  text = request.read(text_of)
  io.with_stdout(add => add(text))
}

fn text_of(edit input: Trace) -> Text {
  Findings { summary, longest, recorded } = Findings.of(edit input)
  (head, part) = (input.head, input.part)

  var title =
    "A trace of {clock(head.length)}, with a settling period of {head.settle.with_commas()} ms\n"
  if part.is_picked { title.add("From {clock(part.from)} to {clock(part.to)}\n") }
  if recorded is some(night) { title.add(silence_line(head, input.silence, summary, night)) }

  sections = [
    title,
    times_section(part.length(), summary),
    components_section(head, summary),
    spells_section(head, summary.spells, longest),
  ]

  sections.join("\n")
}

// What a report is made from. If components are silenced, `recorded` is the night that still has
// them.
data Findings { summary: Summary, longest: List<Spell>, recorded: Summary? }

// Findings that are under way. A pipe can't be read twice, so both nights are followed at once.
data Survey { sweep: Sweep, longest: List<Spell> = [], recorded: Sweep? }

fn Findings.of(edit input: Trace) -> Findings {
  claim if succeeds {
    result.summary.times.total() == input.part.to - input.part.from
  }

  blank = Sweep.new(input.head.settle, input.head.components.size, input.part.from)
  is_silenced = not input.silence.components.is_empty()
  survey = input.fold_with_recorded(
    Survey { recorded: if is_silenced { blank } else { none }, sweep: blank },
    (edit so_far, page, recorded) => {
      so_far.sweep.advance(page, spell => keep_if_long(edit so_far.longest, spell))
      if edit so_far.recorded is some(night) {
        night.advance(recorded, _ => {})
      }
    },
    counted: so_far => so_far.sweep.counted(),
  )

  var longest = survey.longest
  summary = survey.sweep.finish(spell => keep_if_long(edit longest, spell))
  Findings { summary, longest, recorded: survey.recorded.map(night => night.finish(_ => {})) }
}

// Keeps the longest spells first. Of two that are as long, the earlier comes first.
fn keep_if_long(edit longest: List<Spell>, spell: Spell) {
  if longest.size == spells_shown and spell.length() <= longest[spells_shown - 1].length() {
    return
  }

  longest.insert(longest.partition_point(kept => kept.length() >= spell.length()), spell)
  longest.truncate(spells_shown)
}

fn silence_line(head: Header, silence: Silence, silenced: Summary, recorded: Summary) -> Text {
  names = name_list.of(head, silence.components.keys())
  "Silencing {names} regains {clock(silenced.times.asleep - recorded.times.asleep)}\n"
}

fn times_section(length: Size, summary: Summary) -> Text {
  times = summary.times
  rows = [("asleep", times.asleep), ("settling", times.settling), ("busy", times.busy)]
  unicode.format_table(rows.map(((name, time)) => ["{name}", clock(time), percent(time, length)]), [
    :left,
    :right,
    :right,
  ])
}

// Lists the components that cost the most sleep first.
fn components_section(head: Header, summary: Summary) -> Text {
  var order = List.filled_by(head.components.size, index => index)
  order.sort_by(index => -summary.tallies[index].regained)

  var rows: List<List<Text>> = [["component", "runs", "busy", "started", "prolonged", "regained"]]
  for index in order {
    tally = summary.tallies[index]
    rows.push([
      head.components[index].name,
      tally.runs.with_commas(),
      clock(tally.busy),
      tally.started.with_commas(),
      tally.prolonged.with_commas(),
      clock(tally.regained),
    ])
  }

  awake = summary.times.busy + summary.times.settling
  rest = awake - summary.tallies.sum(tally => tally.regained)
  unicode.format_table(rows, [:left, :right, :right, :right, :right, :right])
    + "\nOf {clock(awake)} awake, {clock(rest)} can't be regained by silencing one component.\n"
}

fn spells_section(head: Header, count: Size, longest: [Spell]) -> Text {
  total = count.with_noun("waking spell", "waking spells")
  if count == 0 { return "{total}\n" }

  var rows: List<List<Text>> = [["at", "length", "started by", "prolonged by"]]
  for spell in longest {
    var starters = "", prolongers = ""
    name_list.add_chosen(edit starters, head, spell.shares, share => share.started)
    name_list.add_chosen(edit prolongers, head, spell.shares, share => share.prolonged)
    rows.push([clock(spell.start), clock(spell.length()), starters, prolongers])
  }

  title = if count > longest.size { "The {longest.size} longest of {total}" } else { total }
  "{title}\n\n" + unicode.format_table(rows, [:right, :right])
}

// Shows a time exactly, as hours:minutes:seconds.
fn clock(ms: Size) -> Text {
  (minutes, seconds) = (ms / 60_000 % 60, ms / 1000 % 60)
  "{ms / 3_600_000}:{minutes.zero_pad(2)}:{seconds.zero_pad(2)}.{(ms % 1000).zero_pad(3)}"
}

fn percent(time: Size, whole: Size) -> Text {
  if whole == 0 { "-" } else { "{(100.0 * F64(time) / F64(whole)).to_fixed(1)}%" }
}
