// What each command should print for a night, as worked out from the plain pass. It calls none of
// the program's code. The components are named c0, c1 and so on, as `encode` names them.
import server/scenarios { CommandResult }
import ../plain { Night }

pub fn plain_spells(night: Night) -> Text {
  count = night.busy.size
  var text = "start\tend\tbusy\tsettling\tstarted_by\tprolonged_by\tregained\n"
  for spell in night.spells() {
    (start, end) = (spell.span.start, spell.span.end)
    text.add("{start}\t{end}\t{spell.busy}\t{end - start - spell.busy}\t")
    text.add(cell(count, c => if spell.started[c] { "c{c}" } else { none }) + "\t")
    text.add(cell(count, c => if spell.prolonged[c] { "c{c}" } else { none }) + "\t")
    text.add(cell(count, c => if spell.regained[c] > 0 {
      "c{c}={spell.regained[c]}"
    } else {
      none
    }))

    text.add("\n")
  }

  text
}

pub fn plain_runs(night: Night) -> Text {
  lines = night.runs().map(((component, span)) => "c{component}\t{span.start}\t{span.end}\n")
  "component\tstart\tend\n" + lines.join("")
}

// What a group regains is found by silencing it, and not from the other groups.
pub fn plain_groups(night: Night, top: Size) -> CommandResult {
  ranked = night.groups().into_list().sorted_by(((members, held)) => (-held, members.size, members))
  awake = night.awake_time()
  var lines = List<Text>()
  for (members, held) in ranked.first_items(top) {
    var quieter = night
    for component in members { quieter = quieter.silenced(component) }
    lines.push("{held}\t{awake - quieter.awake_time()}\t{members.map(c => "c{c}").join(",")}")
  }

  if ranked.size > top {
    lines.push("{ranked[top..].sum(((_, held)) => held)}\t-\t({ranked.size - top} more)")
  }

  opening = List.filled_by(night.length(), tick => tick < night.settle)[night.from..]
  lines.push("{opening.count(is_opening => is_opening)}\t-\t(opening)")
  groups_result(lines)
}

pub fn groups_result(lines: [Text]) -> CommandResult {
  CommandResult { stdout: "held\tregained\tcomponents\n" + lines.join("\n") + "\n" }
}

pub fn plain_title(night: Night) -> Text {
  length = plain_clock(night.length())
  "A trace of {length}, with a settling period of {night.settle.with_commas()} ms"
}

// The report's lines after its title, without blank ones, and with one space between columns.
pub fn plain_report(night: Night) -> List<Text> {
  (length, count, spells) = (night.length() - night.from, night.busy.size, night.spells())
  awake = night.awake_time()
  busy = spells.sum(spell => spell.busy)
  var lines = List<Text>()
  for (name, time) in [("asleep", length - awake), ("settling", awake - busy), ("busy", busy)] {
    share = if length == 0 { "-" } else { "{(F64(100 * time) / F64(length)).to_fixed(1)}%" }
    lines.push("{name} {plain_clock(time)} {share}")
  }

  regained = List.filled_by(count, c => awake - night.silenced(c).awake_time())
  lines.push("component runs busy started prolonged regained")
  for c in List.filled_by(count, c => c).sorted_by(c => (-regained[c], c)) {
    cells = [
      plain.spans(night.busy[c][night.from..]).size.with_commas(),
      plain_clock(night.busy[c][night.from..].count(is_busy => is_busy)),
      spells.count(spell => spell.started[c]).with_commas(),
      spells.count(spell => spell.prolonged[c]).with_commas(),
      plain_clock(regained[c]),
    ]

    lines.push("c{c} " + cells.join(" "))
  }

  rest = plain_clock(awake - regained.sum())
  lines.push("Of {plain_clock(awake)} awake, {rest} can't be regained by silencing one component.")

  total = "{spells.size.with_commas()} waking spell{if spells.size == 1 { "" } else { "s" }}"
  lines.push(if spells.size > 10 { "The 10 longest of {total}" } else { total })
  if not spells.is_empty() { lines.push("at length started by prolonged by") }
  ranked = spells.sorted_by(spell => (spell.span.start - spell.span.end, spell.span.start))
  for spell in ranked.first_items(10) {
    cells = [
      plain_clock(spell.span.start),
      plain_clock(spell.span.end - spell.span.start),
      cell(count, c => if spell.started[c] { "c{c}" } else { none }),
      cell(count, c => if spell.prolonged[c] { "c{c}" } else { none }),
    ]

    lines.push(cells.join(" "))
  }

  lines
}

pub fn without_layout(text: Str) -> List<Text> {
  text.lines().map(line => line.words().list().join(" ")).filter(line => not line.is_empty())
}

// These nights are shorter than a minute.
pub fn plain_clock(ms: Int) -> Text { "0:00:{(ms / 1000).zero_pad(2)}.{(ms % 1000).zero_pad(3)}" }

pub fn cell(count: Size, item: fn(Size) -> Text?) -> Text {
  items = List.filled_by(count, component => component).filter_map(item)
  if items.is_empty() { "-" } else { items.join(",") }
}
