fn parse_text(text: Str) -> Header {
  var rest = concat([text, "\n"]).reversed(), line_number = 1
  parse(edit line_number, () => rest.pop() else fail Problem.unfinished)
}

fn with_components(lines: Str) -> Header { parse_text("length 5\nsettle 2\n{lines}\ndata") }

fn busy_states_of(list: Str) -> List<Int> {
  set = with_components("component cpu {list}").components[0].busy_states
  List.filled_by(256, state => state).filter(state => set.has(u8(state)))
}

test "a header gives the times and the components in order" {
  parsed = parse_text("length 90\nsettle 0\ncomponent cpu.0 1\ncomponent Wi-Fi_2 2,4-5\ndata\nrest")
  expect parsed.length == 90 and parsed.settle == 0
  expect parsed.components.map(component => component.name) == ["cpu.0", "Wi-Fi_2"]
}

test "busy states are single or in ranges, in any order" {
  expect busy_states_of("0") == [0]
  expect busy_states_of("254-255,7,3-4,4-4") == [3, 4, 7, 254, 255]
  expect busy_states_of("0-255").size == 256
  expect busy_states_of(
    each("", "256", "-1", "1-", "3-2", "1,", "1-2-3", "1 2", "+1", "x")
  ) fails Problem.bad_states
}

test "times are plain numbers that fit" {
  number = each("", "-1", "1.5", "2s", " 1", "72057594037927937", "99999999999999999999")
  expect parse_text("length {number}") fails Problem.bad_length
  expect parse_text("length 1\nsettle {number}") fails Problem.bad_settle
}

test "names are safe to print, and differ" {
  expect with_components(
    "component {each("", "-", "1st", "a,b", "a\tb", "é")} 1"
  ) fails Problem.bad_name
  expect with_components("component a 1\ncomponent a 2") fails Problem.repeated_name
}

test "no line may be missing" {
  expect parse_text("settle 1") fails Problem.bad_length
  expect parse_text("length 1\nsettle 1\ndata") fails Problem.bad_component
  expect with_components(each("component cpu", "cpu 1", "")) fails Problem.bad_component
  expect parse_text(
    each("length 1", "length 1\nsettle 1", "length 1\nsettle 1\ncomponent a 1")
  ) fails Problem.unfinished
}

// A component's line has a range for each pair, or a single state if the two are the same.
type Ranges = List<(u8, u8)> where not it.is_empty()

fn lines_of(length: Size, settle: Size, components: [Ranges]) -> List<Text> {
  var lines: List<Text> = ["length {length}", "settle {settle}"]
  for number, ranges in components {
    items = ranges.map(((a, b)) => if a == b { "{a}" } else { "{min(a, b)}-{max(a, b)}" })
    lines.push("component c{number} " + items.join(","))
  }

  lines + ["data"]
}

test "any header means what it says" (
  length: Size,
  settle: Size,
  first: Ranges,
  rest: List<Ranges>,
) {
  components = [first] + rest
  parsed = parse_text(lines_of(length, settle, components).join("\n"))
  expect parsed.length == length and parsed.settle == settle
  expect parsed.components.size == components.size
  for number, component in parsed.components {
    expect component.name == "c{number}"
    for state in 0..256 {
      expect component.busy_states.has(u8(state))
        == components[number].any(((a, b)) => min(a, b) <= state <= max(a, b))
    }
  }
}

// Returns what's wrong with these lines, which follow the signature, and where.
fn fault_in(lines: [Text]) -> (Int, Problem)? {
  var rest = concat([lines.join("\n"), "\n"]).reversed(), line_number = 1
  _ = parse(edit line_number, () => rest.pop() else fail Problem.unfinished) catch problem {
    return (line_number, problem)
  }

  none
}

fn four_components() -> List<Text> { lines_of(5, 2, List.filled(4, [(1, 2)])) }

test "a wrong line is named by its number" {
  var lines = four_components()
  at = each(0..7)
  lines[at].add(each("x", " ", "\r"))
  expect fault_in(lines)?.0 == at + 2
}

test "a name may not repeat any earlier one" {
  var lines = four_components()
  lines.insert(6, "component c{each(0..4)} 9")
  expect fault_in(lines) == (8, Problem.repeated_name)
}
