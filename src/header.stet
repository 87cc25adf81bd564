// A trace's header, which is these lines of text in this order. Each ends with a line feed.
//
//   sleep-trace 1
//   length 28800000            in milliseconds
//   settle 2000                the settling period, in milliseconds
//   component modem 2,16-31    one or more of these, each with its busy states
//   data
import ./states { StateSet }

must not panic

pub const signature = "sleep-trace 1\n"

pub data Component { name: Text, busy_states: StateSet }

pub data Header { length: Size, settle: Size, components: List<Component> }
  where not components.is_empty()

pub table Problem | message: LogLine {
  bad_length      | "expected \"length\" and a number of milliseconds"
  bad_settle      | "expected \"settle\" and a number of milliseconds"
  bad_component   | "expected \"component NAME STATES\", or \"data\" after the last one"
  bad_name        | "a name starts with a letter, and has only letters, digits and _ . -"
  repeated_name   | "two components have this name"
  bad_states      | "expected busy states from 0 to 255, such as 2,16-31"
  unfinished      | "the trace ends inside its header"
}

// Parses the lines that follow the signature. It asks for none after "data", where the pages begin.
pub fn parse<E>(next_line: fn() -> List<u8>? fails E) -> Header {
  length_line = next_line() else fail Problem.unfinished
  length = parse_time(length_line, "length ") else fail Problem.bad_length
  settle_line = next_line() else fail Problem.unfinished
  settle = parse_time(settle_line, "settle ") else fail Problem.bad_settle

  var components = List<Component>(), names = Set<Text>()
  loop {
    line = next_line() else fail Problem.unfinished
    if line == "data".bytes and not components.is_empty() {
      return Header { length, settle, components }
    }

    component = parse_component(line)
    if names.has(component.name) { fail Problem.repeated_name }
    names.add(component.name)
    components.push(component)
  }
}

fn parse_time(line: [u8], keyword: Str) -> Size? {
  digits = try line.strip_prefix(keyword)
  Size.of(try digits.parse_digits(10))
}

// Names are printed in lists and tables as they are, so they hold no separator or control code.
const name_bytes = ascii_set_where(c => c is 'a'..='z' | 'A'..='Z' | '0'..='9' | '_' | '.' | '-')

fn parse_component(line: [u8]) -> Component {
  rest = line.strip_prefix("component ") else fail Problem.bad_component
  (word, some(list)) = rest.cut(' ') else fail Problem.bad_component
  if not (word.first() is some(first) and first.is_letter()) { fail Problem.bad_name }
  if word.skip(0, name_bytes) < word.size { fail Problem.bad_name }
  name = word.utf8() else fail Problem.bad_name
  busy_states = parse_states(list) else fail Problem.bad_states
  Component { name, busy_states }
}

fn parse_states(list: [u8]) -> StateSet? {
  var members = List<u8>()
  for item in list.split(',') {
    (from, to) = item.cut('-')
    low = try parse_state(from)
    high = try parse_state(to else from)
    if low > high { return none }
    for state in low..=high { members.push_unique(state) }
  }

  StateSet.of(members)
}

fn parse_state(digits: [u8]) -> u8? { u8.of(try digits.parse_digits(10)) }
