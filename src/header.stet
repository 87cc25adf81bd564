// A trace's header, which is these lines of text in this order. Each ends with a line feed.
//
//   sleep-trace 1
//   length 28800000            in milliseconds
//   settle 2000                the settling period, in milliseconds
//   component modem 2,16-31    one or more of these, each with its busy states
//   data
import ./states { StateSet }

must not panic

pub const signature = "sleep-trace 1\n"

pub data Component { name: Text, busy_states: StateSet }

pub data Header { length: Size, settle: Size, components: List<Component> }
  where not components.is_empty()

pub table Problem | message: LogLine {
  bad_length      | "expected \"length\" and a number of milliseconds"
  bad_settle      | "expected \"settle\" and a number of milliseconds"
  bad_component   | "expected \"component NAME STATES\", or \"data\" after the last one"
  bad_name        | "a name starts with a letter, and has only letters, digits and _ . -"
  repeated_name   | "two components have this name"
  bad_states      | "expected busy states from 0 to 255, such as 2,16-31"
  unfinished      | "the trace ends inside its header"
}

// Parses the lines that follow the signature, and asks for no byte after them. It stops soon after
// the first byte that's wrong, since pages may follow, and they need have no line feed.
// If it fails, `line_number` says where.
pub fn parse<E>(edit line_number: Int, next_byte: fn() -> u8 fails E | Problem) -> Header {
  line_number = 2
  length = parse_time("length ", next_byte) else fail Problem.bad_length
  line_number = 3
  settle = parse_time("settle ", next_byte) else fail Problem.bad_settle

  var components = List<Component>(), names = Set<Text>()
  loop {
    line_number = 4 + components.size
    keyword = parse_keyword(next_byte)
    if keyword == "data\n".bytes and not components.is_empty() {
      return Header { length, settle, components }
    }

    if keyword != "component ".bytes { fail Problem.bad_component }
    name = parse_name(next_byte)
    busy_states = parse_states(next_byte) else fail Problem.bad_states
    if names.has(name) { fail Problem.repeated_name }
    names.add(name)
    components.push(Component { name, busy_states })
  }
}

// Returns a line's first word and the byte after it, or enough to show that it's no keyword.
fn parse_keyword<E>(next_byte: fn() -> u8 fails E) -> List<u8> {
  var word = List<u8>()
  loop {
    byte = next_byte()
    word.push(byte)
    if not byte.is_letter() or word.size == "component ".size { return word }
  }
}

fn parse_time<E>(keyword: Str, next_byte: fn() -> u8 fails E) -> Size? {
  if parse_keyword(next_byte) != keyword.bytes { return none }
  (time, after) = try parse_number(next_byte)
  if after == '\n' { time } else { none }
}

// Returns a number and the byte after it.
fn parse_number<E>(next_byte: fn() -> u8 fails E) -> (Size, u8)? {
  var number: Size = try next_byte().to_digit(10)
  loop {
    byte = next_byte()
    digit = byte.to_digit(10) else return (number, byte)
    number = try Size.of(10 * number + digit)
  }
}

// Names are printed in lists and tables as they are, so they hold no separator or control code.
const name_bytes = ascii_set_where(c => c is 'a'..='z' | 'A'..='Z' | '0'..='9' | '_' | '.' | '-')

// Reads a name and the space after it.
fn parse_name<E>(next_byte: fn() -> u8 fails E) -> Text {
  var name = "", byte = next_byte()
  if not byte.is_letter() { fail Problem.bad_name }
  while name_bytes.has(byte) {
    name.push_char(Char(byte))
    byte = next_byte()
  }

  match byte {
    ' ' => name
    '\n' => fail Problem.bad_component
    else => fail Problem.bad_name
  }
}

// Reads the rest of a component's line.
fn parse_states<E>(next_byte: fn() -> u8 fails E) -> StateSet? {
  var members = List<u8>()
  loop {
    (low, after_low) = try parse_state(next_byte)
    (high, after) = if after_low == '-' { try parse_state(next_byte) } else { (low, after_low) }
    if low > high { return none }
    for state in low..=high { members.push_unique(state) }

    if after == '\n' { return StateSet.of(members) }
    if after != ',' { return none }
  }
}

fn parse_state<E>(next_byte: fn() -> u8 fails E) -> (u8, u8)? {
  (number, after) = try parse_number(next_byte)
  (try u8.of(number), after)
}
