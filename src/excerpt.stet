// The part of a trace that's picked with --from and --to.

// A time from the trace's start, as it's given on the command line.
pub data Time { ms: Size }

pub Time is Shown {
  fn text(self) -> Text { "{@ms}" }
}

pub Time is FromText {
  misfit = "must be whole milliseconds, H:MM:SS or H:MM:SS.mmm"

  fn read(text: Str) -> Time? { Time { ms: try parse_ms(text) } }
}

fn parse_ms(text: Str) -> Size? {
  claim never panics

  (hours, some(after_hours)) = text.cut(':') else return parse_number(text)
  (minutes, some(after_minutes)) = after_hours.cut(':') else return none
  (seconds, fraction) = after_minutes.cut('.')
  ms = if fraction is some(digits) { try parse_field(digits, 3, 1000) } else { 0 }
  rest = 60_000 * (try parse_field(minutes, 2, 60)) + 1000 * (try parse_field(seconds, 2, 60)) + ms
  whole_hours = try Size.of(try (try parse_number(hours)).checked_mul(3_600_000))
  Size.of(whole_hours + rest)
}

fn parse_number(digits: Str) -> Size? { Size.of(try digits.parse_digits(10)) }

fn parse_field(digits: Str, width: Size, limit: Size) -> Size? {
  number = try parse_number(digits)
  if digits.size == width and number < limit { number } else { none }
}
