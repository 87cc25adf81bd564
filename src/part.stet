// The part of a trace that's picked with --from and --to.
import cli
import ./page { Page }

// What the command line asks for. The fields' comments are its help.
pub data Bounds {
  from: Time? = none,  // count from this time, and not from the trace's start
  to: Time? = none,    // count up to this time, and not to the trace's end
}

pub Bounds is cli.Cli { from as "--from TIME", to as "--to TIME" }

// The ticks `from..to`. If neither bound was given, that's the whole trace, which may be empty.
pub data Part { from: Size, to: Size, is_picked: Bool } where from <= to

pub type WrongPart = past_end(length: Size) | empty(from: Size, to: Size)

WrongPart is Shown {
  fn text(self) -> LogLine {
    match self {
      :past_end(length) => "the part goes past the trace's {length} ms"
      :empty(from, to) => "the part from {from} to {to} ms is empty or backwards"
    }
  }
}

pub fn Part.of(bounds: Bounds, length: Size) -> Part {
  spec first = bounds.from?.ms else 0
  spec end = bounds.to?.ms else length
  claim succeeds == (bounds == Bounds {} or first < end <= length)
  claim if succeeds {
    result.from == first and result.to == end and result.is_picked == (bounds != Bounds {})
  }

  (from, to) = (bounds.from?.ms else 0, bounds.to?.ms else length)
  is_picked = bounds.from is not none or bounds.to is not none
  if max(from, to) > length { fail WrongPart.past_end(length) }
  if is_picked and from >= to { fail WrongPart.empty(from, to) }
  Part { from, to, is_picked }
}

pub fn Part.length(self) -> Size { @to - @from }

// Takes the page that begins at `start`, and calls `visit` with what it has before the part's end.
// If the part begins inside it, that's passed as two pages, the first of which is before the part.
pub inline fn Part.cut<E>(self, page: Page, start: Size, visit: fn(Page) fails E) {
  spec stop = min(start + page.length, @to)
  spec is_split = start < @from < stop

  // Each tick before the part's end is passed on once, in order and as it was.
  claim if succeeds { hand_over.calls.size == Int(start < stop) + Int(is_split) }
  claim before hand_over(piece, first, _) {
    first == (if hand_over.calls.size == 0 { start } else { @from })
      and first + piece.length == (if is_split and first == start { @from } else { stop })
      and every tick in 0..piece.length, component: Size {
        piece.is_busy(component, tick) == page.is_busy(component, first - start + tick)
      }
  }

  if start >= @to { return }

  (border, end) = (@from - start, min(page.length, @to - start))
  if 0 < border < end {
    hand_over(page.slice(0, border), start, visit)
    hand_over(page.slice(border, end), @from, visit)
  } else if end < page.length {
    hand_over(page.slice(0, end), start, visit)
  } else {
    hand_over(page, start, visit)
  }
}

// A claim can't name the calls of `visit`, so it names these.
inline fn hand_over<E>(page: Page, _start: Size, visit: fn(Page) fails E) { visit(page) }

// A time from the trace's start, as it's given on the command line.
pub data Time { ms: Size }

pub Time is Shown {
  fn text(self) -> Text { "{@ms}" }
}

pub Time is FromText {
  misfit = "must be whole milliseconds, H:MM:SS or H:MM:SS.mmm"

  fn read(text: Str) -> Time? { Time { ms: try parse_ms(text) } }
}

fn parse_ms(text: Str) -> Size? {
  claim never panics

  (hours, some(after_hours)) = text.cut(':') else return parse_number(text)
  (minutes, some(after_minutes)) = after_hours.cut(':') else return none
  (seconds, fraction) = after_minutes.cut('.')
  ms = if fraction is some(digits) { try parse_field(digits, 3, 1000) } else { 0 }
  rest = 60_000 * (try parse_field(minutes, 2, 60)) + 1000 * (try parse_field(seconds, 2, 60)) + ms
  whole_hours = try Size.of(try (try parse_number(hours)).checked_mul(3_600_000))
  Size.of(whole_hours + rest)
}

fn parse_number(digits: Str) -> Size? { Size.of(try digits.parse_digits(10)) }

fn parse_field(digits: Str, width: Size, limit: Size) -> Size? {
  number = try parse_number(digits)
  if digits.size == width and number < limit { number } else { none }
}
