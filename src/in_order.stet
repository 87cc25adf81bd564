// Reads a trace from its first byte to its last, which works for a pipe too. All damage is found
// here.
//
// After the header come pages of 4,096 ticks, and a shorter one for any that are left. A page has
// the first component's states for all of its ticks, then the second's, and so on.
import io
import system
import ./damage { Damage }
import ./header { Header }
import ./layout
import ./page { Page, page_ticks }

// Leaves `input` at the first page.
pub fn read_header(edit input: io.Reader) -> Header {
  _ = input.fill(header.signature.size)
  if not input.buffered().starts_with(header.signature) { fail Damage.not_a_trace }
  input.skip(header.signature.size)

  var line_number = 1
  header.parse(edit line_number, () => {
    if input.fill(1) == 0 { fail header.Problem.unfinished }
    byte = input.buffered()[0]
    input.skip(1)
    byte
  }) catch header.Problem(problem) {
    fail Damage.bad_header(line_number, problem)
  }
}

// Reads all the pages that follow the header, and calls `visit` with each.
pub fn each_page<E>(edit input: io.Reader, head: Header, visit: fn(Page) fails E) {
  proved require input.end == system.no_limit
  spec name = old input.name
  spec first = old input.position()
  spec count = head.components.size
  spec length = head.length
  claim never uses files except [files.read, visit]
  claim input.end == old input.end

  // Rule 6: the input is refused as damaged just if its size isn't what the header says.
  claim every contents: List<u8> {
    if io.holds(name, contents) and first <= contents.size {
      (if succeeds { contents.size == first + length * count })
        and (if fails Damage(_) { contents.size != first + length * count })
    }
  }

  // It has no other way to turn a trace down.
  claim if fails {
    fails Damage(_) or io.Reader.fill failed _ or hand_over failed _
  }

  // Each page is passed on once and in order, and is what the input's bytes say.
  claim before hand_over(page, start, _) {
    start == hand_over.calls.size * page_ticks
      and page.length == min(page_ticks, length - start)
      and every contents: List<u8> {
        if io.holds(name, contents) {
          layout.is_page_at(page, head, contents, first + start * count)
        }
      }
  }

  claim if succeeds { hand_over.calls.size * page_ticks >= length }

  var current = Page.new(), start: Size = 0
  while start < head.length {
    invariant start == min(hand_over.calls.size * page_ticks, length)
    invariant input.position() == first + start * count
    invariant every contents: List<u8> {
      if io.holds(name, contents) and first <= contents.size { input.position() <= contents.size }
    }

    read_page(edit input, head, start, edit current)
    hand_over(current, start, visit)
    start += current.length
  }

  if input.fill(1) > 0 { fail Damage.left_over(head.length) }
}

// A claim can't name the calls of `visit`, so it names these.
inline fn hand_over<E>(page: Page, _start: Size, visit: fn(Page) fails E) { visit(page) }

// Replaces `page` with the one that comes next in the input, and whose first tick is `start`.
fn read_page(edit input: io.Reader, head: Header, start: Size, edit page: Page) {
  require start < head.length
  spec offset = old input.position()
  spec size = min(page_ticks, head.length - start) * head.components.size
  claim never uses files except [files.read]
  claim input.name == old input.name and input.end == old input.end
  claim page.length == min(page_ticks, head.length - start)
  claim if succeeds { input.position() == offset + size }
  claim every contents: List<u8> {
    if input.end == system.no_limit and io.holds(input.name, contents) {
      (if succeeds {
        offset + size <= contents.size and layout.is_page_at(page, head, contents, offset)
      }) and (if fails Damage(_) { offset + size > contents.size })
    }
  }

  ticks = min(page_ticks, head.length - start)
  page.reset(ticks)
  for index in 0..head.components.size {
    invariant page.length == ticks and input.position() == offset + index * ticks
    invariant every contents: List<u8> {
      if input.end == system.no_limit and io.holds(input.name, contents) {
        (index == 0 or input.position() <= contents.size)
          and layout.has_components(page, head, contents, offset, index)
      }
    }

    if input.fill(ticks) < ticks { fail Damage.cut_short(start, head.length) }
    layout.mark_next(edit page, head, index, input.buffered()[..ticks])
    input.skip(ticks)
  }
}
