// Writes the lines that `runs` prints. A night can have millions, so they're put together from
// ready-made pieces: a name, the leading digits that nearby times share, and four more from a
// table.
import ./header { Header }
import ./runs { Run }

// A piece is always copied whole, which is quicker than copying just its `size` bytes.
const piece_room = 32
type Piece { bytes: [u8; piece_room], size: Int where 0 <= it <= piece_room }

const line_room = 4 * piece_room

// Times that are in the same block share all but their last four digits.
const block_ticks = 10_000

const last_digits: List<u32> =
  List.filled_by(block_ticks, time => time.zero_pad(4).bytes.load_le32(0))

// A run that may have begun in an earlier batch, and where its line belongs in its sheet.
pub data Gap { at: Size, run: Run }

// Some whole lines, which are the first `used` bytes. With `leaves_gaps`, a run that starts at 0
// gets a gap in place of a line.
pub type Sheet {
  leaves_gaps: Bool,
  bytes: List<u8> = [],
  used: Size = 0,
  pub readonly gaps: List<Gap> = [],
}

pub fn Sheet.new(leaves_gaps: Bool) -> Sheet { Sheet { leaves_gaps } }

pub fn Sheet.text(self) -> [u8] { @bytes[..@used] }

pub fn Sheet.clear(edit self) {
  @used = 0
  @gaps.clear()
}

// A sheet grows by this much when it's full.
const sheet_step = 32 * 1024

fn Sheet.is_full(self) -> Bool { @used > @bytes.size - line_room }

pub type RunLines {
  names: List<Piece?>,  // none for a name that's too long
  block: Size = 0,      // the time at which the latest run's block starts
  leading: Piece,       // a tab, and that block's leading digits
  line: Text = "",      // scratch space for `add_plainly`
}

pub fn RunLines.new(head: Header) -> RunLines {
  RunLines {
    names: head.components.map(component => piece_of(component.name)),
    leading: leading_digits(0),
  }
}

fn piece_of(text: Str) -> Piece? {
  if text.size > piece_room { return none }
  var bytes = [u8(0); piece_room]
  bytes[..text.size].copy_from(text)
  Piece { bytes, size: text.size }
}

fn leading_digits(block: Size) -> Piece {
  piece_of("\t{block / block_ticks}") else panic("a time has at most 17 digits")
}

// Adds a line for each run. Each time that the sheet is full, it's passed to `make_room`, and it
// grows unless that clears it.
pub fn RunLines.add<E>(
  edit self,
  runs: [Run],
  head: Header,
  edit sheet: Sheet,
  make_room: fn(edit Sheet) fails E,
) {
  var done: Size = 0
  while done < runs.size {
    if sheet.is_full() { make_room(edit sheet) }
    if sheet.is_full() { sheet.bytes.grow_by(sheet_step, 0) }
    done += @add_quickly(runs[done..], edit sheet)
    if done < runs.size and not sheet.is_full() {
      @add_plainly(runs[done], head, edit sheet)
      done += 1
    }
  }
}

// Adds lines until the sheet is full or one can't be made from the pieces, and counts them.
simd fn RunLines.add_quickly(edit self, runs: [Run], edit sheet: Sheet) -> Size {
  // Times in the first block have no leading digits, and may have fewer than four.
  if @block == 0 { return 0 }

  (block, leading) = (@block, @leading)
  edit bytes = sheet.bytes[..]
  var used = sheet.used, done: Size = 0
  for run in runs {
    (start, end) = (run.start - block, run.end - block)
    if not (0 <= start < block_ticks and 0 <= end < block_ticks) { break }
    if used > bytes.size - line_room { break }
    name = @names[run.component] else break

    edit line = bytes[used..used + line_room]
    line[..piece_room].copy_from(name.bytes)
    middle = put_time(edit line, name.size, leading, start)
    last = put_time(edit line, middle, leading, end)
    line[last] = '\n'
    used += last + 1
    done += 1
  }

  sheet.used = used
  done
}

// Writes a tab and a time at `at`, and returns where they end.
inline fn put_time(edit line: [u8], at: Size, leading: Piece, in_block: Size) -> Size {
  line[at..at + piece_room].copy_from(leading.bytes)
  line.store_le32(at + leading.size, last_digits[in_block])
  at + leading.size + 4
}

// Adds a run's line without the pieces, and moves on to the block that it ends in. If the sheet
// leaves gaps and the run starts at 0, it just adds a gap.
fn RunLines.add_plainly(edit self, run: Run, head: Header, edit sheet: Sheet) {
  if sheet.leaves_gaps and run.start == 0 {
    sheet.gaps.push(Gap { at: sheet.used, run })
    return
  }

  @line.clear()
  @line.add("{head.components[run.component].name}\t{run.start}\t{run.end}\n")
  sheet.bytes.grow_to(sheet.used + @line.size, 0)
  sheet.bytes[sheet.used..sheet.used + @line.size].copy_from(@line)
  sheet.used += @line.size

  block = run.end - run.end % block_ticks
  if block != @block { (@block, @leading) = (block, leading_digits(block)) }
}
