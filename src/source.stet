// Opens the file that a trace comes from, and refuses it if it changes while it's read.
import io
import system { FileTime }

pub data Changed { name: Text }

Changed is Shown {
  fn text(self) -> LogLine { "{quoted_line(@name)}: it changed while it was being read" }
}

// Calls `read_all` with the file, or with none if standard input has to be read as a stream. A
// change is reported in place of any failure of `read_all`, since it may be the cause.
pub fn read_unchanged<T: Owned, E>(path: Path?, read_all: fn(io.File?) -> T fails E) -> T {
  file = if path is some(name) { io.open(name) } else { io.open_stdin() }
  opened = stamp_of(file)
  answer = read_all(file) catch e {
    fail_if_changed(file, opened)
    fail e
  }

  fail_if_changed(file, opened)
  answer
}

fn fail_if_changed(file: io.File?, opened: Stamp?) {
  if stamp_of(file) != opened { fail Changed { name: file?.name else "standard input" } }
}

data Stamp { size: Int, modified: FileTime }

// Asks about what's open, and not about its name, which may lead elsewhere by now. Returns none for
// a pipe or a device, whose time changes as it's used.
fn stamp_of(file: io.File?) -> Stamp? {
  // A stream is still a file if it was opened for writing too, or has been partly read.
  stat = if file is some(opened) { opened.stat() } else { try io.stat("/dev/stdin") }
  if stat.kind is :file { Stamp { size: stat.size, modified: stat.modified } } else { none }
}
