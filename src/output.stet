// How every command writes to standard output and standard error.
import io
import unix { Stderr }

pub fn print(bytes: [u8]) { io.with_stdout(add => add(bytes)) }

// Writes warnings and summaries to standard error, where `io.print_error` would ignore a failure. A
// run carries on after one is lost, so that it still prints its output or finds its fault.
pub type Notices { pub readonly is_any_lost: Bool }

pub fn Notices.new() -> Notices { Notices { is_any_lost: false } }

// Nothing is escaped or added, so the text has to be printable lines, each with its ending.
pub fn Notices.print(edit self, lines: Str) {
  if Stderr.write(lines) is :failed(_) { @is_any_lost = true }
}
