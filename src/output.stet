// Writes reports to standard output, and lines of progress to standard error.
import io
import system

// Returns the exit code, which is 0 only if the whole report was written.
pub fn print_report(text: Str) -> u8 {
  io.write_stdout(text) catch e {
    return io.report(3, "holdover: the report is incomplete: {e}")
  }

  0
}

// Unlike a print, this gives up soon after a signal if nobody is reading, so the report isn't lost
// behind it.
pub fn print_progress(line: Str) { Log.line(system.unquoted_line(line)) }
