// Lets a signal stop a run without losing its report.
//
// The rule is that one signal never cuts a report short, unless the report has waited a minute for
// its reader. That minute begins once there's both a report and a signal, so slow trials can't use
// it up. A second Ctrl-C ends the program outright.
//
// A signal cancels the run. Its workers finish the trials in hand, and it goes on to print their
// report. But a canceled task can't wait, even for a reader, so that print has three layers. From
// the outside in:
// 1. `print_despite_stop` notices the cancel, whether it came earlier or comes during the print,
//    and turns it into a wake.
// 2. `tasks.uncanceled` keeps the cancel itself away from the print.
// 3. `print_unless_unread` waits for that wake, and cancels the print a minute later.
import sockets
import tasks
import ./output

// How long a stopped run's report may wait for its reader.
const time_to_read = 1m

// Cancels `run` when a signal comes, and once it has returned, ends the program by that signal.
// With no signal, it returns the exit code of `run`.
pub fn run_until_signal<E>(run: fn() -> u8 fails E) -> u8 {
  // The trials in hand may take any time to finish, and there's no report until they have.
  (exit_code, received) = sockets.until_signal([:int, :term, :hup], forever, run)

  // Ending by the signal tells a shell or a script that the run was cut short.
  if received is some(signal) { Signals.exit_with_signal(signal) }
  exit_code
}

// Prints a run's report, even if the run is stopped before this or during it.
pub fn print_despite_stop(text: Str) -> u8 {
  stopped = tasks.Notify.new()
  stopped.watch(stop => {
    tasks.cancel_when(
      () => tasks.uncanceled(forever, () => print_unless_unread(text, stop)),
      () => {
        // A cancel ends this sleep. So does the end of the print, when the wake does no harm.
        _ = tasks.sleep(forever)
        stopped.wake_all()
      },
    )
  })
}

// It waits for its reader until `stop` is woken, and then for `time_to_read` more.
fn print_unless_unread(text: Str, stop: tasks.Watch) -> u8 {
  tasks.cancel_when(
    () => output.print_report(text),
    () => {
      if stop.wait() is :woke { _ = tasks.sleep(time_to_read) }
    },
  )
}
