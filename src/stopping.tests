import sim
import system { FakeLog }
import unix
import server/scenarios { HostProcess, run_command, start_command }
import ./main { with_study }
import ./samples { logged_json, ocxo_example_json }

// Returns the number that a line of progress, or the rest of a report's line, begins with.
fn leading_count(text: Str) -> Int {
  text.trim().cut(' ').0.replace(",", "").to_int() else panic("no count begins {text}")
}

// Starts a run that would never end by itself, and waits for this many lines of its progress.
fn start_endless(command: Str, lines: Int) -> HostProcess {
  process = start_command("{command} --trials 1000000000000 --progress 1ms")
  while process.stderr().lines().size < lines { scenarios.wait(1ms) }
  process
}

// Trials take no simulated time, so pausing the program stands in for ones that are slow to finish.
fn hold_up(process: HostProcess, time: Duration) {
  process.signal(:stop)
  scenarios.wait(time)
  process.signal(:cont)
}

// The report has every trial that its progress showed, and is that of a run of just its trials.
fn expect_whole_report(process: HostProcess, command: Str) {
  report = process.stdout()
  expect report.contains(" of 1,000,000,000,000, stopped early\n")

  completed = leading_count(report.lines()[1].trim_prefix("trials"))
  for line in process.stderr().lines() { expect leading_count(line) <= completed }
  expect report.replace(" of 1,000,000,000,000, stopped early", "")
    == run_command("{command} --trials {completed}").stdout
}

test "one Ctrl-C gets the report, even if the trials in hand take over a minute" with scenarios {
  command = each("sweep study.json", "qualify study.json --target 1%")
  with_study(ocxo_example_json(), () => {
    process = start_endless("{command} --workers 3", 3)
    process.signal(:int)
    hold_up(process, 2m)
    expect process.wait_for_exit(1s) == 130
    expect_whole_report(process, command)
  })
}

type Stop = int | term | hup

table signal_of(stop: Stop) -> unix.SignalKind {
  :int  => :int
  :term => :term
  :hup  => :hup
}

type Few = Int where 0 <= it <= 3
type Minutes = Int where 0 <= it <= 10_000

test "however long a run takes to stop, one signal gets its whole report" (
  stop: Stop,
  qualifies: Bool,
  has_limit: Bool,
  more_workers: Few,
  more_lines: Few,
  ms_before_delay: Few,
  delay: Minutes,
) with scenarios {
  command = if qualifies { "qualify study.json --target 5%" } else { "sweep study.json" }
  limit = if has_limit { " --max-overruns 1000000000" } else { "" }
  with_study(logged_json(), () => {
    process = start_endless("{command}{limit} --workers {1 + more_workers}", 1 + more_lines)
    process.signal(signal_of(stop))
    scenarios.wait(1ms * ms_before_delay)
    hold_up(process, 1m * delay)
    expect process.wait_for_exit(1s) == Int(signal_of(stop).exit_code())
    expect_whole_report(process, command)
  })
}

// Its reader takes this long to begin reading.
type LateReader { delay: Duration }

LateReader is Stdout {
  fn write(self, _data: [u8]) { panic("a print would block, and ignore a stop") }
  fn flush(self) -> Stdout.flush { :done }

  fn write_unbuffered(self, _data: [u8], _more_ms: Int) -> Stdout.write_unbuffered {
    if tasks.sleep(@delay) is :woke { :done } else { :canceled }
  }
}

test "a report waits a minute for its reader after a stop, and without one for any time"
    with Log = FakeLog.new() {
  // The times are from when the report is ready.
  (stop_at, read_at, exit_code) =
    each((1h, 59m, 0), (1h, 1h + 59s, 0), (1h, 1h + 61s, 3), (-1h, 59s, 0), (-1h, 61s, 3))
  sim.set_max_delay(0ms)
  with Stdout = LateReader { delay: read_at } {
    printed = tasks.cancel_when(
      () => {
        tasks.uncanceled(forever, () => { _ = tasks.sleep(2h) })
        print_despite_stop("a report")
      },
      () => { _ = tasks.sleep(2h + stop_at) },
    )

    expect Int(printed) == exit_code
  }

  expect Log.lines.any(line => line.contains("the report is incomplete")) == (exit_code == 3)
}
