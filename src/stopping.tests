import sim
import system { FakeLog }

// Its reader takes this long to begin reading.
type LateReader { delay: Duration }

LateReader is Stdout {
  fn write(self, _data: [u8]) { panic("a print would block, and ignore a stop") }
  fn flush(self) -> Stdout.flush { :done }

  fn write_unbuffered(self, _data: [u8], _more_ms: Int) -> Stdout.write_unbuffered {
    if tasks.sleep(@delay) is :woke { :done } else { :canceled }
  }
}

test "a report waits a minute for its reader after a stop, and without one for any time"
    with Log = FakeLog.new() {
  // The times are from when the report is ready.
  (stop_at, read_at, exit_code) =
    each((1h, 59m, 0), (1h, 1h + 59s, 0), (1h, 1h + 61s, 3), (-1h, 59s, 0), (-1h, 61s, 3))
  sim.set_max_delay(0ms)
  with Stdout = LateReader { delay: read_at } {
    printed = tasks.cancel_when(
      () => {
        tasks.uncanceled(forever, () => { _ = tasks.sleep(2h) })
        print_despite_stop("a report")
      },
      () => { _ = tasks.sleep(2h + stop_at) },
    )

    expect Int(printed) == exit_code
  }

  expect Log.lines.any(line => line.contains("the report is incomplete")) == (exit_code == 3)
}
