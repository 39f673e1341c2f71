// Records the trials of a sweep that has an overrun limit, in the order of their indexes. Those
// that finish before their turn wait in the scoreboard's backlog.
part of scoreboard

// Once the workers are this many trials ahead of the one that's due, they wait, to save memory.
const max_lead = 100_000
const backlog_has_room = tasks.Notify.new()

// What the backlog has for a trial that hasn't been recorded.
spec fn Scoreboard.pending(self, index: Int) -> Pending {
  at = index - @histogram.trials
  if 0 <= at < @backlog.size { @backlog[at] } else { :running }
}

// The same, once these trials have been handed in.
spec fn Scoreboard.pending_with(self, start: Int, ended: [Pending], index: Int) -> Pending {
  if start <= index < start + ended.size { ended[index - start] } else { @pending(index) }
}

fn is_numbered_from(start: Int, ended: [Pending]) -> Bool {
  every offset, each in ended {
    if each is :ran(entry) { entry.outcome.index == start + offset } else { true }
  }
}

// Puts each trial in the place that its index gives it.
fn Scoreboard.put_in_backlog(edit self, start: Int, ended: [Pending]) {
  require @max_overruns is not none and start >= @histogram.trials
  require is_numbered_from(start, ended)
  claim every index: Int {
    @pending(index) == (old self).pending_with(start, ended, index)
  }

  first = start - @histogram.trials
  while @backlog.size < first + ended.size { @backlog.push_back(:running) }
  for offset, each in ended { @backlog[first + offset] = each }
}

// Takes the trial that's due from the front of the backlog, and records it.
fn Scoreboard.record_due(edit self, entry: Entry) {
  proved require not @is_at_limit() and @pending(@histogram.trials) == :ran(entry)
  claim @worst.seen == old @worst.seen + [entry.outcome] and @handed_out == old @handed_out
  claim is_tallied(entry, old @tallies, @tallies)
  claim every index: Int {
    index < @histogram.trials or @pending(index) == (old self).pending(index)
  }

  @backlog.pop_front()
  prove every at in 0..@backlog.size { @backlog[at] == (old @backlog)[at + 1] }
  count(entry, edit @histogram, edit @worst, edit @tallies)
}

// Puts the trials in the backlog, and records any whose turn has come, until the limit is reached.
fn Scoreboard.hand_in(edit self, start: Int, ended: [Pending]) fails trial.ErrorTooLarge {
  claim @handed_out == old @handed_out

  // It only records what was handed in, and keeps all the rest.
  claim before Scoreboard.record_due(_, entry) {
    (old self).pending_with(start, ended, entry.outcome.index) == :ran(entry)
  }

  claim @histogram.trials >= old @histogram.trials
  claim every index: Int {
    index < @histogram.trials or @pending(index) == (old self).pending_with(start, ended, index)
  }

  // Short of the limit, it only stops at a trial that's still running, or fails at one that failed.
  claim if succeeds { @is_at_limit() or @pending(@histogram.trials) is :running }
  claim if fails {
    not @is_at_limit() and @pending(@histogram.trials) is :failed
  }

  @put_in_backlog(start, ended)
  while not @is_at_limit() and @backlog.first() is some(:ran(entry)) { @record_due(entry) }
  if not @is_at_limit() and @backlog.first() is some(:failed) { fail trial.ErrorTooLarge {} }
}

// At the limit, the backlog will never be recorded, so there's nothing to wait for.
fn Scoreboard.has_room(self) -> Bool {
  @handed_out - @histogram.trials < @max_lead or @is_at_limit()
}

// A worker only waits with nothing in hand, so the batch that's due is always being run.
pub fn record_in_order(start: Int, ended: [Pending]) {
  Board.hand_in(start, ended)
  if Board.has_room() {
    backlog_has_room.wake_all()
  } else {
    _ = backlog_has_room.wait_until(() => Board.has_room())
  }
}
