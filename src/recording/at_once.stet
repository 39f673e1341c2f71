// Records the trials of a sweep that has no overrun limit, in whatever order they finish.
part of scoreboard

fn Scoreboard.record(edit self, entry: Entry) {
  require @max_overruns is none
  claim @worst.seen == old @worst.seen + [entry.outcome] and @handed_out == old @handed_out
  claim is_tallied(entry, old @tallies, @tallies)

  count(entry, edit @histogram, edit @worst, edit @tallies)
}

// The block takes the lock once for the whole batch, so no snapshot finds a part of one.
pub fn record_at_once(entries: [Entry]) {
  claim Board.record.calls.map(call => call.args.entry) == entries

  atomic Board {
    for entry in entries { Board.record(entry) }
  }
}
