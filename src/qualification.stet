// Judges a part against a target, by the tallies of its profiles.
import ./odds { Odds, Target, Verdict }
import ./tally { Tally }

// How one profile did. It has no time if its trials are too few to pass.
pub data Row { odds: Odds, holds_for: Int?, verdict: Verdict, worst_seed: u64? }

pub data Qualification { target: Target, rows: List<Row> } where rows.size > 0

pub fn Qualification.new(tallies: [Tally], target: Target, holdover_seconds: Int) -> Qualification {
  require tallies.size > 0, holdover_seconds >= 0

  rows = tallies.map(tally => Row {
    odds: tally.odds,
    holds_for: tally.holds_for(target, holdover_seconds),
    verdict: tally.odds.verdict(target),
    worst_seed: tally.worst?.seed,
  })

  Qualification { target, rows }
}

pub fn Qualification.verdict(self) -> Verdict {
  if @rows.any(row => row.verdict == :fail) { return :fail }
  if @rows.all(row => row.verdict == :pass) { :pass } else { :undecided }
}

// Returns the least of the rows' times, or none if any has none.
pub fn Qualification.holds_for(self) -> Int? {
  var least = Int.max_value()
  for row in @rows { least = min(least, try row.holds_for) }
  least
}
