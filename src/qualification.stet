// Judges a part against a target, by the tallies of its profiles.
import ./odds { Odds, Target, Verdict }
import ./tally { Tally }

// How one profile did. It has no time if its trials are too few to pass.
pub data Row { odds: Odds, holds_for: Int?, verdict: Verdict, worst_seed: u64? }

pub data Qualification { target: Target, rows: List<Row> } where rows.size > 0

pub fn Qualification.new(tallies: [Tally], target: Target, holdover_seconds: Int) -> Qualification {
  require tallies.size > 0, holdover_seconds >= 0
  claim result.target == target and result.rows.size == tallies.size
  claim every at, row in result.rows {
    row.odds == tallies[at].odds
      and row.worst_seed == tallies[at].worst?.seed
      and row.holds_for == tallies[at].holds_for(target, holdover_seconds)
      and row.verdict == row.odds.verdict(target)
  }

  rows = tallies.map(tally => Row {
    odds: tally.odds,
    holds_for: tally.holds_for(target, holdover_seconds),
    verdict: tally.odds.verdict(target),
    worst_seed: tally.worst?.seed,
  })

  Qualification { target, rows }
}

pub fn Qualification.verdict(self) -> Verdict {
  claim (result == :pass) == every row in @rows { row.verdict == :pass }
  claim (result == :fail) == any row in @rows { row.verdict == :fail }

  if @rows.any(row => row.verdict == :fail) { return :fail }
  if @rows.all(row => row.verdict == :pass) { :pass } else { :undecided }
}

// Returns the least of the rows' times, or none if any has none.
pub fn Qualification.holds_for(self) -> Int? {
  claim (result is none) == any row in @rows { row.holds_for is none }
  claim if result is some(time) {
    @rows.any(row => row.holds_for == time)
      and every row in @rows { row.holds_for is some(own) and time <= own }
  }

  if @rows.any(row => row.holds_for is none) { return none }
  @rows.filter_map(row => row.holds_for).min()
}
