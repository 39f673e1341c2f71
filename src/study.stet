// What an engineer describes: a part, the conditions that it has to hold time in, and its budget.
import json { Json }
import random
import ./histogram { Budget, Histogram, Picoseconds }
import ./profile { Profile }

// A normal distribution. With no sigma, every part has the mean.
pub data Spread { mean: F64 = 0, sigma: Sigma = 0 }

pub type Sigma = F64 where it >= 0, "can't be negative"
pub type Seconds = Int where it >= 1
pub type Profiles = List<Profile> where it.size > 0, "needs at least one profile"

pub data Study {
  budget_ps: Budget,
  holdover_seconds: Seconds,
  frequency_error_ppb: Spread,
  aging_ppb_per_day: Spread,
  temperature_ppb_per_c: Spread,
  profiles: Profiles,
  bucket_edges_ps: List<Picoseconds>?,
}
  where profiles.all(profile => profile.lasts_for(holdover_seconds)),
    "every profile needs a reading at or after holdover_seconds"

Study is Json

// A misspelled name is refused, since skipping a "sigma" would make the part look better.
pub fn parse(source: [u8]) -> Study { json.decode_strict<Study>(source, accepts_non_finite: false) }

pub fn Spread.draw(self, edit rng: random.Rng) -> F64 { @mean + @sigma * rng.normal() }

// 100% is left out, because the histogram has its own edge just above the budget.
const default_edge_percents: List<Int> = [
  10, 20, 30, 40, 50, 60, 70, 80, 90,
  110, 120, 130, 140, 150, 160, 170, 180, 190, 200, 250, 300, 400, 500, 1000,
]

// These are the edges that README.md lists, stated apart from the table above.
spec fn is_default_percent(percent: Int) -> Bool {
  (10 <= percent <= 200 and percent % 10 == 0 and percent != 100)
    or percent is 250 | 300 | 400 | 500 | 1000
}

spec fn is_default_edge(budget: Int, edge: Int) -> Bool {
  any percent: Int {
    is_default_percent(percent) and edge == budget * percent / 100
  }
}

// An edge that's too large for an Int is left out, as no recorded error could reach it.
fn edges_at(budget: Budget, percents: [Int]) -> List<Picoseconds> {
  claim every edge: Picoseconds {
    result.has(edge) == any percent in percents { edge == budget * percent / 100 }
  }

  percents.filter_map(percent => Picoseconds.of(i128(budget) * percent / 100))
}

spec fn Study.has_edge(self, edge: Picoseconds) -> Bool {
  if edge == 0 or edge == @budget_ps + 1 { return true }
  if @bucket_edges_ps is some(own) { own.has(edge) } else { is_default_edge(@budget_ps, edge) }
}

// True if the histogram has this study's budget, all of its edges and no others.
pub spec fn Study.fits(self, histogram: Histogram) -> Bool {
  histogram.budget == @budget_ps
    and every edge: Picoseconds { histogram.edges.has(edge) == @has_edge(edge) }
}

pub fn Study.empty_histogram(self) -> Histogram {
  claim @fits(result) and result.trials == 0

  prove every percent: Int {
    default_edge_percents.has(percent) == is_default_percent(percent)
  }

  Histogram.new(@budget_ps, @bucket_edges_ps else edges_at(@budget_ps, default_edge_percents))
}
