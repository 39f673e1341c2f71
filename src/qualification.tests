import ./plan { Plan }
import ./profile { Profile }
import ./samples { two_profiles }
import ./study { Study }
import ./sweep

fn part_with(results: [(Verdict, Int?)]) -> Qualification {
  rows = results.map(((verdict, holds_for)) => {
    Row { odds: Odds { trials: 0, overruns: 0 }, holds_for, verdict, worst_seed: none }
  })

  Qualification { target: Target { share: 1000 }, rows }
}

test "one profile that fails fails the part, wherever it is" {
  other: Verdict = each(:pass, :undecided, :fail)
  expect part_with([(:fail, 5), (other, 5)]).verdict() == :fail
  expect part_with([(other, 5), (:fail, 5)]).verdict() == :fail
}

test "a part only passes if every profile does" {
  expect part_with([(:pass, 5), (:pass, 5)]).verdict() == :pass
  expect part_with([(:pass, 5), (:undecided, 4), (:pass, 5)]).verdict() == :undecided
}

test "a part holds for the least of its profiles' times, if they're all known" {
  expect part_with([(:pass, 9), (:fail, 3), (:fail, 5)]).holds_for() == 3
  expect part_with([(:fail, 0), (:undecided, none)]).holds_for() is none
}

fn qualify(study: Study, target: Target, seed: u64) -> Qualification {
  plan = Plan { seed, trials: 300, workers: 2, by_profile: true }
  Qualification(sweep.run(study, plan, forever, _ => {}).tallies, target, study.holdover_seconds)
}

type Percent = Int where 10 <= it <= 99

test "a profile passes in the holdover that it's said to hold for, and not in a second more" (
  percent: Percent,
  budget: u16,
  seed: u64,
) {
  // In this profile most errors turn back, and some cross the budget more than once.
  swings = Profile { name: "swings", readings: [(0, 20), (9000, 45), (30_000, -20), (86_400, 60)] }
  study = Study {
    ..two_profiles(),
    budget_ps: 1 + Int(budget) * 20,
    profiles: two_profiles().profiles + [swings],
  }

  target = Target { share: percent * 10_000 }
  for at, row in qualify(study, target, seed).rows {
    held = row.holds_for else continue
    if held > 0 {
      expect qualify(Study { ..study, holdover_seconds: held }, target, seed).rows[at].verdict
        == :pass
    }

    if held < study.holdover_seconds {
      expect qualify(Study { ..study, holdover_seconds: held + 1 }, target, seed).rows[at].verdict
        != :pass
    }
  }
}
