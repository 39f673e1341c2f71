import ./samples { two_profiles, two_profiles_json }

// Returns why the sample is refused once `part` of it has been replaced.
fn refusal(part: Str, replacement: Str) -> Text {
  _ = parse(two_profiles_json.replace(part, replacement)) catch e { return "{e}" }
  "accepted"
}

test "a study is read, and a spread's mean is 0 unless it's given" {
  expect two_profiles().budget_ps == 1_500_000
  expect two_profiles().frequency_error_ppb == Spread { mean: 0, sigma: 0.005 }
  expect two_profiles().profiles[1].readings == [(0, 20), (43_200, 35), (86_400, 20)]
}

test "a number that's out of range is refused" {
  expect refusal("1500000", "0") == `"budget_ps": must be from 1 to 2^63 - 2`
  expect refusal(": 86400", ": 0") == `"holdover_seconds": must be at least 1`
  expect refusal("0.005", "-0.005") == `"frequency_error_ppb.sigma": can't be negative`
  expect refusal("0.005", "1e999") == `"frequency_error_ppb.sigma": is out of range`
  expect refusal("[500000", "[-1") == `"bucket_edges_ps[0]": must be at least 0`
  expect refusal("35]", "-274]") == `"profiles[1]": a temperature is below absolute zero`
}

test "a misspelled name is refused" {
  expect refusal("sigma", "sigam")
    == `"frequency_error_ppb": line 4: sigam isn't allowed here. Did you mean sigma?`
}

test "a profile has to cover the holdover, in order" {
  expect refusal("[[0, 25], [86400, 25]]", "[]")
    == `"profiles[0]": the first reading has to be at 0 seconds`
  expect refusal("[0, 25]", "[1, 25]") == `"profiles[0]": the first reading has to be at 0 seconds`
  expect refusal("43200", "86400")
    == `"profiles[1]": each reading has to be later than the one before`
  expect refusal("[86400, 25]", "[86399, 25]")
    == `every profile needs a reading at or after holdover_seconds`
  expect refusal("[86400, 20]", "[86399, 20]")
    == `every profile needs a reading at or after holdover_seconds`
  expect refusal("43200", "86401")
    == `"profiles[1]": each reading has to be later than the one before`
}

test "a study needs a profile" {
  (_, some(rest)) =
    two_profiles_json.cut_text(`"profiles": [`) else panic("the sample has no profiles")
  (profiles, _) = rest.cut_text("\n  ],")
  expect refusal(profiles, "") == `"profiles": needs at least one profile`
}

test "a number that isn't finite is refused" {
  word = each(`"NaN"`, `"Infinity"`)
  expect refusal(`"mean": 0.01`, `"mean": ` + word)
    == `"aging_ppb_per_day.mean": must be a finite number`
}

test "the study's own edges replace the default ones" {
  expect two_profiles().empty_histogram().edges == [0, 500_000, 1_000_000, 1_500_001, 3_000_000]
}

test "the default edges are fractions of the budget" {
  edges = Study { ..two_profiles(), budget_ps: 1000, bucket_edges_ps: none }.empty_histogram().edges
  expect edges == [
    0, 100, 200, 300, 400, 500, 600, 700, 800, 900, 1001,
    1100, 1200, 1300, 1400, 1500, 1600, 1700, 1800, 1900, 2000, 2500, 3000, 4000, 5000, 10_000,
  ]
}

test "a default edge is rounded down, so those of a tiny budget merge" {
  expect Study { ..two_profiles(), budget_ps: 3, bucket_edges_ps: none }.empty_histogram().edges
    == [0, 1, 2, 3, 4, 5, 6, 7, 9, 12, 15, 30]
}

test "an empty list of edges doesn't bring back the default ones" {
  expect Study { ..two_profiles(), bucket_edges_ps: [] }.empty_histogram().edges == [0, 1_500_001]
}

test "every budget has default edges, none of them repeated" (budget: Budget) {
  edges =
    Study { ..two_profiles(), budget_ps: budget, bucket_edges_ps: none }.empty_histogram().edges
  expect Set.of(edges).size == edges.size
}

test "damaged input is read or refused, with no panic" (position: u16, new_byte: u8?) {
  var source = copy two_profiles_json.bytes
  index = Int(position) % source.size
  if new_byte is some(byte) { source[index] = byte } else { source.truncate(index) }
  study = parse(source) catch _ { return }
  expect study.empty_histogram().trials == 0
}
