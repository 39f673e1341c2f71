// Lemmas that the Wilson range has no gaps, so a binary search finds its ends.
part of odds

proof fn next_is_above(n: Int, k: Int, p: Int) {
  require 0 <= k <= n and 0 <= p < 1_000_000 and is_above_range(n, k, p)
  claim is_above_range(n, k, p + 1)

  // A fraction that's above the range is already this far above the one that was seen.
  spec gap = n * p - k * 1_000_000
  prove gap >= 9 * (1_000_000 - p)

  // With a gap that large, the excess only grows from here.
  prove excess(n, k, p + 1) - excess(n, k, p) == n * (2 * gap + n - 9 * (1_000_000 - 2 * p - 1))
}

proof fn higher_is_above(n: Int, k: Int, p: Int, higher: Int) {
  require 0 <= k <= n and 0 <= p <= higher <= 1_000_000
  claim if is_above_range(n, k, p) { is_above_range(n, k, higher) }
  decreases higher - p

  if p < higher and is_above_range(n, k, p) {
    next_is_above(n, k, p)
    higher_is_above(n, k, p + 1, higher)
  }
}

// The low end for the overruns mirrors the high end for the trials that held.
proof fn lower_is_below(n: Int, k: Int, p: Int, lower: Int) {
  require 0 <= k <= n and 0 <= lower <= p <= 1_000_000
  claim if is_below_range(n, k, p) { is_below_range(n, k, lower) }

  higher_is_above(n, n - k, 1_000_000 - p, 1_000_000 - lower)
}
