// Why the pool's candidates are different letters, and why it has room for the common ones.
part of pool

// However different letters are cut into runs, the runs begin with different letters.
proof fn runs_begin_differently(letters: [Int], size: Int, runs: [[Int]]) {
  require are_different_positions(letters, size)
  require runs.flat_map(run => run) == letters, every run in runs { run.size > 0 }
  claim every run in runs { letters.has(run[0]) }
  claim every a in 0..runs.size {
    every b in 0..a { runs[a][0] != runs[b][0] }
  }

  if runs.size == 0 { return }
  rest = runs[1..].flat_map(run => run)
  runs_begin_differently(rest, size, runs[1..])
}

// Each candidate with a fair share of `total` uses up one, and each other uses part of one.
proof fn fair_shares_fit(candidates: [Candidate], limit: Int, total: Int) {
  require limit >= 1
  claim candidates.count(candidate => candidate.weight * limit >= total) * total
      + candidates.count(candidate => candidate.weight * limit < total)
    <= total_weight(candidates) * limit

  if candidates.size > 0 { fair_shares_fit(candidates[1..], limit, total) }
}
