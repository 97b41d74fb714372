// Why a family has at least as many letters as were counted for it, and why the pool has room.
part of families

// A family has at least as many core letters below `end` as have their home there.
proof fn core_is_counted(histories: [History], homes: [Int?], at: Int, members: [Int], end: Int) {
  require 0 <= end <= homes.size
  require every letter, home in homes {
    if home == some(at) { members.has(letter) and is_core(histories, letter) }
  }

  claim members.count(member => member < end and is_core(histories, member))
    >= homes[..end].count_of(some(at))
  decreases end

  if end == 0 { return }
  core_is_counted(histories, homes, at, members, end - 1)
}

// Each candidate with a fair share of `total` uses up one, and each other uses part of one.
proof fn fair_shares_fit(candidates: [Candidate], limit: Int, total: Int) {
  require limit >= 1
  claim candidates.count(candidate => candidate.weight * limit >= total) * total
      + candidates.count(candidate => candidate.weight * limit < total)
    <= total_weight(candidates) * limit

  if candidates.size > 0 { fair_shares_fit(candidates[1..], limit, total) }
}
