// Why a family has at least as many letters as were counted for it.
part of families

// A family that loses no letter gets no smaller, though its position changes from `was` to `now`.
proof fn staying_keeps_size(before: [Int?], after: [Int?], was: Int, now: Int) {
  require before.size == after.size
  require every letter, home in before {
    if home == some(was) { after[letter] == some(now) }
  }

  claim after.count_of(some(now)) >= before.count_of(some(was))

  if before.size == 0 { return }
  staying_keeps_size(before[..before.size - 1], after[..after.size - 1], was, now)
}

// A family has at least as many sent letters below `end` as have their home there.
proof fn core_is_counted(histories: [History], homes: [Int?], at: Int, members: [Int], end: Int) {
  require 0 <= end <= homes.size
  require every letter, home in homes {
    if home == some(at) { members.has(letter) and is_eligible(histories, letter) }
  }

  claim members.count(member => member < end and is_eligible(histories, member))
    >= homes[..end].count_of(some(at))
  decreases end

  if end == 0 { return }
  core_is_counted(histories, homes, at, members, end - 1)
  counts_one_more(histories, members, end)
}

proof fn counts_one_more(histories: [History], members: [Int], end: Int) {
  claim members.count(member => member < end and is_eligible(histories, member))
    >= members.count(member => member < end - 1 and is_eligible(histories, member))
      + Int(members.has(end - 1) and is_eligible(histories, end - 1))

  if members.size > 0 { counts_one_more(histories, members[..members.size - 1], end) }
}
