// Why a family has at least as many letters as were counted for it.
part of families

// A family has at least as many core letters below `end` as have their home there.
proof fn core_is_counted(histories: [History], homes: [Int?], at: Int, members: [Int], end: Int) {
  require 0 <= end <= homes.size
  require every letter, home in homes {
    if home == some(at) { members.has(letter) and is_core(histories, letter) }
  }

  claim members.count(member => member < end and is_core(histories, member))
    >= homes[..end].count_of(some(at))
  decreases end

  if end == 0 { return }
  core_is_counted(histories, homes, at, members, end - 1)
}
