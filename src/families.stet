// Sorts the letters into families, each around a real letter that represents it.
part proofs/families

import parallel
import ./comparison { edits_between, edits_for_length, fewest_between }
import ./core { is_core }
import ./history { History }
import ./positions { are_different_positions }
import ./representatives { default_pool_size }

// Letters are named by their positions in the list of histories.
pub data Family { representative: Int, members: List<Int> }

// The families with just their core letters. A core letter's home is a position in
// `representatives`, and any other letter has none yet.
data Cores { representatives: List<Int>, homes: List<Int?> }

// Returns `count` families, or fewer if there aren't so many different histories to represent them,
// or if some are smaller than `min_size`. The family with the shortest representative comes first.
pub fn group(
  histories: [History],
  count: Int,
  min_size: Int = 1,
  pool_size: Int = default_pool_size,
) -> List<Family> {
  require count >= 1, not histories.is_empty()
  claim is_partition(histories.size, result)
  claim every family in result { family.members.has(family.representative) }
  claim are_nearest(histories, result)
  claim 1 <= result.size <= count

  // Once any letter is sent, no open one is a representative.
  claim if histories.any(history => not history.is_open) {
    every family in result { not histories[family.representative].is_open }
  }

  // No family is too small unless it's the only one, even counting just its core letters.
  claim result.size == 1 or every family in result { family.members.size >= min_size }
  claim result.size == 1 or every family in result { core_size(histories, family) >= min_size }

  var cores = find_cores(histories, representatives.choose(histories, count, pool_size))
  dissolve_small(histories, edit cores, min_size)
  gather(histories, cores)
}

// Each letter is in exactly one family, once, and the families hold nothing else.
spec fn is_partition(letters: Int, families: [Family]) -> Bool {
  (every letter in 0..letters {
    any family in families { family.members.has(letter) }
  })
    and (every family in families {
      every member in family.members {
        0 <= member < letters and family.members.count_of(member) == 1
      }
    })
    and every a in 0..families.size {
      every b in 0..a {
        every member in families[a].members { not families[b].members.has(member) }
      }
    }
}

spec fn are_nearest(histories: [History], families: [Family]) -> Bool {
  every own in families {
    every member in own.members {
      every other in families {
        fewest_between(histories[member], histories[own.representative])
          <= fewest_between(histories[member], histories[other.representative])
      }
    }
  }
}

spec fn core_size(histories: [History], family: Family) -> Int {
  family.members.count(member => is_core(histories, member))
}

// Just the core letters have homes, and each home is a nearest one.
spec fn are_placed(histories: [History], cores: Cores) -> Bool {
  cores.representatives.size >= 1
    and are_different_positions(cores.representatives, histories.size)
    and (every letter in cores.representatives { is_core(histories, letter) })
    and cores.homes.size == histories.size
    and every letter, home in cores.homes {
      (home is not none) == is_core(histories, letter)
        and if home is some(at) { is_home(histories, cores.representatives, letter, at) }
    }
}

spec fn is_home(histories: [History], representatives: [Int], letter: Int, at: Int) -> Bool {
  0 <= at < representatives.size
    and (if representatives.has(letter) { representatives[at] == letter })
    and every other in representatives {
      fewest_between(histories[letter], histories[representatives[at]])
        <= fewest_between(histories[letter], histories[other])
    }
}

// Places the core letters. No family is favored in a tie.
fn find_cores(histories: [History], take representatives: List<Int>) -> Cores {
  proved require representatives.size >= 1, are_different_positions(representatives, histories.size)
  proved require every letter in representatives { is_core(histories, letter) }
  claim result.representatives == old representatives and are_placed(histories, result)

  unfavored = List.filled(representatives.size, 0)
  in_core = core.flags(histories)
  homes = parallel.filled_by(histories.size, letter => {
    if in_core[letter] {
      some(nearest(histories, representatives, unfavored, letter))
    } else {
      none
    }
  })

  Cores { representatives, homes }
}

fn Cores.sizes(self) -> List<Int> {
  claim result.size == @representatives.size
  claim every at, size in result { size == @homes.count_of(some(at)) }

  var sizes = List.filled(@representatives.size, 0)
  for home in @homes {
    if home is some(at) { sizes[at] += 1 }
  }

  sizes
}

// Only core letters count, or an open letter could change a sent one's family.
fn dissolve_small(histories: [History], edit cores: Cores, min_size: Int) {
  proved require are_placed(histories, cores)
  claim are_placed(histories, cores)
  claim cores.representatives.size <= (old cores).representatives.size
  claim every letter in cores.representatives { (old cores).representatives.has(letter) }
  claim cores.representatives.size == 1
    or every at in 0..cores.representatives.size { cores.homes.count_of(some(at)) >= min_size }

  // A family that's large enough to begin with is never dissolved.
  claim keeps_large(old cores, cores, min_size)

  while cores.representatives.size > 1 {
    invariant are_placed(histories, cores) and keeps_large(old cores, cores, min_size)

    sizes = cores.sizes()
    fewest = sizes.min() else panic("there's a family")
    if fewest >= min_size { return }
    smallest = sizes.find_last_where(size => size == fewest) else panic("one is the smallest")
    dissolve(histories, edit cores, smallest)
  }
}

// Each family that had `min_size` letters is still there, and has at least that many.
spec fn keeps_large(before: Cores, after: Cores, min_size: Int) -> Bool {
  every at, letter in before.representatives {
    if before.homes.count_of(some(at)) >= min_size {
      any now in 0..after.representatives.size {
        after.representatives[now] == letter and after.homes.count_of(some(now)) >= min_size
      }
    }
  }
}

// Only the family's own letters can move, since the rest still have their nearest representative.
fn dissolve(histories: [History], edit cores: Cores, family: Int) {
  proved require are_placed(histories, cores)
  proved require 0 <= family < cores.representatives.size, cores.representatives.size > 1
  claim are_placed(histories, cores)
  claim cores.representatives.size == (old cores).representatives.size - 1

  // The other families keep their order, and none gets smaller.
  claim every at, letter in cores.representatives {
    was = if at < family { at } else { at + 1 }
    letter == (old cores).representatives[was]
      and cores.homes.count_of(some(at)) >= (old cores).homes.count_of(some(was))
  }

  _ = cores.representatives.remove(family)
  unfavored = List.filled(cores.representatives.size, 0)
  cores.homes = parallel.filled_by(histories.size, letter => {
    match cores.homes[letter] {
      some(at) if at == family => some(nearest(histories, cores.representatives, unfavored, letter))
      some(at) if at > family => some(at - 1)
      else => cores.homes[letter]
    }
  })
}

// Adds the letters outside the core, whose ties go to the family with the most core letters.
fn gather(histories: [History], cores: Cores) -> List<Family> {
  proved require are_placed(histories, cores)
  claim result.size == cores.representatives.size
  claim every at, family in result {
    core_size(histories, family) >= cores.homes.count_of(some(at))
  }

  claim every family in result { cores.representatives.has(family.representative) }
  claim is_partition(histories.size, result)
  claim every family in result { family.members.has(family.representative) }
  claim are_nearest(histories, result)

  sizes = cores.sizes()
  homes = parallel.filled_by(histories.size, letter => {
    cores.homes[letter] else nearest(histories, cores.representatives, sizes, letter)
  })

  families = List.filled_by(cores.representatives.size, home => Family {
    representative: cores.representatives[home],
    members: residents(homes, home),
  })

  prove every at, family in families {
    core_size(histories, family) >= cores.homes.count_of(some(at))
  } by {
    core_is_counted(histories, cores.homes, at, family.members, cores.homes.size)
  }

  families
}

fn residents(homes: [Int], home: Int) -> List<Int> {
  claim every letter in 0..homes.size { result.has(letter) == (homes[letter] == home) }
  claim every letter in result { 0 <= letter < homes.size and result.count_of(letter) == 1 }

  var found = List<Int>()
  for letter, own in homes {
    invariant every earlier in found { 0 <= earlier < letter and found.count_of(earlier) == 1 }

    if own == home { found.push(letter) }
  }

  found
}

// Returns a position in `representatives`. A tie goes to the highest priority, and then to the
// first.
fn nearest(histories: [History], representatives: [Int], priorities: [Int], letter: Int) -> Int {
  require 0 <= letter < histories.size, not representatives.is_empty()
  require every other in representatives { 0 <= other < histories.size }
  require priorities.size == representatives.size
  claim 0 <= result < representatives.size
  claim if representatives.has(letter) { representatives[result] == letter }
  claim every other in representatives {
    fewest_between(histories[letter], histories[representatives[result]])
      <= fewest_between(histories[letter], histories[other])
  }

  if representatives.find(letter) is some(own) { return own }

  history = histories[letter]
  var best = 0, fewest: Int = edits_between(history, histories[representatives[0]])
  for at in 1..representatives.size {
    invariant fewest == fewest_between(history, histories[representatives[best]])

    // None so far is nearer, even of those that were ruled out by their length.
    invariant every done in 0..at {
      fewest <= fewest_between(history, histories[representatives[done]])
    }

    most_to_win = if priorities[at] > priorities[best] { fewest } else { fewest - 1 }

    // The shortest come first, so a very long one is usually ruled out without counting.
    other = histories[representatives[at]]
    if edits_for_length(history, other) > most_to_win { continue }
    count = edits_between(history, other)
    if count <= most_to_win {
      best = at
      fewest = count
    }
  }

  best
}
