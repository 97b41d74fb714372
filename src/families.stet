// Sorts the letters into families, each around a real letter that represents it. It chooses
// the representatives, places the core letters with them, dissolves the families that are too
// small, and then adds the other letters.
part proofs/families

import parallel
import ./comparison { fewest_between }
import ./core { is_core }
import ./dissolving { dissolve_small }
import ./history { History }
import ./placement { Cores, are_placed, find_cores, nearest }
import ./representatives { default_pool_size }

// Letters are named by their positions in the list of histories.
pub data Family { representative: Int, members: List<Int> }

// Returns `count` families, or fewer if there aren't so many different histories to represent them,
// or if some are smaller than `min_size`. The family with the shortest representative comes first.
pub fn group(
  histories: [History],
  count: Int,
  min_size: Int = 1,
  pool_size: Int = default_pool_size,
) -> List<Family> {
  require count >= 1, not histories.is_empty()
  claim is_partition(histories.size, result)
  claim every family in result { family.members.has(family.representative) }
  claim are_nearest(histories, result)
  claim 1 <= result.size <= count

  // Once any letter is sent, no open one is a representative.
  claim if histories.any(history => not history.is_open) {
    every family in result { not histories[family.representative].is_open }
  }

  // No family is too small unless it's the only one, even counting just its core letters.
  claim result.size == 1 or every family in result { core_size(histories, family) >= min_size }

  var cores = find_cores(histories, representatives.choose(histories, count, pool_size))
  dissolve_small(histories, edit cores, min_size)
  gather(histories, cores)
}

// Each letter is in exactly one family, once, and the families hold nothing else.
spec fn is_partition(letters: Int, families: [Family]) -> Bool {
  (every letter in 0..letters {
    any family in families { family.members.has(letter) }
  })
    and (every family in families {
      every member in family.members {
        0 <= member < letters and family.members.count_of(member) == 1
      }
    })
    and every a in 0..families.size {
      every b in 0..a {
        every member in families[a].members { not families[b].members.has(member) }
      }
    }
}

spec fn are_nearest(histories: [History], families: [Family]) -> Bool {
  every own in families {
    every member in own.members {
      every other in families {
        fewest_between(histories[member], histories[own.representative])
          <= fewest_between(histories[member], histories[other.representative])
      }
    }
  }
}

spec fn core_size(histories: [History], family: Family) -> Int {
  family.members.count(member => is_core(histories, member))
}

// Adds the letters outside the core, whose ties go to the family with the most core letters.
fn gather(histories: [History], cores: Cores) -> List<Family> {
  proved require are_placed(histories, cores)
  claim result.size == cores.representatives.size
  claim every at, family in result {
    core_size(histories, family) >= cores.homes.count_of(some(at))
  }

  claim every family in result { cores.representatives.has(family.representative) }
  claim is_partition(histories.size, result)
  claim every family in result { family.members.has(family.representative) }
  claim are_nearest(histories, result)

  sizes = cores.sizes()
  homes = parallel.filled_by(histories.size, letter => {
    cores.homes[letter] else nearest(histories, cores.representatives, sizes, letter)
  })

  families = List.filled_by(cores.representatives.size, home => Family {
    representative: cores.representatives[home],
    members: residents(homes, home),
  })

  prove every at, family in families {
    core_size(histories, family) >= cores.homes.count_of(some(at))
  } by {
    core_is_counted(histories, cores.homes, at, family.members, cores.homes.size)
  }

  families
}

fn residents(homes: [Int], home: Int) -> List<Int> {
  claim every letter in 0..homes.size { result.has(letter) == (homes[letter] == home) }
  claim every letter in result { 0 <= letter < homes.size and result.count_of(letter) == 1 }

  var found = List<Int>()
  for letter, own in homes {
    invariant every earlier in found { 0 <= earlier < letter and found.count_of(earlier) == 1 }

    if own == home { found.push(letter) }
  }

  found
}
