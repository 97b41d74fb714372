// Dissolves the families that have too few core letters, for --min-size.
import parallel
import ./history { History }
import ./placement { Cores, are_placed, nearest }

// Only core letters count, or an open letter could change a sent one's family.
pub fn dissolve_small(histories: [History], edit cores: Cores, min_size: Int) {
  proved require are_placed(histories, cores)
  claim are_placed(histories, cores)
  claim cores.representatives.size <= (old cores).representatives.size
  claim every letter in cores.representatives { (old cores).representatives.has(letter) }
  claim cores.representatives.size == 1
    or every at in 0..cores.representatives.size { cores.homes.count_of(some(at)) >= min_size }

  // A family that's large enough to begin with is never dissolved.
  claim keeps_large(old cores, cores, min_size)

  while cores.representatives.size > 1 {
    invariant are_placed(histories, cores) and keeps_large(old cores, cores, min_size)

    sizes = cores.sizes()
    fewest = sizes.min() else panic("there's a family")
    if fewest >= min_size { return }
    smallest = sizes.find_last_where(size => size == fewest) else panic("one is the smallest")
    dissolve(histories, edit cores, smallest)
  }
}

// Each family that had `min_size` letters is still there, and has at least that many.
spec fn keeps_large(before: Cores, after: Cores, min_size: Int) -> Bool {
  every at, letter in before.representatives {
    if before.homes.count_of(some(at)) >= min_size {
      any now in 0..after.representatives.size {
        after.representatives[now] == letter and after.homes.count_of(some(now)) >= min_size
      }
    }
  }
}

// Only the family's own letters can move, since the rest still have their nearest representative.
fn dissolve(histories: [History], edit cores: Cores, family: Int) {
  proved require are_placed(histories, cores)
  proved require 0 <= family < cores.representatives.size, cores.representatives.size > 1
  claim are_placed(histories, cores)
  claim cores.representatives.size == (old cores).representatives.size - 1

  // The other families keep their order, and none gets smaller.
  claim every at, letter in cores.representatives {
    was = if at < family { at } else { at + 1 }
    letter == (old cores).representatives[was]
      and cores.homes.count_of(some(at)) >= (old cores).homes.count_of(some(was))
  }

  _ = cores.representatives.remove(family)
  unfavored = List.filled(cores.representatives.size, 0)
  cores.homes = parallel.filled_by(histories.size, letter => {
    match cores.homes[letter] {
      some(at) if at == family => some(nearest(histories, cores.representatives, unfavored, letter))
      some(at) if at > family => some(at - 1)
      else => cores.homes[letter]
    }
  })
}
