// Places letters with their nearest representatives.
import parallel
import ./comparison { edits_between, edits_for_length, fewest_between }
import ./core { is_core }
import ./history { History }
import ./positions { are_different_positions }

// The families with just their core letters. A core letter's home is a position in
// `representatives`, and any other letter has none yet.
pub data Cores { representatives: List<Int>, homes: List<Int?> }

// Just the core letters have homes, and each home is a nearest one.
pub spec fn are_placed(histories: [History], cores: Cores) -> Bool {
  cores.representatives.size >= 1
    and are_different_positions(cores.representatives, histories.size)
    and (every letter in cores.representatives { is_core(histories, letter) })
    and cores.homes.size == histories.size
    and every letter, home in cores.homes {
      (home is not none) == is_core(histories, letter)
        and if home is some(at) { is_home(histories, cores.representatives, letter, at) }
    }
}

spec fn is_home(histories: [History], representatives: [Int], letter: Int, at: Int) -> Bool {
  0 <= at < representatives.size
    and (if representatives.has(letter) { representatives[at] == letter })
    and every other in representatives {
      fewest_between(histories[letter], histories[representatives[at]])
        <= fewest_between(histories[letter], histories[other])
    }
}

// Places the core letters. No family is favored in a tie.
pub fn find_cores(histories: [History], take representatives: List<Int>) -> Cores {
  proved require representatives.size >= 1, are_different_positions(representatives, histories.size)
  proved require every letter in representatives { is_core(histories, letter) }
  claim result.representatives == old representatives and are_placed(histories, result)

  unfavored = List.filled(representatives.size, 0)
  in_core = core.flags(histories)
  homes = parallel.filled_by(histories.size, letter => {
    if in_core[letter] {
      some(nearest(histories, representatives, unfavored, letter))
    } else {
      none
    }
  })

  Cores { representatives, homes }
}

pub fn Cores.sizes(self) -> List<Int> {
  claim result.size == @representatives.size
  claim every at, size in result { size == @homes.count_of(some(at)) }

  var sizes = List.filled(@representatives.size, 0)
  for home in @homes {
    if home is some(at) { sizes[at] += 1 }
  }

  sizes
}

// Returns a position in `representatives`. A tie goes to the highest priority, and then to the
// first.
pub fn nearest(
  histories: [History],
  representatives: [Int],
  priorities: [Int],
  letter: Int,
) -> Int {
  require 0 <= letter < histories.size, not representatives.is_empty()
  require every other in representatives { 0 <= other < histories.size }
  require priorities.size == representatives.size
  claim 0 <= result < representatives.size
  claim if representatives.has(letter) { representatives[result] == letter }
  claim every other in representatives {
    fewest_between(histories[letter], histories[representatives[result]])
      <= fewest_between(histories[letter], histories[other])
  }

  if representatives.find(letter) is some(own) { return own }

  history = histories[letter]
  var best = 0, fewest: Int = edits_between(history, histories[representatives[0]])
  for at in 1..representatives.size {
    invariant fewest == fewest_between(history, histories[representatives[best]])

    // None so far is nearer, even of those that were ruled out by their length.
    invariant every done in 0..at {
      fewest <= fewest_between(history, histories[representatives[done]])
    }

    most_to_win = if priorities[at] > priorities[best] { fewest } else { fewest - 1 }

    // The shortest come first, so a very long one is usually ruled out without counting.
    other = histories[representatives[at]]
    if edits_for_length(history, other) > most_to_win { continue }
    count = edits_between(history, other)
    if count <= most_to_win {
      best = at
      fewest = count
    }
  }

  best
}
