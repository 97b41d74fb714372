// Builds the pool of candidates that representatives are chosen from. A large log has too many
// different histories to compare them all, so some of them stand for the rest.
part proofs/pool

import ./history { History }
import ./lottery
import ./positions { are_different_positions }

// A letter that stands for `weight` letters with the same days, or similar ones.
pub data Candidate { letter: Int, weight: Int } where weight >= 1

pub spec fn are_different_letters(candidates: [Candidate], letters: Int) -> Bool {
  (every candidate in candidates { 0 <= candidate.letter < letters })
    and every a in 0..candidates.size {
      every b in 0..a { candidates[a].letter != candidates[b].letter }
    }
}

// Returns a candidate for each different sequence of days that `letters` have, in dictionary order.
pub fn distinct_histories(histories: [History], take letters: List<Int>) -> List<Candidate> {
  proved require are_different_positions(letters, histories.size)
  claim are_different_letters(result, histories.size)
  claim result.is_empty() == (old letters).is_empty()
  claim every candidate in result { (old letters).has(candidate.letter) }

  keys = histories.map(history => history.day_bytes())
  letters.sort_by(letter => keys[letter][..])
  prove are_different_positions(letters, histories.size)
  runs = letters.chunks_by(letter => keys[letter][..])
  proof runs_begin_differently(letters, histories.size, runs)
  runs.map(alike => Candidate { letter: alike[0], weight: alike.size })
}

// Puts the histories that go through the same stages side by side, from the shortest to the
// longest.
pub fn by_route(histories: [History], candidates: [Candidate]) -> List<Candidate> {
  claim is_permutation(result, candidates)

  candidates.sorted_by(candidate => {
    (histories[candidate.letter].route(), histories[candidate.letter].days.size)
  })
}

spec fn total_weight(candidates: [Candidate]) -> Int {
  candidates.sum(candidate => candidate.weight)
}

// Returns `limit` candidates to stand for them all. One with a fair share of the letters stands for
// itself, and the rest draw lots for the places that are left. Choosing the commonest of several
// neighbors instead would lose a route whose letters seldom share a history.
pub fn condense(candidates: [Candidate], limit: Int) -> List<Candidate> {
  proved require limit >= 1
  claim result.size == min(limit, candidates.size)
  claim every kept in result { candidates.any(candidate => candidate.letter == kept.letter) }
  claim every letters: Size {
    if are_different_letters(candidates, letters) { are_different_letters(result, letters) }
  }

  // A history that has a fair share of the letters can always be chosen as a representative.
  claim every candidate in candidates {
    if candidate.weight * limit >= total_weight(candidates) {
      result.any(kept => kept.letter == candidate.letter)
    }
  }

  if candidates.size <= limit { return copy candidates }

  // Without the common ones a fair share is smaller, so more may have one.
  total = candidates.sum(candidate => candidate.weight)
  common = candidates.filter(candidate => candidate.weight * limit >= total)
  if not common.is_empty() {
    rare = candidates.filter(candidate => candidate.weight * limit < total)

    // The common ones always leave a place for the rest.
    proof fair_shares_fit(candidates, limit, total)
    prove common.size + rare.size == candidates.size
    prove total >= 1
    prove common.size * total + rare.size <= total * limit
    prove common.size < limit
    prove every letters: Size {
      if are_different_letters(candidates, letters) {
        are_different_letters(common, letters) and are_different_letters(rare, letters)
      }
    }

    return common + condense(rare, limit - common.size)
  }

  winners = lottery.draw(candidates.map(candidate => candidate.weight), limit)

  // A winner stands for the losers too. Its own weight has already set its chance, and mustn't
  // count twice, so each gets an equal share of the letters, rounded so that they add up to
  // `total`.
  List.filled_by(limit, at => Candidate {
    letter: candidates[winners[at]].letter,
    weight: (at + 1) * total / limit - at * total / limit,
  })
}
