// Chooses the core letters that the families form around, so that the total of edits is small.
import parallel
import ./core { is_core }
import ./distance { edits }
import ./history { History }
import ./medoids { Point }
import ./pool { Candidate, are_different_letters, by_route, condense, distinct_histories }
import ./positions { are_different_positions }

// Choosing representatives compares every pair of candidates, so their number sets the time and
// the memory that it takes.
pub const default_pool_size = 2000

// With a pool that's drawn by lot, a single search is too often unlucky.
const searches_of_drawn_pool = 4

// Returns up to `count` letters with different histories, from the shortest to the longest.
pub fn choose(histories: [History], count: Int, pool_size: Int) -> List<Int> {
  proved require count >= 1, not histories.is_empty()
  claim 1 <= result.size <= count and are_different_positions(result, histories.size)
  claim every letter in result { is_core(histories, letter) }

  candidates = distinct_histories(histories, core.letters(histories))
  limit = max(pool_size, count)
  (pool, searches) = if candidates.size > limit {
    (condense(by_route(histories, candidates), limit), searches_of_drawn_pool)
  } else {
    (candidates, 1)
  }

  chosen = if pool.size <= count { pool } else { most_central(histories, pool, count, searches) }
  chosen
    .map(candidate => candidate.letter)
    .sorted_by(letter => (histories[letter].days.size, histories[letter].day_bytes()))
}

fn most_central(
  histories: [History],
  pool: [Candidate],
  count: Int,
  searches: Int,
) -> List<Candidate> {
  proved require are_different_letters(pool, histories.size)
  claim result.size == count and are_different_letters(result, histories.size)
  claim every candidate in result { pool.has(candidate) }

  points = parallel.map(pool, from => Point {
    weight: from.weight,
    distances: pool.map(to => edits(histories[from.letter].days, histories[to.letter].days)),
  })

  medoids.choose(points, count, searches).map(at => pool[at])
}
