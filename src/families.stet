// Sorts the letters into families, each around a real letter that represents it.
import parallel
import ./distance { edits }
import ./history { History }
import ./medoids { Point }

// Letters are named by their positions in the list of histories.
pub data Family { representative: Int, members: List<Int> }

// A letter that stands for `weight` letters with the same days, or similar ones.
data Candidate { letter: Int, weight: Int }

// Choosing representatives compares every pair of candidates, so their number sets the time and
// the memory that it takes.
const default_pool_size = 2000

// Returns `count` families, or one for each different history if there are fewer of those. The
// family with the shortest representative comes first.
pub fn group(histories: [History], count: Int, pool_size: Int = default_pool_size) -> List<Family> {
  require count >= 1, not histories.is_empty()

  representatives = choose_representatives(histories, count, pool_size)
  homes = parallel.filled_by(histories.size, letter => nearest(histories, representatives, letter))
  letters = List.filled_by(histories.size, letter => letter)
  List.filled_by(representatives.size, home => Family {
    representative: representatives[home],
    members: letters.filter(letter => homes[letter] == home),
  })
}

// Returns a position in `representatives`. The first wins a tie.
fn nearest(histories: [History], representatives: [Int], letter: Int) -> Int {
  representatives.find_min_by(other => edits(histories[letter].days, histories[other].days))
    else panic("there's a representative")
}

fn choose_representatives(histories: [History], count: Int, pool_size: Int) -> List<Int> {
  pool = condense(distinct_histories(histories), max(pool_size, count))
  points = parallel.map(pool, from => Point {
    weight: from.weight,
    distances: pool.map(to => edits(histories[from.letter].days, histories[to.letter].days)),
  })

  medoids.choose(points, min(count, pool.size))
    .map(at => pool[at].letter)
    .sorted_by(letter => (histories[letter].days.size, histories[letter].spelling()))
}

// Returns a candidate for each different sequence of days, in dictionary order. It's a sent letter
// if one had those days, as that shows a whole route.
fn distinct_histories(histories: [History]) -> List<Candidate> {
  spellings = histories.map(history => history.spelling())
  var letters = List.filled_by(histories.size, letter => letter), candidates = List<Candidate>()
  letters.sort_by(letter => (spellings[letter][..], histories[letter].is_open))
  for alike in letters.chunks_by(letter => spellings[letter][..]) {
    candidates.push(Candidate { letter: alike[0], weight: alike.size })
  }

  candidates
}

// Merges neighbors until there are at most `limit`. The commonest in each run stands for them all.
fn condense(candidates: [Candidate], limit: Int) -> List<Candidate> {
  runs = min(limit, candidates.size)
  List.filled_by(runs, at => {
    run = candidates[at * candidates.size / runs..(at + 1) * candidates.size / runs]
    commonest = run.max_by(candidate => candidate.weight) else panic("no run is empty")
    Candidate { letter: commonest.letter, weight: run.sum(candidate => candidate.weight) }
  })
}
