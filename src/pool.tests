import ./examples { Drawn, histories_from }

type Scale = Int where 0 <= it <= 10

test "every letter is counted in the pool, and few under a history that isn't theirs" (
  first: Scale,
  rest: List<Scale>,
) {
  weights = ([first] + rest).map(scale => Int(2).pow(scale))
  candidates = List.filled_by(weights.size, at => Candidate { letter: at, weight: weights[at] })
  limit = each(1, 2, 3, 7, 20)
  pool = condense(candidates, limit)
  expect pool.sum(kept => kept.weight) == weights.sum()
  expect pool.all(kept => 0 <= (kept.weight - weights[kept.letter]) * limit < weights.sum())
}

test "each route keeps its weight in the pool, to within two fair shares" (
  first: Drawn,
  rest: List<(Drawn, Scale)>,
) {
  // Short histories often share a route.
  histories = histories_from(first, rest.map(((drawn, _)) => Drawn {
    ..drawn,
    rest: drawn.rest.first_items(2),
  }))

  weights = [1] + rest.map(((_, scale)) => Int(scale) + 1)
  candidates = List.filled_by(weights.size, at => Candidate { letter: at, weight: weights[at] })
  limit = each(3, 7, 20)
  pool = condense(by_route(histories, candidates), limit)
  for history in histories {
    error =
      weight_on_route(histories, pool, history) - weight_on_route(histories, candidates, history)
    expect error.abs() <= (2 * weights.sum()).ceil_div(limit)
  }
}

fn weight_on_route(histories: [History], candidates: [Candidate], like: History) -> Int {
  candidates
    .filter(candidate => histories[candidate.letter].route() == like.route())
    .sum(candidate => candidate.weight)
}
