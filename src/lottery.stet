// Draws a few items from a list, each with a chance in proportion to its weight, and spreads them
// evenly along it. This is ordered pivotal sampling (Deville and Tillé, 1998). Taking every Nth
// would be as even, but could miss all of something that recurs along the list.
import random
import ./positions { are_different_positions }

// Returns the winners' positions, in order. A *share* is the total weight divided by `count`, and
// each item has to weigh less than that. The same weights always give the same winners.
pub fn draw(weights: [Int], count: Int) -> List<Int> {
  spec whole = weights.sum()
  require count >= 1, not weights.is_empty()
  proved require every weight in weights { 0 < weight * count < whole }
  claim result.size == count and are_different_positions(result, weights.size)

  // Wherever the list is cut, the winners before the cut are less than one from the shares there.
  claim every cut in 0..=weights.size {
    (before(result, cut) - 1) * whole
      < weights[..cut].sum() * count
      < (before(result, cut) + 1) * whole
  }

  // Chances are out of `total`. One item is always in play, and holds those that haven't yet won.
  total = weights.sum()
  var rng = random.new(0), winners = List<Int>(), holder = 0, held = 0
  for at, weight in weights {
    invariant 0 <= held < total and winners.size * total + held == weights[..at].sum() * count
    invariant held == 0 or (0 <= holder < at and not winners.has(holder))
    invariant are_different_positions(winners, at)
    invariant every cut in 0..=at {
      (before(winners, cut) + Int(held > 0 and holder < cut) - 1) * total
        < weights[..cut].sum() * count
        < (before(winners, cut) + 1) * total
    }

    chance = weight * count
    held += chance
    if held < total {
      if rng.below(held) < chance { holder = at }
      continue
    }

    // Between them, the two have enough for a win. The other one holds what's left over.
    if rng.below(2 * total - held) < total - chance {
      winners.push(holder)
      holder = at
    } else {
      winners.push(at)
    }

    held -= total
  }

  winners.sorted()
}

spec fn before(positions: [Int], cut: Int) -> Int { positions.count(at => at < cut) }
