// Why thinning keeps the heights of a family's open letters, and of its stuck ones.
part of thinning

// The stripes are as tall as the letters, and so are the open ones and the stuck ones among them.
spec fn stands_for(histories: [History], limits: Limits, kept: [Stripe], letters: [Int]) -> Bool {
  kept.sum(stripe => stripe.height) == letters.size
    and open_height(histories, kept) == letters.count(letter => is_open(histories, letter))
    and stuck_height(histories, limits, kept)
      == letters.count(letter => is_stuck(histories, limits, letter))
}

// If the letters are all marked alike, it doesn't matter which of them the stripes show.
proof fn marks_are_kept(histories: [History], limits: Limits, kept: [Stripe], letters: [Int]) {
  require letters.size > 0, kept.sum(stripe => stripe.height) == letters.size
  require every stripe in kept { letters.has(stripe.letter) }
  require every letter in letters {
    is_open(histories, letter) == is_open(histories, letters[0])
      and is_stuck(histories, limits, letter) == is_stuck(histories, limits, letters[0])
  }

  claim stands_for(histories, limits, kept, letters)
}

proof fn order_is_ignored(
  histories: [History],
  limits: Limits,
  kept: [Stripe],
  a: [Int],
  b: [Int],
) {
  require is_permutation(a, b), stands_for(histories, limits, kept, a)
  claim stands_for(histories, limits, kept, b)
}
