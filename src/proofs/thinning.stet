// Why thinning keeps the heights of a family's open letters, its stuck ones and its pale ones.
part of thinning

// All that decides how a letter's stripe is marked.
spec data Marking { histories: [History], step: Step, limits: Limits }

spec fn Marking.of(self, letter: Int) -> (Bool, Bool, Bool) {
  (
    is_open(@histories, letter),
    is_stuck(@histories, @limits, letter),
    is_pale(@histories, @step, letter),
  )
}

// The stripes are as tall as the letters, and so are the open, stuck and pale ones among them.
spec fn Marking.is_kept(self, kept: [Stripe], letters: [Int]) -> Bool {
  kept.sum(stripe => stripe.height) == letters.size
    and open_height(@histories, kept) == letters.count(letter => is_open(@histories, letter))
    and stuck_height(@histories, @limits, kept)
      == letters.count(letter => is_stuck(@histories, @limits, letter))
    and pale_height(@histories, @step, kept)
      == letters.count(letter => is_pale(@histories, @step, letter))
}

// If the letters are all marked alike, it doesn't matter which of them the stripes show.
proof fn marks_are_kept(marking: Marking, kept: [Stripe], letters: [Int]) {
  require letters.size > 0, kept.sum(stripe => stripe.height) == letters.size
  require every stripe in kept { letters.has(stripe.letter) }
  require every letter in letters { marking.of(letter) == marking.of(letters[0]) }
  claim marking.is_kept(kept, letters)

  // Each kind has all of the height or none. The proof is slow without these steps.
  Marking { histories, step, limits } = marking
  (open, stuck, pale) = marking.of(letters[0])
  prove open_height(histories, kept) == if open { letters.size } else { 0 }
  prove stuck_height(histories, limits, kept) == if stuck { letters.size } else { 0 }
  prove pale_height(histories, step, kept) == if pale { letters.size } else { 0 }
}

proof fn order_is_ignored(marking: Marking, kept: [Stripe], a: [Int], b: [Int]) {
  require is_permutation(a, b), marking.is_kept(kept, a)
  claim marking.is_kept(kept, b)
}
