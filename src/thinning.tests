import ./examples { Drawn, histories_from, histories_of, one_limit }
import ./steps { Stage }

fn thinned(codes: Str, step: Step, ratio: Ratio, limits: Limits = Limits {}) -> Text {
  histories = histories_of(codes)
  stripes(histories, List.filled_by(histories.size, letter => letter), step, limits, ratio)
    .map(stripe => "{stripe.height}{histories[stripe.letter].letter}")
    .join(" ")
}

test "with room for all, each letter has its stripe, and marked ones go last" {
  expect thinned("d+ ds dl+ dls dlls", :legal_review, Ratio { stripes: 5, letters: 5 })
    == "1dls 1dlls 1dl+ 1ds 1d+"
}

test "the middle letter of a run takes the run's height" {
  expect thinned("d dd ddd s ss sss", :arrival, Ratio { stripes: 1, letters: 3 }) == "3dd 3ss"
}

test "a lone open letter survives any thinning" {
  expect thinned("d d+ dd ddd", :arrival, Ratio { stripes: 1, letters: 1000 }) == "3dd 1d+"
}

test "stuck letters follow the other open ones, among the pale ones too, and survive any thinning" {
  ratio = Ratio { stripes: 1, letters: 1000 }
  expect thinned("dd+ d+ d ldd+ l+ ld+ ll+ ls", :legal_review, ratio, one_limit(:drafting, 1))
    == "1ls 3ld+ 1ldd+ 1d 1d+ 1dd+"
}

type Letters = Int where 1 <= it <= 50

test "open and stuck letters keep their shares of the height, and the ratio is kept" (
  first: Drawn,
  rest: List<Drawn>,
  step: Step,
  a: Letters,
  b: Letters,
) {
  histories = histories_from(first, rest)
  ratio = Ratio { stripes: min(a, b), letters: max(a, b) }
  limits = Limits { days: Map.of(Stage.all, stage => (stage, 1)) }
  kept = stripes(histories, List.filled_by(histories.size, letter => letter), step, limits, ratio)
  expect kept.filter(stripe => histories[stripe.letter].is_open).sum(stripe => stripe.height)
    == histories.count(history => history.is_open)
  expect kept
      .filter(stripe => limits.status(histories[stripe.letter]) == :stuck)
      .sum(stripe => stripe.height)
    == limits.count_stuck(histories)
  expect 0 <= kept.size - histories.size * ratio.stripes / ratio.letters <= Section.all.size
}
