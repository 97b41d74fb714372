// Turns a family's letters into stripes. Where there are too many to draw, one letter stands for
// its neighbors and takes their height too, so thinning never changes how tall anything is.
import ./history { History }
import ./steps { Step }

// `height` is the number of letters that the stripe stands for.
pub data Stripe { letter: Int, height: Int }

// Keep `stripes` for every `letters`.
pub data Ratio { stripes: Int, letters: Int } where 1 <= stripes <= letters

// A stripe only stands for letters that would be marked as it is, so these are thinned apart.
table Section  | has_step: Bool | is_open: Bool {
  sent         | true           | false
  open         | true           | true
  sent_without | false          | false
  open_without | false          | true
}

// `members` are in the order in which they're stacked, and are aligned on `step`.
pub fn stripes(histories: [History], members: [Int], step: Step, ratio: Ratio) -> List<Stripe> {
  require every letter in members { 0 <= letter < histories.size }
  claim result.sum(stripe => stripe.height) == members.size
  claim every stripe in result { stripe.height >= 1 and members.has(stripe.letter) }

  // Thinning never makes open letters look sent, or sent ones open.
  claim open_height(histories, result) == members.count(letter => is_open(histories, letter))

  thin_section(histories, members, step, :sent, ratio)
    + thin_section(histories, members, step, :open, ratio)
    + thin_section(histories, members, step, :sent_without, ratio)
    + thin_section(histories, members, step, :open_without, ratio)
}

spec fn open_height(histories: [History], kept: [Stripe]) -> Int {
  kept.sum(stripe => if is_open(histories, stripe.letter) { stripe.height } else { 0 })
}

spec fn is_open(histories: [History], letter: Int) -> Bool {
  0 <= letter < histories.size and histories[letter].is_open
}

fn thin_section(
  histories: [History],
  members: [Int],
  step: Step,
  section: Section,
  ratio: Ratio,
) -> List<Stripe> {
  claim open_height(histories, result)
    == if section.is_open { result.sum(stripe => stripe.height) } else { 0 }

  thin(in_section(histories, members, step, section), ratio)
}

fn in_section(histories: [History], members: [Int], step: Step, section: Section) -> List<Int> {
  members.filter(letter => {
    histories[letter].first_days.has(step) == section.has_step
      and histories[letter].is_open == section.is_open
  })
}

// Cuts the letters into even runs, and keeps the middle one of each.
fn thin(letters: [Int], ratio: Ratio) -> List<Stripe> {
  claim result.sum(stripe => stripe.height) == letters.size
  claim every stripe in result { stripe.height >= 1 and letters.has(stripe.letter) }

  // Rounding up leaves a stripe for even a single letter.
  var runs_left = (letters.size * ratio.stripes).ceil_div(ratio.letters)
  var kept = List<Stripe>(), top = 0
  while top < letters.size {
    height = (letters.size - top).ceil_div(runs_left)
    kept.push(Stripe { letter: letters[top + height / 2], height })
    top += height
    runs_left -= 1
  }

  kept
}
