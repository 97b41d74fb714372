// Turns a family's letters into stripes. Where there are too many to draw, one letter stands for
// its neighbors and takes their height too, so thinning never changes how tall anything is.
import ./history { History }
import ./stays { Limits, Status }
import ./steps { Step }

// `height` is the number of letters that the stripe stands for.
pub data Stripe { letter: Int, height: Int }

// Keep `stripes` for every `letters`.
pub data Ratio { stripes: Int, letters: Int } where 1 <= stripes <= letters

// A stripe only stands for letters that would be marked as it is, so these are thinned apart.
table Section   | has_step: Bool | status: Status {
  sent          | true           | :sent
  open          | true           | :open
  stuck         | true           | :stuck
  sent_without  | false          | :sent
  open_without  | false          | :open
  stuck_without | false          | :stuck
}

// `members` are in the order in which they're stacked, and are aligned on `step`.
pub fn stripes(
  histories: [History],
  members: [Int],
  step: Step,
  limits: Limits,
  ratio: Ratio,
) -> List<Stripe> {
  require every letter in members { 0 <= letter < histories.size }
  claim result.sum(stripe => stripe.height) == members.size
  claim every stripe in result { stripe.height >= 1 and members.has(stripe.letter) }

  // Thinning never makes open letters look sent, or sent ones open.
  claim open_height(histories, result) == members.count(letter => is_open(histories, letter))

  // The same goes for stuck letters, so a family that has any shows at least one.
  claim stuck_height(histories, limits, result)
    == members.count(letter => is_stuck(histories, limits, letter))

  thin_section(histories, members, step, limits, :sent, ratio)
    + thin_section(histories, members, step, limits, :open, ratio)
    + thin_section(histories, members, step, limits, :stuck, ratio)
    + thin_section(histories, members, step, limits, :sent_without, ratio)
    + thin_section(histories, members, step, limits, :open_without, ratio)
    + thin_section(histories, members, step, limits, :stuck_without, ratio)
}

spec fn open_height(histories: [History], kept: [Stripe]) -> Int {
  kept.sum(stripe => if is_open(histories, stripe.letter) { stripe.height } else { 0 })
}

spec fn is_open(histories: [History], letter: Int) -> Bool {
  0 <= letter < histories.size and histories[letter].is_open
}

spec fn stuck_height(histories: [History], limits: Limits, kept: [Stripe]) -> Int {
  kept.sum(stripe => if is_stuck(histories, limits, stripe.letter) { stripe.height } else { 0 })
}

spec fn is_stuck(histories: [History], limits: Limits, letter: Int) -> Bool {
  0 <= letter < histories.size and limits.status(histories[letter]) == :stuck
}

fn thin_section(
  histories: [History],
  members: [Int],
  step: Step,
  limits: Limits,
  section: Section,
  ratio: Ratio,
) -> List<Stripe> {
  claim open_height(histories, result)
    == if section.status != :sent { result.sum(stripe => stripe.height) } else { 0 }
  claim stuck_height(histories, limits, result)
    == if section.status == :stuck { result.sum(stripe => stripe.height) } else { 0 }

  thin(in_section(histories, members, step, limits, section), ratio)
}

fn in_section(
  histories: [History],
  members: [Int],
  step: Step,
  limits: Limits,
  section: Section,
) -> List<Int> {
  members.filter(letter => {
    limits.status(histories[letter]) == section.status
      and histories[letter].first_days.has(step) == section.has_step
  })
}

// Cuts the letters into even runs, and keeps the middle one of each.
fn thin(letters: [Int], ratio: Ratio) -> List<Stripe> {
  claim result.sum(stripe => stripe.height) == letters.size
  claim every stripe in result { stripe.height >= 1 and letters.has(stripe.letter) }

  // Rounding up leaves a stripe for even a single letter.
  var runs_left = (letters.size * ratio.stripes).ceil_div(ratio.letters)
  var kept = List<Stripe>(), top = 0
  while top < letters.size {
    height = (letters.size - top).ceil_div(runs_left)
    kept.push(Stripe { letter: letters[top + height / 2], height })
    top += height
    runs_left -= 1
  }

  kept
}
