// Turns a family's letters into stripes. Where there are too many to draw, one letter stands for
// its neighbors and takes their height too, so thinning never changes how tall anything is.
part proofs/thinning

import ./history { History }
import ./stays { Limits, Status }
import ./steps { Step }

// `height` is the number of letters that the stripe stands for.
pub data Stripe { letter: Int, height: Int }

// Keep `stripes` for every `letters`.
pub data Ratio { stripes: Int, letters: Int } where 1 <= stripes <= letters

// A stripe only stands for letters that would be marked as it is, so these are thinned apart.
// They're stacked in this order.
type Section = sent | open | stuck | sent_without | open_without | stuck_without

// `has_step` says whether the letter took the step that the stripes are aligned on.
table section_for(has_step: Bool, status: Status) -> Section {
  true  | :sent  => :sent
  true  | :open  => :open
  true  | :stuck => :stuck
  false | :sent  => :sent_without
  false | :open  => :open_without
  false | :stuck => :stuck_without
}

fn section_of(history: History, step: Step, limits: Limits) -> Section {
  section_for(history.first_days.has(step), limits.status(history))
}

// `members` are in the order in which they're stacked, and are aligned on `step`.
pub fn stripes(
  histories: [History],
  members: [Int],
  step: Step,
  limits: Limits,
  ratio: Ratio,
) -> List<Stripe> {
  require every letter in members { 0 <= letter < histories.size }
  claim result.sum(stripe => stripe.height) == members.size
  claim every stripe in result { stripe.height >= 1 and members.has(stripe.letter) }

  // Thinning never makes open letters look sent, or sent ones open.
  claim open_height(histories, result) == members.count(letter => is_open(histories, letter))

  // The same goes for stuck letters, so a family that has any shows at least one.
  claim stuck_height(histories, limits, result)
    == members.count(letter => is_stuck(histories, limits, letter))

  // And it goes for the pale ones, which never took the step.
  claim pale_height(histories, step, result)
    == members.count(letter => is_pale(histories, step, letter))

  // The sort is stable, so each section keeps the order of `members`.
  var ordered = copy members
  ordered.sort_by_int(letter => Int(section_of(histories[letter], step, limits)))
  sections = ordered.chunks_by(letter => section_of(histories[letter], step, limits))

  spec marking = Marking { histories, step, limits }
  var kept = List<Stripe>()
  for at, alike in sections {
    invariant marking.is_kept(kept, sections[..at].flat_map(done => done))

    thinned = thin(alike, ratio)
    proof marks_are_kept(marking, thinned, alike)
    kept += thinned
  }

  prove marking.is_kept(kept, ordered)
  proof order_is_ignored(marking, kept, ordered, members)
  kept
}

spec fn open_height(histories: [History], kept: [Stripe]) -> Int {
  kept.sum(stripe => if is_open(histories, stripe.letter) { stripe.height } else { 0 })
}

spec fn is_open(histories: [History], letter: Int) -> Bool {
  0 <= letter < histories.size and histories[letter].is_open
}

spec fn stuck_height(histories: [History], limits: Limits, kept: [Stripe]) -> Int {
  kept.sum(stripe => if is_stuck(histories, limits, stripe.letter) { stripe.height } else { 0 })
}

spec fn is_stuck(histories: [History], limits: Limits, letter: Int) -> Bool {
  is_open(histories, letter) and limits.is_exceeded_by(histories[letter].days)
}

spec fn pale_height(histories: [History], step: Step, kept: [Stripe]) -> Int {
  kept.sum(stripe => if is_pale(histories, step, stripe.letter) { stripe.height } else { 0 })
}

spec fn is_pale(histories: [History], step: Step, letter: Int) -> Bool {
  0 <= letter < histories.size and not histories[letter].first_days.has(step)
}

// Cuts the letters into even runs, and keeps the middle one of each.
fn thin(letters: [Int], ratio: Ratio) -> List<Stripe> {
  claim result.sum(stripe => stripe.height) == letters.size
  claim every stripe in result { stripe.height >= 1 and letters.has(stripe.letter) }

  // Rounding up leaves a stripe for even a single letter.
  var runs_left = (letters.size * ratio.stripes).ceil_div(ratio.letters)
  var kept = List<Stripe>(), top = 0
  while top < letters.size {
    height = (letters.size - top).ceil_div(runs_left)
    kept.push(Stripe { letter: letters[top + height / 2], height })
    top += height
    runs_left -= 1
  }

  kept
}
