// Turns a family's letters into stripes. Where there are too many to draw, one letter stands for
// its neighbors and takes their height too, so thinning never changes how tall anything is.
import ./history { History }
import ./stays { Limits, Status }
import ./steps { Step }

// `height` is the number of letters that the stripe stands for.
pub data Stripe { letter: Int, height: Int }

// Keep `stripes` for every `letters`.
pub data Ratio { stripes: Int, letters: Int } where 1 <= stripes <= letters

// A stripe only stands for letters that would be marked as it is, so these are thinned apart.
table Section   | has_step: Bool | status: Status {
  sent          | true           | :sent
  open          | true           | :open
  stuck         | true           | :stuck
  sent_without  | false          | :sent
  open_without  | false          | :open
  stuck_without | false          | :stuck
}

// `members` are in the order in which they're stacked, and are aligned on `step`.
pub fn stripes(
  histories: [History],
  members: [Int],
  step: Step,
  limits: Limits,
  ratio: Ratio,
) -> List<Stripe> {
  require every letter in members { 0 <= letter < histories.size }
  claim result.sum(stripe => stripe.height) == members.size
  claim every stripe in result { stripe.height >= 1 and members.has(stripe.letter) }

  // Thinning never makes open letters look sent, or sent ones open.
  claim open_height(histories, result) == members.count(letter => is_open(histories, letter))

  // The same goes for stuck letters, so a family that has any shows at least one.
  claim stuck_height(histories, limits, result)
    == members.count(letter => is_stuck(histories, limits, letter))

  solid = thin_section(histories, members, step, limits, :sent, ratio)
    + thin_section(histories, members, step, limits, :open, ratio)
    + thin_section(histories, members, step, limits, :stuck, ratio)
  pale = thin_section(histories, members, step, limits, :sent_without, ratio)
    + thin_section(histories, members, step, limits, :open_without, ratio)
    + thin_section(histories, members, step, limits, :stuck_without, ratio)
  prove open_height(histories, solid)
    == section_size(histories, members, step, limits, :open)
      + section_size(histories, members, step, limits, :stuck)
  prove open_height(histories, pale)
    == section_size(histories, members, step, limits, :open_without)
      + section_size(histories, members, step, limits, :stuck_without)
  prove stuck_height(histories, limits, solid)
    == section_size(histories, members, step, limits, :stuck)
  prove stuck_height(histories, limits, pale)
    == section_size(histories, members, step, limits, :stuck_without)
  proof sections_add_up(histories, members, step, limits)
  solid + pale
}

spec fn open_height(histories: [History], kept: [Stripe]) -> Int {
  kept.sum(stripe => if is_open(histories, stripe.letter) { stripe.height } else { 0 })
}

spec fn is_open(histories: [History], letter: Int) -> Bool {
  0 <= letter < histories.size and histories[letter].is_open
}

spec fn stuck_height(histories: [History], limits: Limits, kept: [Stripe]) -> Int {
  kept.sum(stripe => if is_stuck(histories, limits, stripe.letter) { stripe.height } else { 0 })
}

spec fn is_stuck(histories: [History], limits: Limits, letter: Int) -> Bool {
  is_open(histories, letter) and limits.is_exceeded_by(histories[letter].days)
}

spec fn belongs(
  histories: [History],
  letter: Int,
  step: Step,
  limits: Limits,
  section: Section,
) -> Bool {
  0 <= letter < histories.size
    and histories[letter].first_days.has(step) == section.has_step
    and is_open(histories, letter) == (section.status != :sent)
    and is_stuck(histories, limits, letter) == (section.status == :stuck)
}

spec fn section_size(
  histories: [History],
  members: [Int],
  step: Step,
  limits: Limits,
  section: Section,
) -> Int {
  members.count(letter => belongs(histories, letter, step, limits, section))
}

proof fn sections_add_up(histories: [History], members: [Int], step: Step, limits: Limits) {
  spec open = section_size(histories, members, step, limits, :open)
    + section_size(histories, members, step, limits, :open_without)
  spec stuck = section_size(histories, members, step, limits, :stuck)
    + section_size(histories, members, step, limits, :stuck_without)
  claim open + stuck == members.count(letter => is_open(histories, letter))
  claim stuck == members.count(letter => is_stuck(histories, limits, letter))

  if members.size > 0 { sections_add_up(histories, members[1..], step, limits) }
}

fn thin_section(
  histories: [History],
  members: [Int],
  step: Step,
  limits: Limits,
  section: Section,
  ratio: Ratio,
) -> List<Stripe> {
  spec size = section_size(histories, members, step, limits, section)
  claim result.sum(stripe => stripe.height) == size
  claim open_height(histories, result) == if section.status != :sent { size } else { 0 }
  claim stuck_height(histories, limits, result) == if section.status == :stuck { size } else { 0 }

  thin(in_section(histories, members, step, limits, section), ratio)
}

fn in_section(
  histories: [History],
  members: [Int],
  step: Step,
  limits: Limits,
  section: Section,
) -> List<Int> {
  claim result == members.filter(letter => belongs(histories, letter, step, limits, section))

  members.filter(letter => {
    limits.status(histories[letter]) == section.status
      and histories[letter].first_days.has(step) == section.has_step
  })
}

// Cuts the letters into even runs, and keeps the middle one of each.
fn thin(letters: [Int], ratio: Ratio) -> List<Stripe> {
  claim result.sum(stripe => stripe.height) == letters.size
  claim every stripe in result { stripe.height >= 1 and letters.has(stripe.letter) }

  // Rounding up leaves a stripe for even a single letter.
  var runs_left = (letters.size * ratio.stripes).ceil_div(ratio.letters)
  var kept = List<Stripe>(), top = 0
  while top < letters.size {
    height = (letters.size - top).ceil_div(runs_left)
    kept.push(Stripe { letter: letters[top + height / 2], height })
    top += height
    runs_left -= 1
  }

  kept
}
