// Puts a family's letters in order, and slides each one sideways to line up with the others.
import ./history { History }
import ./steps { Step }

// Returns where the letter's first day goes, in days from the line on which `step` begins. A letter
// that hasn't taken the step ends at the line.
pub fn start_of(history: History, step: Step) -> Int {
  -(history.first_days.get(step) else history.days.size)
}

// Sorts by the stages that the letters went through, and then by how far they reach past the line,
// so that each route forms a wedge.
pub fn in_order(histories: [History], members: [Int], step: Step) -> List<Int> {
  claim is_permutation(result, members)

  var keyed = members.map(letter => (sort_key(histories[letter], step), letter))
  keyed.sort()
  keyed.map(((_, letter)) => letter)
}

fn sort_key(history: History, step: Step) -> (List<Int>, Int, Int, List<u8>) {
  // A wait before the work begins doesn't make it another route.
  worked = history.spells().filter(spell => spell.stage != :waiting)
  start = start_of(history, step)
  (worked.map(spell => Int(spell.stage)), start + history.days.size, -start, history.spelling())
}
