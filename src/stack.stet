// Puts a family's letters in order, and slides each one sideways to line up with the others.
import ./families { Family }
import ./history { History }
import ./layout { Reach }
import ./steps { Step }

// Returns where the letter's first day goes, in days from the line on which `step` begins. A letter
// that hasn't taken the step ends at the line.
pub fn start_of(history: History, step: Step) -> Int {
  if step == :arrival { return 0 }  // Every history begins with it.
  -(history.first_days.get(step) else history.days.size)
}

pub fn reach_before(history: History, step: Step) -> Reach {
  Reach { days: -start_of(history, step), is_open: history.is_open }
}

pub fn reach_after(history: History, step: Step) -> Reach {
  Reach { days: start_of(history, step) + history.days.size, is_open: history.is_open }
}

// Sorts by the stages that the letters went through, with the representative's route first, and
// then by how far they reach past the line, so that each route forms a wedge.
pub fn in_order(histories: [History], family: Family, step: Step) -> List<Int> {
  claim is_permutation(result, family.members)

  main_route = histories[family.representative].route()
  var keyed = family.members.map(letter => (sort_key(histories[letter], main_route, step), letter))

  // The proof is slow without this step.
  prove keyed.map(((_, letter)) => letter) == family.members
  keyed.sort()
  keyed.map(((_, letter)) => letter)
}

fn sort_key(
  history: History,
  main_route: [Int],
  step: Step,
) -> (Bool, List<Int>, Int, Int, List<u8>) {
  route = history.route()
  start = start_of(history, step)
  (route != main_route, route, start + history.days.size, -start, history.day_bytes())
}
