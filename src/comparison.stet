// Counts a letter's edits to a representative, which depends on whether each of them is sent.
import ./distance { edits, edits_to_beginning, fewest_edits, fewest_to_beginning }
import ./history { History }

// An open letter may yet go the rest of a sent one's way, so the days ahead of it take no edits.
pub fn edits_between(letter: History, representative: History) -> Size {
  claim result == fewest_between(letter, representative)

  if is_compared_with_beginning(letter, representative) {
    edits_to_beginning(letter.days, representative.days)
  } else {
    edits(letter.days, representative.days)
  }
}

pub spec fn fewest_between(letter: History, representative: History) -> Int {
  if letter.is_open and not representative.is_open {
    fewest_to_beginning(letter.days, representative.days, representative.days.size)
  } else {
    fewest_edits(letter.days, representative.days)
  }
}

// Returns how many edits the two lengths alone call for.
pub fn edits_for_length(letter: History, representative: History) -> Int {
  extra = letter.days.size - representative.days.size
  if is_compared_with_beginning(letter, representative) { max(extra, 0) } else { extra.abs() }
}

fn is_compared_with_beginning(letter: History, representative: History) -> Bool {
  letter.is_open and not representative.is_open
}
