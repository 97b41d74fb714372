// Lists the open letters as CSV, with those to chase at the top.
import csv
import ./families { Family }
import ./history { History }
import ./positions { are_different_positions }
import ./stays { Limits }

pub fn write(histories: [History], families: [Family], own_limits: Limits) -> Text {
  sent_stays = stays.of_sent(histories)
  limits = stays.limits(sent_stays, own_limits)
  forecasts = sent_stays.map(in_stage => stays.forecasts(in_stage))

  var family_numbers = List.filled(histories.size, 0)
  for index, family in families {
    for member in family.members { family_numbers[member] = index + 1 }
  }

  var out = csv.Writer.for_people(',', line_ending: :lf)
  out.write_row([
    "letter", "family", "age", "stage", "days_in_stage", "limit", "stuck", "half_within",
    "ninety_within",
  ])
  for letter in open_letters(histories, limits) {
    history = histories[letter]
    stay = history.last_stay()
    forecast = forecasts[Int(stay.stage)].get(stay.length - 1)
    out.write_row([
      history.letter,
      "{family_numbers[letter]}",
      "{history.days.size}",
      stay.stage.label,
      "{stay.length}",
      cell(limits.days.get(stay.stage)),
      if limits.status(history) == :stuck { "yes" } else { "no" },
      cell(forecast?.half_within),
      cell(forecast?.ninety_within),
    ])
  }

  out.take_text()
}

// Stuck letters come first, and then longer stays. The rest is left to the order of `histories`,
// which is by name.
fn open_letters(histories: [History], limits: Limits) -> List<Int> {
  // Each open letter is there once, and no other.
  claim are_different_positions(result, histories.size)
  claim every letter, history in histories { result.has(letter) == history.is_open }

  open =
    List.filled_by(histories.size, letter => letter).filter(letter => histories[letter].is_open)
  var keyed = open.map(letter => (urgency(histories[letter], limits), letter))
  keyed.sort()
  ordered = keyed.map(((_, letter)) => letter)
  prove is_permutation(ordered, open)
  ordered
}

// The most urgent sorts first.
fn urgency(history: History, limits: Limits) -> (Bool, Int) {
  (limits.status(history) != :stuck, -history.last_stay().length)
}

fn cell(days: Int?) -> Text {
  if days is some(count) { "{count}" } else { "" }
}
