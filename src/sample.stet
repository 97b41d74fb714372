// Makes up half a year of an office's log, to try the chart on.
import random { Rng }
import time { Date }
import ./steps { Step }

const first_date = Date { year: 2024, month: 1, day: 2 }
const last_date = Date { year: 2024, month: 6, day: 28 }

table Kind | weight: F64 {
  routine  | 30.0
  reviewed | 24.0
  disputed | 15.0
  shelved  | 11.0
  unsigned | 12.0
  returned | 8.0
}

// Each step that this kind of letter takes, with the fewest and the most days that it lasts.
fn Kind.plan(self) -> List<(Step, Int, Int)> {
  match self {
    :routine => [(:arrival, 0, 1), (:drafting, 1, 5), (:signature, 1, 3)]
    :reviewed => [(:arrival, 0, 1), (:drafting, 2, 5), (:legal_review, 4, 11), (:signature, 1, 3)]
    :disputed => [
      (:drafting, 2, 6),
      (:legal_review, 3, 8),
      (:rework, 3, 8),
      (:legal_review, 3, 8),
      (:signature, 1, 4),
    ]
    :shelved => [(:arrival, 6, 16), (:drafting, 2, 6), (:signature, 1, 3)]
    :unsigned => [(:arrival, 0, 1), (:drafting, 1, 5), (:legal_review, 0, 2), (:signature, 9, 21)]
    :returned => [(:drafting, 2, 5), (:signature, 2, 5), (:rework, 5, 12), (:signature, 2, 5)]
  }
}

// Adds two draws, so that lengths near the middle are the commonest.
fn draw_days(edit rng: Rng, fewest: Int, most: Int) -> Int {
  half = (most - fewest) / 2
  fewest + rng.below(half + 1) + rng.below(most - fewest - half + 1)
}

// Returns a letter's steps, each with its working day counted from arrival.
fn draw_steps(edit rng: Rng) -> List<(Step, Int)> {
  kind = Kind.all[rng.weighted(Kind.all.map(kind => kind.weight)) else panic("some have weight")]
  var taken = List<(Step, Int)>(), day = 0
  for (step, fewest, most) in kind.plan() {
    days = draw_days(edit rng, fewest, most)
    if days == 0 { continue }
    taken.push((step, day))
    day += days

    // Now and then, any letter comes back for a small correction.
    if step is :legal_review | :signature and rng.chance(0.06) {
      taken.extend([(:rework, day), (step, day + 1)])
      day += 2
    }
  }

  taken.push((:sent, day - 1))
  taken
}

// The same seed always gives the same log. The letters that outlast it are left open.
pub fn write_log(letters: Int, seed: Int) -> Text {
  dates = first_date.through(last_date).filter(date => date.weekday() <= 5)
  var rng = random.new(seed), log = "letter,date,step\n"
  for index in 0..letters {
    arrival = index * dates.size / letters
    for (step, day) in draw_steps(edit rng) {
      date = dates.get(arrival + day) else break
      log.add("L-{(index + 1).zero_pad(4)},{date},{step.label}\n")
    }
  }

  log
}
