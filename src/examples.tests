// Builds dates, histories and limits for the other tests.
import time { Date }
import ./history { History }
import ./stays { Limits }
import ./steps { Stage, Step }

pub fn date(text: Str) -> Date { Date.parse(text) else panic("not a date") }

// Takes a stage's initial for each day, as in "ddls". A final + means that the letter is open.
pub fn history_of(code: Str, letter: Str = "a") -> History {
  days = code.trim_suffix("+").char_list().map(initial => {
    Stage.all.first_where(stage => stage.label.starts_with("{initial}")) else panic("no such stage")
  })

  from_days(letter, days, code.ends_with("+"))
}

pub fn histories_of(codes: Str) -> List<History> {
  codes.words().map(code => history_of(code, letter: code))
}

pub fn one_limit(stage: Stage, days: Int) -> Limits {
  Limits { days: Map.of_pairs([(stage, days)]) }
}

// A letter for a generated test.
pub data Drawn { first: Stage, rest: List<Stage>, is_open: Bool }

pub fn histories_from(first: Drawn, rest: [Drawn]) -> List<History> {
  var histories = List<History>()
  for at, drawn in [first] + rest {
    histories.push(from_days("L{at}", [drawn.first] + drawn.rest, drawn.is_open))
  }

  histories
}

fn from_days(letter: Str, days: [Stage], is_open: Bool) -> History {
  var first_days = Map.of_pairs([(Step.arrival, 0)])
  for step in Step.all {
    if step.stage is some(stage) and days.find(stage) is some(day) {
      _ = first_days.get_or_insert(step, day)
    }
  }

  if not is_open { first_days[:sent] = days.size }
  History { letter, days, is_open, first_days }
}
