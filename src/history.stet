// Turns each letter's rows into a sequence of working days.
import time { Date }
import ./calendar { Calendar }
import ./office_log { Entry, InvalidLog }
import ./steps { Stage, Step }

pub data History {
  letter: Text,
  // The stage at the close of each working day, from arrival through the day that it was sent.
  days: List<Stage>,
  is_open: Bool,
  // The day on which each step was first taken. This has even a step that was over within a day,
  // which `days` doesn't show. `sent` comes just after the last day.
  first_days: Map<Step, Int>,
} where days.size > 0

// Consecutive days in one stage.
pub data Spell { stage: Stage, start: Int, length: Int }

// Returns every letter's history as it stood on `as_of`, in order of name.
pub fn from_entries(entries: [Entry], calendar: Calendar, as_of: Date) -> List<History> {
  var known = entries.filter(entry => entry.date <= as_of)

  // The sort is stable, so steps at the same time stay in the log's order.
  known.sort_by(entry => (entry.letter[..], entry.date, entry.step != :arrival, entry.time_ms))

  var histories = List<History>()
  for rows in known.chunks_by(entry => entry.letter[..]) {
    histories.push(trace_letter(rows, calendar, as_of))
  }

  histories
}

// `rows` are one letter's, in order of time.
fn trace_letter(rows: [Entry], calendar: Calendar, as_of: Date) -> History {
  sending = rows.first_where(row => row.step == :sent)
  if sending is some(sent) { check_sending(rows, sent) }

  arrival = calendar.day_of(rows[0].date)
  var days = List<Stage>(), first_days = Map.of_pairs([(Step.arrival, 0)])
  for row in rows {
    stage = row.step.stage else continue
    day = calendar.day_of(row.date) - arrival
    _ = first_days.get_or_insert(row.step, day)
    days.grow_to(day + 1, days.last() else stage)
    days[day] = stage
  }

  end = if sending is some(sent) { calendar.day_of(sent.date) } else { calendar.last_day_by(as_of) }

  // An open letter that moved on a day off already has a day after `end`, and keeps it.
  days.grow_to(max(end - arrival + 1, days.size), days[days.size - 1])
  if sending is not none { first_days[:sent] = days.size }

  History { letter: rows[0].letter, days, is_open: sending is none, first_days }
}

fn check_sending(rows: [Entry], sent: Entry) {
  if rows.first_where(row => row.date > sent.date) is some(late) {
    problem = "\"{late.letter}\" was already sent on {sent.date}, at line {sent.line}"
    fail InvalidLog { line: late.line, problem }
  }

  if rows.all(row => row.step == :sent) {
    fail InvalidLog { line: sent.line, problem: "\"{sent.letter}\" is sent, but has no other step" }
  }
}

pub fn History.spells(self) -> List<Spell> {
  var spells = List<Spell>(), start = 0
  for run in @days.chunks_by(stage => stage) {
    spells.push(Spell { stage: run[0], start, length: run.size })
    start += run.size
  }

  spells
}

// Describes the days in words, as in "drafting 3 > signature 1".
pub fn History.route(self) -> Text {
  @spells().map(spell => "{spell.stage.label} {spell.length}").join(" > ")
}

// Returns the days as bytes, which sort as words do in a dictionary.
pub fn History.spelling(self) -> List<u8> { @days.map(stage => u8(Int(stage))) }
