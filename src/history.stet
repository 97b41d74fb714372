// Turns each letter's rows into a sequence of working days.
part proofs/history

import time { Date, epoch_day }
import ./calendar { Calendar, numbers_count_working_days, weeks_have_five_days }
import ./office_log { Entry, InvalidLog }
import ./steps { Stage, Step }

// A letter that lasts more calendar days than this is taken to have a mistyped year.
const max_calendar_days = 3650

pub data History {
  letter: Text,
  // The stage at the close of each working day, from arrival through the day that it was sent.
  days: List<Stage>,
  is_open: Bool,
  // The day on which each step was first taken. This has even a step that was over within a day,
  // which `days` doesn't show. `sent` comes just after the last day.
  first_days: Map<Step, Int>,
} where days.size > 0

// An unbroken run of days in one stage.
pub data Stay { stage: Stage, start: Int, length: Int }

// Returns every letter's history as it stood on `as_of`, in order of name.
pub fn from_entries(entries: [Entry], calendar: Calendar, as_of: Date) -> List<History> {
  // Each letter that had arrived has a history, and only one.
  claim if succeeds {
    every entry in entries {
      if entry.date <= as_of { result.any(history => history.letter == entry.letter) }
    }
  }

  claim if succeeds {
    every a in 0..result.size {
      every b in 0..a { result[b].letter < result[a].letter }
    }
  }

  claim if succeeds {
    every history in result {
      is_history_of(history, rows_of(history.letter, entries, as_of), calendar, as_of)
    }
  }

  claim if fails {
    any entry in entries { is_senseless(rows_of(entry.letter, entries, as_of), as_of) }
  }

  // Whatever the dates, no history has more than ten years of weekdays to compare and draw.
  claim if succeeds {
    every history in result { history.days.size <= 2609 }
  }

  // No letter goes back to waiting once work on it has begun.
  claim if succeeds {
    every history in result { waits_only_at_first(history.days) }
  }

  var known = entries.filter(entry => entry.date <= as_of)

  // The sort is stable, so steps at the same time stay in the log's order.
  known.sort_by(entry => (entry.letter[..], entry.date, entry.step != :arrival, entry.time_ms))

  letters = known.chunks_by(entry => entry.letter.bytes)
  proof runs_are_whole_letters(letters, known, entries, as_of)

  var histories = List<History>()
  for at, rows in letters {
    invariant every done in 0..at { histories[done].letter == letters[done][0].letter }

    // Each history so far is right for its letter's rows in the whole log.
    invariant every history in histories {
      is_history_of(history, rows_of(history.letter, entries, as_of), calendar, as_of)
    }

    history = trace_letter(rows, calendar, as_of)
    proof length_is_limited(history, rows, calendar, as_of)
    proof order_is_ignored(history, rows, rows_of(history.letter, entries, as_of), calendar, as_of)
    histories.push(history)
  }

  histories
}

spec fn rows_of(letter: Str, entries: [Entry], as_of: Date) -> [Entry] {
  entries.filter(entry => entry.letter == letter and entry.date <= as_of)
}

// These are all the reasons to refuse a letter.
spec fn is_senseless(rows: [Entry], as_of: Date) -> Bool {
  is_wrongly_sent(rows) or lasts_too_long(rows, as_of) or arrives_late(rows)
}

// The letter moves on a later date than it was sent, or it's sent and has no other step.
spec fn is_wrongly_sent(rows: [Entry]) -> Bool {
  any sent in rows {
    sent.step == :sent
      and (rows.any(row => row.date > sent.date) or rows.all(row => row.step == :sent))
  }
}

// The letter is sent, or is still open, more than 3,650 calendar days after one of its rows.
spec fn lasts_too_long(rows: [Entry], as_of: Date) -> Bool {
  any row in rows {
    if rows.all(other => other.step != :sent) {
      epoch_day(as_of) - epoch_day(row.date) > 3650
    } else {
      any sent in rows {
        sent.step == :sent and epoch_day(sent.date) - epoch_day(row.date) > 3650
      }
    }
  }
}

spec fn arrives_late(rows: [Entry]) -> Bool {
  any arrival in rows {
    arrival.step == :arrival and any work in rows {
      work.step is :drafting | :legal_review | :signature | :rework and work.date < arrival.date
    }
  }
}

spec fn waits_only_at_first(days: [Stage]) -> Bool {
  every later in 0..days.size {
    every earlier in 0..later { days[later] != :waiting or days[earlier] == :waiting }
  }
}

// `rows` are one letter's, in any order.
spec fn is_history_of(history: History, rows: [Entry], calendar: Calendar, as_of: Date) -> Bool {
  rows.size > 0
    and not is_senseless(rows, as_of)
    and history.is_open == rows.all(row => row.step != :sent)
    and every first in rows {
      every last in rows {
        if every row in rows { first.date <= row.date <= last.date } {
          has_right_length(history, calendar, first.date, last.date, as_of)
            and has_right_stages(history, rows, calendar, first.date)
        }
      }
    }
}

// A history runs through the working day that its last step counts as, and an open one at least
// through `as_of`.
spec fn has_right_length(
  history: History,
  calendar: Calendar,
  first: Date,
  last: Date,
  as_of: Date,
) -> Bool {
  to_last_step = calendar.working_days(epoch_day(first), epoch_day(last)) + 1
  so_far = calendar.working_days(epoch_day(first), epoch_day(as_of) + 1)
  history.days.size == if history.is_open { max(to_last_step, so_far) } else { to_last_step }
}

// The history's days are the working days from `first` on, each with the stage at its close.
spec fn has_right_stages(history: History, rows: [Entry], calendar: Calendar, first: Date) -> Bool {
  every day: Int {
    if day >= epoch_day(first) and calendar.is_working(day) {
      if history.days.get(calendar.working_days(epoch_day(first), day)) is some(stage) {
        any row in rows { row.step.stage == stage and is_latest(row, rows, day) }
      }
    }
  }
}

spec fn is_latest(row: Entry, rows: [Entry], day: Int) -> Bool {
  epoch_day(row.date) <= day and every other in rows {
    if other.step != :sent and epoch_day(other.date) <= day { not is_before(row, other) }
  }
}

// Within a date, arrival is first, and the rest go by time.
spec fn is_before(a: Entry, b: Entry) -> Bool {
  if a.date != b.date { return epoch_day(a.date) < epoch_day(b.date) }
  if (a.step == :arrival) != (b.step == :arrival) { return a.step == :arrival }
  a.time_ms < b.time_ms
}

// `rows` are one letter's, in order of time.
fn trace_letter(rows: [Entry], calendar: Calendar, as_of: Date) -> History {
  proved require rows.size > 0 and is_in_order(rows)
  claim fails == is_senseless(rows, as_of)
  claim if succeeds {
    result.letter == rows[0].letter and is_history_of(result, rows, calendar, as_of)
  }

  claim if succeeds { waits_only_at_first(result.days) }

  sending = rows.first_where(row => row.step == :sent)
  if sending is some(sent) { check_sending(rows, sent) }
  check_length(rows[0], sending?.date else as_of)
  check_arrivals(rows)

  proof numbers_rise(rows, calendar)
  arrival = calendar.day_of(rows[0].date)
  var days = List<Stage>(), first_days = Map.of_pairs([(Step.arrival, 0)])
  for at, row in rows {
    invariant is_traced(days, rows, calendar, at)

    stage = row.step.stage else continue
    day = calendar.day_of(row.date) - arrival
    _ = first_days.get_or_insert(row.step, day)
    days.grow_to(day + 1, days.last() else stage)
    days[day] = stage
  }

  end = if sending is some(sent) { calendar.day_of(sent.date) } else { calendar.last_day_by(as_of) }

  // An open letter that moved on a day off already has a day after `end`, and keeps it.
  days.grow_to(max(end - arrival + 1, days.size), days[days.size - 1])
  if sending is not none { first_days[:sent] = days.size }

  history = History { letter: rows[0].letter, days, is_open: sending is none, first_days }
  proof numbers_give_length(history, calendar, rows[0].date, rows[rows.size - 1].date, as_of)
  proof numbers_give_stages(history, rows, calendar)
  history
}

fn check_sending(rows: [Entry], sent: Entry) {
  claim succeeds == (rows.all(row => row.date <= sent.date) and rows.any(row => row.step != :sent))

  if rows.first_where(row => row.date > sent.date) is some(late) {
    problem = "\"{late.letter}\" was already sent on {sent.date}, at line {sent.line}"
    fail InvalidLog { line: late.line, problem }
  }

  if rows.all(row => row.step == :sent) {
    fail InvalidLog { line: sent.line, problem: "\"{sent.letter}\" is sent, but has no other step" }
  }
}

fn check_length(first: Entry, end: Date) {
  if end.day_number() - first.date.day_number() > max_calendar_days {
    span = "from {first.date} to {end}, which is over {max_calendar_days.with_commas()} days"
    fail InvalidLog { line: first.line, problem: "\"{first.letter}\" lasts {span}" }
  }
}

fn check_arrivals(rows: [Entry]) {
  proved require is_in_order(rows)
  claim fails == arrives_late(rows)

  work = rows.first_where(row => row.step.is_work()) else return
  if rows.first_where(row => row.step == :arrival and row.date > work.date) is some(late) {
    problem = "\"{late.letter}\" arrives on {late.date}, but work on it began on {work.date}"
    fail InvalidLog { line: late.line, problem }
  }
}

pub fn History.stays(self) -> List<Stay> {
  var stays = List<Stay>(), start = 0
  for run in @days.chunks_by(stage => stage) {
    stays.push(Stay { stage: run[0], start, length: run.size })
    start += run.size
  }

  stays
}

pub fn History.last_stay(self) -> Stay {
  claim 0 <= result.start < @days.size and result.start + result.length == @days.size
  claim every day in result.start..@days.size { @days[day] == result.stage }
  claim result.start == 0 or @days[result.start - 1] != result.stage

  stage = @days[@days.size - 1]
  start = if @days.find_last_where(other => other != stage) is some(before) {
    before + 1
  } else {
    0
  }

  Stay { stage, start, length: @days.size - start }
}

// Describes the days in words, as in "drafting 3 > signature 1".
pub fn History.in_words(self) -> Text {
  @stays().map(stay => "{stay.stage.label} {stay.length}").join(" > ")
}

// Returns the stages of work that the letter went through, in order. Neither their lengths nor a
// wait before the work began is part of a route.
pub fn History.route(self) -> List<Int> {
  @stays().filter(stay => stay.stage != :waiting).map(stay => Int(stay.stage))
}

// Returns the days as bytes, which sort as words do in a dictionary.
pub fn History.day_bytes(self) -> List<u8> { @days.map(stage => u8(Int(stage))) }
