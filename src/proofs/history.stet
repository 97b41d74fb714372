// Why the loops in history.stet, which go by the calendar's numbers, give each date its stage.
part of history

spec fn is_in_order(rows: [Entry]) -> Bool {
  every later in 0..rows.size {
    every earlier in 0..later { not is_before(rows[later], rows[earlier]) }
  }
}

spec fn is_sorted_log(entries: [Entry]) -> Bool {
  every later in 0..entries.size {
    every earlier in 0..later {
      entries[earlier].letter < entries[later].letter
        or entries[earlier].letter == entries[later].letter
          and not is_before(entries[later], entries[earlier])
    }
  }
}

spec fn have_same_rows(a: [Entry], b: [Entry]) -> Bool {
  (every row in a { b.has(row) }) and every row in b { a.has(row) }
}

spec fn by_letter(log: [Entry]) -> List<List<Entry>> { log.chunks_by(entry => entry.letter.bytes) }

spec fn is_known_part(known: [Entry], entries: [Entry], as_of: Date) -> Bool {
  (every row in known { entries.has(row) and row.date <= as_of }) and every row in entries {
    if row.date <= as_of { known.has(row) }
  }
}

// Each run of a sorted log has all of one letter's rows, in order.
proof fn runs_are_letters(log: [Entry]) {
  require is_sorted_log(log)

  spec runs = by_letter(log)
  claim every run in runs { is_in_order(run) }
  claim every run in runs {
    every row in run { log.has(row) and row.letter == run[0].letter }
  }

  claim every run in runs {
    every row in log {
      if row.letter == run[0].letter { run.has(row) }
    }
  }

  claim every row in log {
    any run in runs { run[0].letter == row.letter }
  }

  claim every a in 0..runs.size {
    every b in 0..a { runs[b][0].letter < runs[a][0].letter }
  }

  decreases log.size

  if log.size == 0 { return }
  end = runs[0].size
  rest = log[end..]
  prove identical(runs, [log[..end]] + by_letter(rest))
  prove every at in 0..end { log[at].letter == log[0].letter }
  prove end == log.size or log[0].letter < log[end].letter
  prove every row in rest { log[0].letter < row.letter }
  prove is_in_order(log[..end])
  runs_are_letters(rest)
}

spec fn is_whole_letter(run: [Entry], entries: [Entry], as_of: Date) -> Bool {
  run.size > 0
    and (any entry in entries { entry.letter == run[0].letter })
    and have_same_rows(run, rows_of(run[0].letter, entries, as_of))
    and is_senseless(run, as_of) == is_senseless(rows_of(run[0].letter, entries, as_of), as_of)
}

proof fn run_is_whole_letter(run: [Entry], known: [Entry], entries: [Entry], as_of: Date) {
  require run.size > 0, is_known_part(known, entries, as_of)
  require every row in run { known.has(row) and row.letter == run[0].letter }
  require every row in known {
    if row.letter == run[0].letter { run.has(row) }
  }

  claim is_whole_letter(run, entries, as_of)

  prove have_same_rows(run, rows_of(run[0].letter, entries, as_of))
}

proof fn runs_are_whole_letters(runs: [[Entry]], known: [Entry], entries: [Entry], as_of: Date) {
  require identical(runs, by_letter(known)),
    is_sorted_log(known),
    is_known_part(known, entries, as_of)
  claim every run in runs { is_in_order(run) and is_whole_letter(run, entries, as_of) }
  claim every row in entries {
    if row.date <= as_of {
      any run in runs { run[0].letter == row.letter }
    }
  }

  claim every a in 0..runs.size {
    every b in 0..a { runs[b][0].letter < runs[a][0].letter }
  }

  runs_are_letters(known)
  prove every run in runs { is_whole_letter(run, entries, as_of) } by {
    run_is_whole_letter(run, known, entries, as_of)
  }
}

proof fn stages_ignore_order(
  history: History,
  a: [Entry],
  b: [Entry],
  calendar: Calendar,
  first: Date,
) {
  require have_same_rows(a, b)
  claim if has_right_stages(history, a, calendar, first) {
    has_right_stages(history, b, calendar, first)
  }
}

proof fn order_is_ignored(
  history: History,
  a: [Entry],
  b: [Entry],
  calendar: Calendar,
  as_of: Date,
) {
  require have_same_rows(a, b), is_history_of(history, a, calendar, as_of)
  claim is_history_of(history, b, calendar, as_of)

  prove every first in a {
    if has_right_stages(history, a, calendar, first.date) {
      has_right_stages(history, b, calendar, first.date)
    }
  } by {
    stages_ignore_order(history, a, b, calendar, first.date)
  }
}

// The position in the history of the day that a row counts on.
spec fn position(rows: [Entry], calendar: Calendar, at: Int) -> Int {
  if not 0 <= at < rows.size { return 0 }
  calendar.number(epoch_day(rows[at].date)) - calendar.number(epoch_day(rows[0].date))
}

// Of the first `count` rows, the last that had given the letter a stage by the history's `day`, or
// -1.
spec fn last_move(rows: [Entry], calendar: Calendar, count: Int, day: Int) -> Int {
  decreases count
  claim -1 <= result < max(min(count, rows.size), 0)
  claim result < 0 or rows[result].step != :sent and position(rows, calendar, result) <= day
  claim every at in result + 1..min(count, rows.size) {
    rows[at].step == :sent or position(rows, calendar, at) > day
  }

  if count <= 0 { return -1 }
  at = count - 1
  if at < rows.size and rows[at].step != :sent and position(rows, calendar, at) <= day { return at }
  last_move(rows, calendar, at, day)
}

spec fn stage_by(rows: [Entry], calendar: Calendar, count: Int, day: Int) -> Stage? {
  at = last_move(rows, calendar, count, day)
  if at < 0 { none } else { rows[at].step.stage }
}

// `days` has what the first `count` rows say, and its last stage goes on from there.
spec fn is_traced(days: [Stage], rows: [Entry], calendar: Calendar, count: Int) -> Bool {
  0 <= count <= rows.size
    and (every at in 0..count {
      rows[at].step == :sent or position(rows, calendar, at) < days.size
    })
    and (days.size == 0 or days.size <= position(rows, calendar, count - 1) + 1)
    and (days.size > 0 or every at in 0..count { rows[at].step == :sent })
    and every day: Int {
      if day >= 0 and days.size > 0 {
        stage_by(rows, calendar, count, day) == days[min(day, days.size - 1)]
      }
    }
}

proof fn numbers_rise(rows: [Entry], calendar: Calendar) {
  require is_in_order(rows)
  claim every later in 0..rows.size {
    every earlier in 0..=later {
      rows[earlier].date <= rows[later].date
        and position(rows, calendar, earlier) <= position(rows, calendar, later)
    }
  } by {
    numbers_count_working_days(calendar, epoch_day(rows[earlier].date), epoch_day(rows[later].date))
  }
}

proof fn numbers_give_length(
  history: History,
  calendar: Calendar,
  first: Date,
  last: Date,
  as_of: Date,
) {
  spec start = calendar.number(epoch_day(first))
  spec to_last_step = calendar.number(epoch_day(last)) - start + 1
  spec so_far = calendar.number(epoch_day(as_of) + 1) - start

  require first <= last
  require history.days.size
    == if history.is_open { max(to_last_step, so_far) } else { to_last_step }

  claim has_right_length(history, calendar, first, last, as_of)

  numbers_count_working_days(calendar, epoch_day(first), epoch_day(last))
  if epoch_day(first) <= epoch_day(as_of) {
    numbers_count_working_days(calendar, epoch_day(first), epoch_day(as_of) + 1)
  } else {
    numbers_count_working_days(calendar, epoch_day(as_of) + 1, epoch_day(first))
  }
}

proof fn length_is_limited(history: History, rows: [Entry], calendar: Calendar, as_of: Date) {
  require is_in_order(rows), is_history_of(history, rows, calendar, as_of)
  require every row in rows { row.date <= as_of }
  claim history.days.size <= 2609

  spec first = rows[0].date
  spec last = rows[rows.size - 1].date
  prove every row in rows { first <= row.date <= last }
  weeks_have_five_days(calendar, epoch_day(first), epoch_day(last))
  weeks_have_five_days(calendar, epoch_day(first), epoch_day(as_of) + 1)
}

// A row counts on a working day, or on one before it, just if its date is no later.
proof fn counts_by(calendar: Calendar, date: Int, day: Int) {
  require calendar.is_working(day)
  claim (calendar.number(date) <= calendar.number(day)) == (date <= day)

  numbers_count_working_days(calendar, min(date, day), max(date, day))
}

proof fn numbers_give_stages(history: History, rows: [Entry], calendar: Calendar) {
  require rows.size > 0, is_in_order(rows)
  require every day in 0..history.days.size {
    stage_by(rows, calendar, rows.size, day) == history.days[day]
  }

  claim has_right_stages(history, rows, calendar, rows[0].date)

  first = epoch_day(rows[0].date)
  prove every day: Int {
    if day >= first and calendar.is_working(day) {
      if history.days.get(calendar.working_days(first, day)) is some(stage) {
        any row in rows { row.step.stage == stage and is_latest(row, rows, day) }
      }
    }
  } by {
    last_move_is_latest(rows, calendar, day)
  }
}

proof fn last_move_is_latest(rows: [Entry], calendar: Calendar, day: Int) {
  require rows.size > 0, is_in_order(rows), day >= epoch_day(rows[0].date), calendar.is_working(day)

  spec at =
    last_move(rows, calendar, rows.size, calendar.working_days(epoch_day(rows[0].date), day))
  claim at < 0 or is_latest(rows[at], rows, day)

  numbers_count_working_days(calendar, epoch_day(rows[0].date), day)
  prove every row in rows {
    (calendar.number(epoch_day(row.date)) <= calendar.number(day)) == (epoch_day(row.date) <= day)
  } by {
    counts_by(calendar, epoch_day(row.date), day)
  }
}
