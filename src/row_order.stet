// Settles whether the log is read from the top or from the bottom, which only matters for a tie.
import time { Date }
import ./office_log { Entry, InvalidLog }

pub table Order | label: Str {
  oldest_first  | "oldest-first"
  newest_first  | "newest-first"
}

// The command line would otherwise take oldest_first and newest_first too.
pub Order is Shown, FromText {
  misfit = "must be oldest-first or newest-first"
  fn text(self) -> Text { @label }
  fn read(text: Str) -> Order? { Order.all.first_where(order => order.label == text) }
}

// Leaves the later step of each tie below the earlier one.
pub fn put_oldest_first(edit entries: List<Entry>, order: Order?) {
  claim identical(
    entries,
    if order == :newest_first { (old entries).reversed() } else { old entries },
  )

  if order == :newest_first { entries.reverse() }
}

// Refuses a log whose order has to be given, if it wasn't. `entries` are the whole log's.
pub fn check(entries: [Entry], order: Order?) {
  claim fails == (order is none and backward_lead(entries, entries.size) > 0 and has_tie(entries))

  if order is none and runs_backward(entries) { refuse_ties(entries) }
}

// In the first `count` rows, how much more often a letter's date goes back than forward.
spec fn backward_lead(entries: [Entry], count: Int) -> Int {
  decreases count

  row = entries.get(count - 1) else return 0
  lead = backward_lead(entries, count - 1)
  previous = last_date_of(row.letter, entries, count - 1) else return lead
  if row.date < previous { lead + 1 } else if row.date > previous { lead - 1 } else { lead }
}

// The date of the letter's lowest row among the first `count`.
spec fn last_date_of(letter: Str, entries: [Entry], count: Int) -> Date? {
  decreases count

  row = entries.get(count - 1) else return none
  if row.letter == letter { row.date } else { last_date_of(letter, entries, count - 1) }
}

spec fn has_tie(entries: [Entry]) -> Bool {
  any a in entries {
    any b in entries { is_tie(a, b) }
  }
}

spec fn is_tie(a: Entry, b: Entry) -> Bool {
  a.letter == b.letter
    and a.date == b.date
    and a.time_ms == b.time_ms
    and a.step != b.step
    and a.step is not :arrival | :sent
    and b.step is not :arrival | :sent
}

fn runs_backward(entries: [Entry]) -> Bool {
  claim result == (backward_lead(entries, entries.size) > 0)

  var previous_dates = Map<Str, Date>(), earlier = 0, later = 0
  for at, entry in entries {
    invariant earlier - later == backward_lead(entries, at)
    invariant every letter: Str {
      previous_dates.get(letter) == last_date_of(letter, entries, at)
    }

    previous = previous_dates.put(entry.letter, entry.date) else continue
    earlier += Int(entry.date < previous)
    later += Int(entry.date > previous)
  }

  earlier > later
}

fn refuse_ties(entries: [Entry]) {
  claim fails == has_tie(entries)

  // Where each letter first has work at each date and time.
  var first_rows = Map<(Str, Date, Int), Int>()
  for at, entry in entries {
    invariant every key, row in first_rows {
      0 <= row < at and entries[row].step.is_work() and moment_of(entries[row]) == key
    }

    invariant every done in 0..at {
      if entries[done].step.is_work() {
        first_rows.get(moment_of(entries[done])) is some(row)
          and entries[row].step == entries[done].step
      }
    }

    if not entry.step.is_work() { continue }
    first = entries[first_rows.get_or_insert(moment_of(entry), at)]
    if first.step != entry.step {
      problem = "\"{entry.letter}\" has another step at the same time, at line {first.line},"
        + " and the log runs backward. Choose --order newest-first or --order oldest-first"
      fail InvalidLog { line: entry.line, problem }
    }
  }
}

fn moment_of(entry: Entry) -> (Str, Date, Int) { (entry.letter, entry.date, entry.time_ms) }
