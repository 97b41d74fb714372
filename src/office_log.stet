// Reads the office's log, a CSV file with a row for each step that a letter took.
import csv
import time { Date, TimeOfDay }
import unicode
import ./steps { Step }

pub data Entry {
  letter: Text,
  date: Date,
  time_ms: Int,  // Since midnight, or 0 if the row gives only a date.
  step: Step,
  line: Int,
}

pub data InvalidLog { line: Int, problem: Text }

pub fn read(text: Str) -> List<Entry> {
  // No row is skipped.
  claim if succeeds { result.size == rows_in(text) - 1 }

  read_rows(text) catch csv.ParseError(e) {
    kind = if e.kind == :too_many_cells { csv.ErrorKind.wrong_cell_count } else { e.kind }
    fail InvalidLog { line: e.line, problem: "{kind.message()}" }
  }
}

// Counts the header too, but not blank lines.
spec fn rows_in(text: [u8]) -> Int { csv.table_of(csv.without_bom(text, true), ',').size }

fn read_rows(text: Str) -> List<Entry> {
  claim if succeeds { result.size == rows_in(text) - 1 }

  // `csv.named_reader` would refuse any repeated name, even that of a column that's ignored.
  var reader = csv.reader(text, ',')
  _ = reader.next()
  headings = reader.row.map(name => name.trim().lower_ascii())
  letter_column = find_column(headings, "letter", reader.line)
  date_column = find_column(headings, "date", reader.line)
  step_column = find_column(headings, "step", reader.line)

  // A row is refused at its first cell too many, however long it is.
  reader.max_cells = headings.size

  var entries = List<Entry>()
  while reader.next() {
    invariant entries.size + csv.table_of(reader.remaining(), ',').size == rows_in(text) - 1

    row = reader.row
    if row.size < headings.size {
      fail csv.ParseError { line: reader.line, kind: :wrong_cell_count }
    }

    entries.push(read_entry(row[letter_column], row[date_column], row[step_column], reader.line))
  }

  entries
}

fn find_column(headings: [Text], name: Str, line: Int) -> Int {
  if headings.count(heading => heading == name) > 1 {
    fail InvalidLog { line, problem: "two columns have the same name, {name}" }
  }

  headings.find_where(heading => heading == name)
    else fail InvalidLog { line, problem: "the header has no column called {name}" }
}

fn read_entry(letter_cell: Str, date_cell: Str, step_cell: Str, line: Int) -> Entry {
  letter = unicode.trim(letter_cell)
  if letter.is_empty() { fail InvalidLog { line, problem: "the letter has no name" } }

  (date, time_ms) = parse_date_and_time(date_cell.trim()) else {
    problem = "\"{date_cell}\" isn't a date such as 2024-03-01 or 2024-03-01 14:30"
    fail InvalidLog { line, problem }
  }

  step = Step.parse(step_cell) else {
    known = Step.all.map(step => step.label).join(", ")
    fail InvalidLog { line, problem: "\"{step_cell}\" isn't one of the steps: {known}" }
  }

  Entry { letter, date, time_ms, step, line }
}

fn parse_date_and_time(text: Str) -> (Date, Int)? {
  (date_part, time_part) = text.cut(if text.has('T') { 'T' } else { ' ' })
  date = try Date.parse(date_part)
  clock = time_part else return (date, 0)
  (date, (try TimeOfDay.parse(clock)).ms_since_midnight())
}
