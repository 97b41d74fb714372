import tasks

const header = "letter,date,step\n"

fn refused_line(text: Str) -> Int? {
  _ = read(text) catch e { return e.line }
  none
}

test "columns are found by name, and others are ignored" {
  entries = read("\u{feff}Clerk, Step ,DATE,Letter\r\nAnn,Legal review,2024-03-01,\" a, b \"\r\n")
  date = Date { year: 2024, month: 3, day: 1 }
  expect entries == [Entry { letter: "a, b", date, time_ms: 0, step: :legal_review, line: 2 }]
}

// There are few of these, so that columns often share a name.
table Column | heading: Str | cell: Str    | is_read: Bool {
  letter     | "letter"     | "a"          | true
  date       | "date"       | "2024-03-01" | true
  step       | "step"       | "sent"       | true
  note       | "note"       | "rework"     | false
  letters    | "letters"    | "b"          | false
  unnamed    | ""           | ""           | false
}

data Extra { column: Column, position: u8, is_shouted: Bool }

test "more columns change nothing, unless one repeats a column that's read" (extras: List<Extra>) {
  added = if each(true, false) { extras.filter(extra => not extra.column.is_read) } else { extras }
  var headings: List<Text> = ["letter", "date", "step"]
  var cells: List<Text> = ["a", "2024-03-01", "sent"]
  for Extra { column, position, is_shouted } in added {
    at = Int(position) % (cells.size + 1)
    headings.insert(
      at,
      if is_shouted { " {column.heading.upper_ascii()} " } else { column.heading },
    )
    cells.insert(at, column.cell)
  }

  text = "\n{headings.join(",")}\n{cells.join(",")}\n"
  if added.any(extra => extra.column.is_read) {
    expect refused_line(text) == 2
    return
  }

  expect read(text) == read("\n{header}a,2024-03-01,sent\n")

  // A row still needs a cell for each column, and no more.
  expect refused_line("{text}{cells.join(",")},\n") == 4
  expect refused_line("{text}{cells[..cells.size - 1].join(",")}\n") == 4
}

test "a date may have a time of day" {
  date = each("2024-03-01 00:02", "2024-03-01T00:02:00")
  expect read("{header}a,{date},sent")[0].time_ms == 120_000
}

test "a row that can't be understood is named" {
  row = each(
    ",2024-03-01,sent",
    "a,2023-02-29,sent",
    "a,1/3/2024,sent",
    "a,2024-03-01 25:00,sent",
    "a,2024-03-01T10:00:00Z,sent",
    "a,2024-03-01,lunch",
    "a,2024-03-01",
    "a,2024-03-01,\"sent",
  )
  expect read("{header}a,2024-03-01,drafting\n\n{row}\n") fails InvalidLog { line: 4, .. }
}

test "every row is read, unless one is bad, wherever that is" (
  before: List<Step>,
  after: List<Step>,
) {
  good = (before + after).map(step => "a,2024-03-01,{step.label}\n")
  entries = read(header + good.join(""))
  expect entries.map(entry => entry.step) == before + after
  expect entries.map(entry => entry.line) == List.filled_by(good.size, at => at + 2)

  bad = each(",,", " ", "a,,sent", "a,2024-03-01,", "a,2024-03-01,sent,", "letter,date,step")
  text = "{header}{good[..before.size].join("")}{bad}\n{good[before.size..].join("")}"
  expect refused_line(text) == before.size + 2
}

test "a missing column is named" {
  expect read("letter,when,step\n") fails InvalidLog {
    line: 1,
    problem: "the header has no column called date",
  }

  expect read("") fails InvalidLog { line: 1, .. }
}

test "a header is named by its own line, after blank ones" {
  expect refused_line(
    "\n\n{each("letter,when,step", "letter,date,step,date", "letter,date,step,Date")}\n"
  ) == 3
}

test "a damaged log is read or refused, with no panic or hang" (position: u16, new_byte: u8?) {
  var input = copy "{header}\"a\",2024-03-01 09:30,drafting\r\na,2024-03-04,sent\n".bytes
  index = Int(position) % input.size
  if new_byte is some(byte) { input[index] = byte } else { input.truncate(index) }
  _ = tasks.isolated(
    limits: tasks.Limits { cpu: :total(1s), memory: 1 << 28 },
    () => read(input.utf8_lossy()).size catch _ { 0 },
  )
}
