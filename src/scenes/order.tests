// Logs that run backward or have ties, and --order.
import server/scenarios { run_command }
import /src/steps { Step }
import ./logs { DayOfMarch, log_of }
import ./tool { listing_of, refusal, with_tool }

const newest_first = """
  letter,date,step
  A,2024-03-08,sent
  A,2024-03-07,signature
  A,2024-03-04,legal review
  A,2024-03-04,drafting
  A,2024-03-01,arrival
  """

// There are few values, so that rows often share a letter, a date and a time.
data DrawnRow { letter: Name, day: DayOfMarch, time: TimeOfRow, step: Step }
type Name = a | b
type DrawnRows = List<DrawnRow> where it.size <= 12

table TimeOfRow | cell: Str | hour: Int {
  unstated      | ""        | 0
  midnight      | " 00:00"  | 0
  morning       | " 09:00"  | 9
}

// Arrival is on the first day and sending on the last, or most logs would be refused for those.
fn DrawnRow.date(self) -> Int {
  match @step {
    :arrival => 4
    :sent => 7
    else => @day
  }
}

fn drawn_log(rows: [DrawnRow]) -> Text {
  log_of(rows.map(row => "{row.letter.name},2024-03-0{row.date()}{row.time.cell},{row.step.label}"))
}

fn is_tie(a: DrawnRow, b: DrawnRow) -> Bool {
  (a.letter, a.date(), a.time.hour) == (b.letter, b.date(), b.time.hour)
    and a.step != b.step
    and [a.step, b.step].all(step => step != :arrival and step != :sent)
}

fn runs_backward(rows: [DrawnRow]) -> Bool {
  var earlier = 0, later = 0
  for at, row in rows {
    previous = rows[..at].last_where(other => other.letter == row.letter) else continue
    earlier += Int(row.date() < previous.date())
    later += Int(row.date() > previous.date())
  }

  earlier > later
}

test "a log that runs backward and has a tie is refused, whatever date is shown" with scenarios {
  command = "{each("list", "chart", "backlog")} -{each("", " --as-of 2024-03-01")}"
  message = "line 5: \"A\" has another step at the same time, at line 4, and the log runs backward."
    + " Choose --order newest-first or --order oldest-first"
  with_tool(() => {
    expect run_command(command, input: newest_first) == refusal(1, message)
  })
}

test "--order says which row of a tie is the later step" with scenarios {
  with_tool(() => {
    expect run_command("list - --order newest-first", input: newest_first)
      == listing_of(["A,1,A,0,sent,6,waiting 1 > legal review 3 > signature 2"])
    expect run_command("list - --order oldest-first", input: newest_first)
      == listing_of(["A,1,A,0,sent,6,waiting 1 > drafting 3 > signature 2"])
  })
}

test "--order takes no other value" with scenarios {
  value = each("", "newest", "newest_first", "oldest_first", "Oldest-First", "1")
  with_tool(() => {
    outcome = run_command("{each("list", "chart", "backlog")} log --order={value}")
    expect outcome.exit_code == 2 and outcome.stdout == ""
  })
}

test "a log that runs backward needs no --order if it has no tie" with scenarios {
  input = log_of([
    "A,2024-03-08,sent",
    "A,2024-03-08,signature",
    "A,2024-03-05 14:00,legal review",
    "A,2024-03-05 16:00,arrival",
    "A,2024-03-05 09:00,drafting",
    "A,2024-03-01,arrival",
  ])
  with_tool(() => {
    expect run_command("list -", input: input)
      == listing_of(["A,1,A,0,sent,6,waiting 2 > legal review 3 > signature 1"])
  })
}

test "a log that's upside down gives the same result with the other order" (rows: DrawnRows)
    with scenarios {
  command =
    "{each("list", "chart", "backlog")} - {each("--as-of 2024-03-05", "--as-of 2024-03-08")}"
  with_tool(() => {
    upright = run_command("{command} --order oldest-first", input: drawn_log(rows))
    turned = run_command("{command} --order newest-first", input: drawn_log(rows.reversed()))
    expect upright.exit_code != 2
    expect (turned.exit_code, turned.stdout) == (upright.exit_code, upright.stdout)
  })
}

test "a log needs --order just if it runs backward and has a tie" (rows: DrawnRows) with scenarios {
  command = "list - {each("--as-of 2024-03-05", "--as-of 2024-03-08")}"
  input = drawn_log(rows)
  with_tool(() => {
    outcome = run_command(command, input: input)
    if runs_backward(rows) and rows.any(a => rows.any(b => is_tie(a, b))) {
      expect outcome.exit_code == 1 and outcome.stdout == "" and outcome.stderr.contains("--order")
      lines = outcome.stderr.words().filter_map(word => word.trim_chars(ascii_set(":,")).to_int())
      expect lines.size == 2 and is_tie(rows[lines[0] - 2], rows[lines[1] - 2])
      return
    }

    expect outcome == run_command("{command} --order oldest-first", input: input)

    // Whatever a tie is taken to be, a log that runs backward is never misread without a word.
    if runs_backward(rows) {
      expect outcome.stdout == run_command("{command} --order newest-first", input: input).stdout
    }
  })
}
