// The date that's shown, and how long a letter may last.
import time { Date }
import server/scenarios { read_file, run_command }
import ./logs { log, log_of }
import ./tool { listing_of, refusal, with_tool }

fn from_today(days: Int) -> Date { time.date(Clock.now() + 24h * days) }

test "a date in the future needs --as-of" with scenarios {
  input = "{log}\nb,9999-12-31,sent"
  message = "line 7: 9999-12-31 is in the future. Correct it, or choose a date with --as-of"
  with_tool(() => {
    expect run_command("list -", input: input) == refusal(1, message)
    expect run_command("list - --as-of 2019-03-05", input: input) == run_command("list log")
  })
}

test "a mistyped year in --as-of is refused" with scenarios {
  message = "--as-of 2190-03-05 is in the future, and after the log's last date"
  with_tool(() => {
    expect run_command("list log --as-of 2190-03-05") == refusal(2, message)
  })
}

test "a date is shown just if it has come, or was asked for and is in the log" with scenarios {
  (last_row, asked) = (each(-9, 0, 1, 2, 400), each<Int?>(none, -9, 0, 1, 2, 400, 401))
  with_tool(() => {
    input = "{log}\nb,{from_today(last_row)},rework"
    option = if asked is some(days) { " --as-of {from_today(days)}" } else { "" }
    shown = asked else last_row
    outcome = run_command("chart -{option}", input: input)

    // The office may already be in tomorrow.
    if shown <= 1 or (asked is not none and shown <= last_row) {
      expect outcome.stdout.contains("still open on {from_today(shown)}.")
    } else {
      expect outcome.stdout == "" and outcome.exit_code == if asked is none { 1 } else { 2 }
    }
  })
}

test "a letter with a mistyped year is refused, and nothing is saved" with scenarios {
  input = log_of([
    "L-1,2024-03-01,drafting",
    "L-1,2024-03-04,sent",
    "L-2,0024-03-01,drafting",
    "L-2,2024-03-05,signature",
    "L-2,2024-03-06,sent",
  ])
  message = "line 4: \"L-2\" lasts from 0024-03-01 to 2024-03-06, which is over 3,650 days"
  with_tool(() => {
    expect run_command("{each("list", "chart", "backlog")} - -o saved", input: input)
      == refusal(1, message)
    expect read_file("saved") is none
  })
}

test "an open letter lasts until the date that's shown" with scenarios {
  input = log_of(["new,2024-02-29,drafting", "new,2024-03-01,sent", "long,2014-03-04,legal review"])
  message = "line 4: \"long\" lasts from 2014-03-04 to 2024-03-02, which is over 3,650 days"
  with_tool(() => {
    expect run_command("list - --as-of 2024-03-02", input: input) == refusal(1, message)
    expect run_command("list -", input: input).stdout.contains(",open,,legal review 2609\n")
  })
}

test "a mistyped year is refused even if --as-of has it too" with scenarios {
  message = "line 2: \"b\" lasts from 2019-03-01 to 2204-06-28, which is over 3,650 days"
  with_tool(() => {
    expect run_command("list - --as-of 2204-06-28", input: "{log}\nc,2204-06-28,drafting")
      == refusal(1, message)
  })
}

test "a letter may be old, or last 3,650 days" with scenarios {
  input = log_of([
    "old,1999-03-01,drafting",
    "old,1999-03-02,sent",
    "long,2014-03-04,legal review",
    "long,2024-03-01,sent",
    "new,2024-03-04,drafting",
    "new,2024-03-06,signature",
  ])
  with_tool(() => {
    expect run_command("list -", input: input) == listing_of([
      "new,1,old,1,open,,drafting 2 > signature 1",
      "old,1,old,0,sent,2,drafting 2",
      "long,2,long,0,sent,2609,legal review 2609",
    ])
  })
}
