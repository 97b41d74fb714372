// The files that a run names: those of --holidays and --out, and any that can't be used.
import server/scenarios { read_file, run_command, start_command, write_file }
import ./logs { DayOfMarch, log, log_of }
import ./tool { backlog_of, listing_of, refusal, with_tool }

const one_week = "letter,date,step\nA,2024-03-04,drafting\nA,2024-03-08,sent\n"
const two_files = "- --holidays first.txt --holidays second.txt"

// Each file has some days of the week in `one_week`.
type HolidayFiles = List<List<DayOfMarch>> where 1 <= it.size <= 4

// Returns the options that name the files. Their last lines have no ending.
fn write_holidays(files: HolidayFiles) -> Text {
  var options = ""
  for at, days in files {
    write_file("off{at}", days.map(day => "2024-03-0{day}").join("\n"))
    options.add(" --holidays off{at}")
  }

  options
}

test "holidays and --as-of change the days" with scenarios {
  with_tool(() => {
    write_file("closed", "2019-03-04\n")
    expect run_command("list log --holidays closed").stdout.contains("drafting 1 > signature 1\n")
    expect run_command("list log --as-of 2019-03-07").stdout.contains("> legal review 3\n")
  })
}

test "a second --holidays adds to the first" with scenarios {
  with_tool(() => {
    write_file("first.txt", "2024-03-05\n")
    write_file("second.txt", "2024-03-06\n")
    expect run_command("list {two_files}", input: one_week)
      == listing_of(["A,1,A,0,sent,3,drafting 3"])
    expect run_command("list {two_files} --out first.txt", input: one_week)
      == refusal(2, "--out would overwrite first.txt, which is an input")
    expect read_file("first.txt") == "2024-03-05\n"
  })
}

test "holidays' files may come in any order, and repeat a date" with scenarios {
  input = log_of(["A,2024-12-23,drafting", "A,2024-12-26,signature"])
  files = "--holidays 2025.txt --holidays 2024.txt --holidays christmas.txt"
  with_tool(() => {
    write_file("2025.txt", "2025-01-01\n")
    write_file("2024.txt", "2024-12-25\n2024-12-26\n")
    write_file("christmas.txt", "2024-12-25\n")
    expect run_command("backlog - --as-of 2025-01-03 --limits signature=5 {files}", input: input)
      == backlog_of(["A,1,7,signature,5,5,no,,"])
  })
}

test "the first of two holidays' files is checked too" with scenarios {
  with_tool(() => {
    write_file("second.txt", "2024-03-06\n")
    expect run_command("list {two_files}", input: one_week)
      == refusal(2, "\"first.txt\": no such file or folder")
    write_file("first.txt", "2024-03-05\nEaster\n")
    expect run_command("chart {two_files}", input: one_week)
      == refusal(1, "first.txt: line 2: expected a date such as 2024-12-25")
  })
}

test "each date in any holidays' file costs one working day" (files: HolidayFiles) with scenarios {
  days = 5 - Set.of(files.flat_map(own => own)).size
  with_tool(() => {
    expect run_command("list -{write_holidays(files)}", input: one_week)
      == listing_of(["A,1,A,0,sent,{days},drafting {days}"])
  })
}

test "a file that can't be used exits with 2, and lost output with 3" with scenarios {
  with_tool(() => {
    expect run_command("list x") == refusal(2, "\"x\": no such file or folder")
    expect run_command("list log -o ./log")
      == refusal(2, "--out would overwrite ./log, which is an input")
    expect read_file("log") == log
    expect run_command("list log -o missing/out").exit_code == 3
  })
}

test "no run changes an input, however it's given, and other files can be replaced" with scenarios {
  holidays = "2019-03-04\n"
  command = "{each("list", "chart", "backlog")} {each("log", "./log", "-")} --holidays closed"
  out = each("log", "./log", "closed", "./closed", "other")
  with_tool(() => {
    write_file("closed", holidays)
    write_file("other", log.upper_ascii())
    expected = run_command(command, input: log).stdout
    outcome = run_command("{command} --out {out}", input: log)
    expect read_file("log") == log and read_file("closed") == holidays
    expect outcome.exit_code == if out == "other" { 0 } else { 2 }
    expect (read_file("other") == expected) == (out == "other")
  })
}

test "no holidays' file is overwritten, or goes unchecked" (files: HolidayFiles) with scenarios {
  with_tool(() => {
    command = "{each("list", "chart", "backlog")} log{write_holidays(files)}"
    name = "off{each(0..files.size)}"
    before = read_file(name)
    expect run_command("{command} --out ./{name}").exit_code == 2 and read_file(name) == before

    write_file(name, "soon")
    expect run_command(command) == refusal(1, "{name}: line 1: expected a date such as 2024-12-25")
  })
}

test "a reader that goes away ends the tool with 141" with scenarios {
  with_tool(() => {
    process = start_command("list log")
    process.close_output()
    expect process.wait_for_exit(1m) == 141
  })
}
