// Which logs are read, and which are refused for their rows or their columns.
import server/scenarios { run_command, write_file }
import ./logs { log, log_of }
import ./tool { listing_of, refusal, with_tool }

test "a mistake in an input exits with 1" with scenarios {
  with_tool(() => {
    expect run_command("list -", input: "{log}\n,2019-03-05,sent")
      == refusal(1, "line 7: the letter has no name")
    expect run_command("list -", input: "letter,date,step") == refusal(1, "the log has no letters")
    expect run_command("list log --as-of 2019-01-01")
      == refusal(1, "no letter had arrived by 2019-01-01")
    expect run_command("list log --holidays log")
      == refusal(1, "log: line 1: expected a date such as 2024-12-25")
    write_file("latin", [u8(0xe9)])
    expect run_command("list latin") == refusal(1, "line 1 of the log isn't UTF-8 text")
  })
}

test "a row that isn't UTF-8 is named" with scenarios {
  with_tool(() => {
    write_file("latin", concat([log, "\nRen", [u8(0xe9)], ",2019-03-05,drafting\n"]))
    expect run_command("chart latin") == refusal(1, "line 7 of the log isn't UTF-8 text")
    write_file("closed", concat(["2019-03-04\r\n2019-12-25 # No", [u8(0xeb)], "l\r\n"]))
    expect run_command("chart log --holidays closed")
      == refusal(1, "line 2 of closed isn't UTF-8 text")
  })
}

test "other columns may share a name, but the three that are read may not" with scenarios {
  notes = "letter,date,step,note,note\nA,2024-03-04,drafting,a,b\nA,2024-03-08,sent,a,b\n"
  ids = """
    ID,Step,id,Letter, ID ,Date
    1,drafting,7,A,x,2024-03-04
    2,signature,7,A,y,2024-03-06
    3,sent,7,A,z,2024-03-07
    """
  dates = "letter,Date,step,date\nA,2024-03-01,drafting,2024-03-04\nA,2024-03-08,sent,2024-03-08\n"
  with_tool(() => {
    expect run_command("list -", input: notes) == listing_of(["A,1,A,0,sent,5,drafting 5"])
    expect run_command("list -", input: ids)
      == listing_of(["A,1,A,0,sent,4,drafting 2 > signature 2"])
    expect run_command("list -", input: dates)
      == refusal(1, "line 1: two columns have the same name, date")
  })
}

test "an arrival after work began is refused" with scenarios {
  input = log_of(["A,2024-03-01,drafting", "A,2024-03-05,arrival", "A,2024-03-08,sent"])
  message = "line 3: \"A\" arrives on 2024-03-05, but work on it began on 2024-03-01"
  command = each("list", "chart", "backlog")
  with_tool(() => {
    expect run_command("{command} -", input: input) == refusal(1, message)
    expect run_command("{command} - --as-of 2024-03-04", input: input).exit_code == 0
  })
}

test "an arrival may be repeated, up to the date that work began" with scenarios {
  input = log_of([
    "A,2024-03-01,arrival",
    "A,2024-03-04,arrival",
    "A,2024-03-05 09:00,drafting",
    "A,2024-03-05 16:00,arrival",
    "A,2024-03-08,sent",
  ])
  with_tool(() => {
    expect run_command("list -", input: input)
      == listing_of(["A,1,A,0,sent,6,waiting 2 > drafting 4"])
  })
}

test "steps may be in any case, and a day shows the last one entered on it" with scenarios {
  input = log_of([
    "A,2024-03-01,Arrived",
    "A,2024-03-01 09:00,DRAFTING",
    "A,2024-03-01 16:00,legal review",
    "A,2024-03-02,signature",
    "A,2024-03-02,sent",
  ])
  with_tool(() => {
    expect run_command("list -", input: input)
      == listing_of(["A,1,A,0,sent,2,legal review 1 > signature 1"])
  })
}

test "a step may follow sending on the same date, but not on a later one" with scenarios {
  same = log_of(["A,2024-03-04,drafting", "A,2024-03-06 09:00,sent", "A,2024-03-06 15:00,rework"])
  later = log_of(["A,2024-03-04,drafting", "A,2024-03-06,sent", "A,2024-03-07,rework"])
  with_tool(() => {
    expect run_command("list -", input: same)
      == listing_of(["A,1,A,0,sent,3,drafting 2 > rework 1"])
    expect run_command("list -", input: later)
      == refusal(1, "line 4: \"A\" was already sent on 2024-03-06, at line 3")
  })
}

test "a time with a time zone is refused" with scenarios {
  input = log_of(["A,2024-03-04,drafting", "A,2024-03-06T10:00:00Z,sent"])
  message = "line 3: \"2024-03-06T10:00:00Z\" isn't a date such as 2024-03-01 or 2024-03-01 14:30"
  with_tool(() => {
    expect run_command("chart -", input: input) == refusal(1, message)
  })
}
