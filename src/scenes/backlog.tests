// The backlog, stuck letters and --limits.
import server/scenarios { run_command, write_file }
import ./logs { log_of, quick }
import ./tool { backlog_of, refusal, with_tool }

const busy_office = """
  letter,date,step
  S1,2024-03-04,drafting
  S1,2024-03-06,signature
  S1,2024-03-07,sent
  S2,2024-03-04,drafting
  S2,2024-03-06,signature
  S2,2024-03-07,sent
  S3,2024-03-04,drafting
  S3,2024-03-06,signature
  S3,2024-03-07,sent
  S4,2024-03-04,drafting
  S4,2024-03-06,signature
  S4,2024-03-07,sent
  S5,2024-03-04,drafting
  S5,2024-03-07,legal review
  S5,2024-03-12,signature
  S5,2024-03-12,sent
  S6,2024-03-04,drafting
  S6,2024-03-07,legal review
  S6,2024-03-12,signature
  S6,2024-03-12,sent
  S7,2024-03-04,drafting
  S7,2024-03-07,legal review
  S7,2024-03-12,signature
  S7,2024-03-12,sent
  S8,2024-03-04,drafting
  S8,2024-03-07,legal review
  S8,2024-03-11,rework
  S8,2024-03-12,legal review
  S8,2024-03-18,signature
  S8,2024-03-18,sent
  S9,2024-03-04,drafting
  S9,2024-03-08,signature
  S9,2024-03-08,sent
  S10,2024-03-04,drafting
  S10,2024-03-15,signature
  S10,2024-03-15,sent
  O1,2024-03-14,drafting
  O2,2024-03-13,drafting
  O3,2024-03-12,drafting
  O4,2024-03-07,drafting
  O4,2024-03-12,legal review
  O4,2024-03-14,rework
  O4,2024-03-15,legal review
  O5,2024-03-14,drafting
  O5,2024-03-18,signature
  O6,2024-03-01,drafting
  O6,2024-03-06,legal review
  O6,2024-03-08,rework
  O10,2024-03-14,drafting
  """

test "backlog gives each open letter's limit and forecast, stuck ones first" with scenarios {
  with_tool(() => {
    expect run_command("backlog -", input: busy_office) == backlog_of([
      "O3,4,5,drafting,5,4,yes,,",
      "O6,5,12,rework,7,,no,,",
      "O2,2,4,drafting,4,4,no,,",
      "O1,3,3,drafting,3,4,no,4,8",
      "O10,3,3,drafting,3,4,no,4,8",
      "O4,5,8,legal review,2,4,no,2,6",
      "O5,1,3,signature,1,2,no,,",
    ])
  })
}

test "backlog is only a header if no letter is open" with scenarios {
  input = log_of(quick("Q1"))
  with_tool(() => {
    expect run_command("backlog -", input: input) == backlog_of([])
  })
}

test "backlog goes by name across families, and writes names as list does" with scenarios {
  input = log_of(["b,2024-03-04,drafting", "=a,2024-03-04,rework", "B,2024-03-04,rework"])
  with_tool(() => {
    expect run_command("backlog -", input: input) == backlog_of([
      `"'=a","2","1","rework","1","","no","",""`,
      "B,2,1,rework,1,,no,,",
      "b,1,1,drafting,1,,no,,",
    ])
  })
}

test "--limits sets the limits of the stages that it names" with scenarios {
  with_tool(() => {
    expect run_command("backlog - --limits rework=6,drafting=5,legal-review=1", input: busy_office)
      == backlog_of([
        "O6,5,12,rework,7,6,yes,,",
        "O4,5,8,legal review,2,1,yes,2,6",
        "O3,4,5,drafting,5,5,no,,",
        "O2,2,4,drafting,4,5,no,,",
        "O1,3,3,drafting,3,5,no,4,8",
        "O10,3,3,drafting,3,5,no,4,8",
        "O5,1,3,signature,1,2,no,,",
      ])
  })
}

test "--limits counts working days up to the date shown, though nothing is sent" with scenarios {
  input = log_of([
    "A,2024-03-28,arrival",
    "A,2024-04-04,drafting",
    "A,2024-04-05,sent",
    "B,2024-03-26,drafting",
    "B,2024-03-28,signature",
    "B,2024-03-30,drafting",
    "C,2024-04-04,drafting",
  ])
  command = "backlog - --as-of 2024-04-03 --holidays off --limits waiting=2,drafting=2"
  with_tool(() => {
    write_file("off", "2024-03-29\n2024-04-01\n")
    expect run_command(command, input: input)
      == backlog_of(["A,1,3,waiting,3,2,yes,,", "B,2,5,drafting,2,2,no,,"])
  })
}

test "a step on a Saturday has had one day, even at the end of the log" with scenarios {
  input = log_of(["A,2024-03-04,drafting", "B,2024-03-04,drafting", "B,2024-03-09,signature"])
  with_tool(() => {
    expect run_command("backlog - --limits drafting=4 --limits signature=1", input: input)
      == backlog_of(["A,1,5,drafting,5,4,yes,,", "B,2,6,signature,1,1,no,,"])
  })
}

test "--limits takes each stage once, with a whole number of at least 1" with scenarios {
  stages: List<Text> = [
    "sent=5", "arrival=5", "legal_review=5", "Drafting=5", "=5", "drafting=5,drafting=6",
  ]
  command = each("chart", "backlog")
  numbers = ["", "0", "-1", "+1", "1.5", "1e2", "five", "5=6"].map(number => "rework={number}")
  lists: List<Text> = ["", "rework", "rework=5,", ",rework=5", "drafting=5 --limits drafting=6"]
  with_tool(() => {
    for limits in stages + numbers + lists {
      outcome = run_command("{command} log --limits={limits}")
      expect outcome.exit_code == 2 and outcome.stdout == "" and outcome.stderr.contains("--limits")
    }

    expect run_command("list log --limits drafting=5").exit_code == 2
  })
}

test "a second --limits adds to the first" with scenarios {
  with_tool(() => {
    expect run_command("backlog - --limits rework=6 --limits drafting=5", input: busy_office)
      == run_command("backlog - --limits rework=6,drafting=5", input: busy_office)
    expect run_command("backlog missing --limits drafting=5,drafting=6")
      == refusal(2, "--limits: drafting is named twice")
  })
}

test "chart takes --limits too" with scenarios {
  with_tool(() => {
    expect run_command("chart -", input: busy_office).stdout.contains(", 1 of them stuck.")
    expect run_command("chart - --limits rework=6,drafting=2", input: busy_office).stdout
      .contains(", 5 of them stuck.")
  })
}
