// These tests run the real main on a simulated machine.
import server/scenarios { CommandResult, read_file, run_command, write_file }
import ./scenes/logs { log, log_of, quick, reviewed, reworked, undrafted }
import ./scenes/tool { backlog_of, listing_of, refusal, with_tool }

test "list prints or saves each letter's history" with scenarios {
  expected = """
    letter,family,representative,edits,status,days_to_send,history
    a,1,a,0,sent,3,drafting 1 > signature 2
    b,1,a,2,open,,drafting 2 > legal review 1

    """
  with_tool(() => {
    expect run_command("list log") == CommandResult { stdout: expected }
    expect run_command("list -", input: log) == CommandResult { stdout: expected }
    expect run_command("list log --out saved") == CommandResult {}
    expect read_file("saved") == expected
  })
}

test "--families sets how many there are" with scenarios {
  input = "{log}\nb,2019-03-05,sent"
  with_tool(() => {
    expect run_command("list - --families 1", input: input).stdout.contains("\na,1,b,2,sent,")
    expect run_command("list log --families 0").exit_code == 2
  })
}

test "a sample can be read back" with scenarios {
  with_tool(() => {
    expect run_command("sample --letters 30 --seed 7 -o made") == CommandResult {}
    expect run_command("list made --as-of 2024-06-28").stdout.lines().size == 31
    expect run_command("sample --letters 0").exit_code == 2
  })
}

test "chart takes a step, a title and a number of stripes" with scenarios {
  with_tool(() => {
    svg = run_command("chart log -k 1 --align legal-review --title Post --stripes 1").stdout
    expect svg.starts_with("<svg ") and svg.contains(">Post</text>")
    expect svg.contains("2 letters in 1 family, with 1 still open on 2019-03-05.")
    expect svg.contains("before and after legal review first began")
    expect run_command("chart log --align lunch").exit_code == 2
    expect run_command("chart log --stripes 0").exit_code == 2
  })
}

test "an open letter is listed with the family that it's heading for" with scenarios {
  input = log_of(
    quick("Q1") + reviewed("R1 R2") + [
      "a,2024-03-11,drafting",
      "b,2024-03-08,drafting",
      "b,2024-03-12,legal review",
      "c,2024-03-07,drafting",
      "c,2024-03-11,signature",
      "d,2024-03-06,drafting",
      "d,2024-03-11,legal review",
    ]
  )
  with_tool(() => {
    expect run_command("list -", input: input) == listing_of([
      "Q1,1,Q1,0,sent,3,drafting 2 > signature 1",
      "c,1,Q1,1,open,,drafting 2 > signature 2",
      "R1,2,R1,0,sent,7,drafting 2 > legal review 4 > signature 1",
      "R2,2,R1,0,sent,7,drafting 2 > legal review 4 > signature 1",
      "a,2,R1,0,open,,drafting 2",
      "b,2,R1,0,open,,drafting 2 > legal review 1",
      "d,2,R1,1,open,,drafting 3 > legal review 2",
    ])
  })
}

test "forgotten letters take no family" with scenarios {
  input = log_of(
    quick("Q1") + reviewed("R1") + ["lost,2024-01-17,rework", "slow,2024-01-31,legal review"]
  )
  with_tool(() => {
    expect run_command("list - --families 2", input: input) == listing_of([
      "Q1,1,Q1,0,sent,3,drafting 2 > signature 1",
      "lost,1,Q1,40,open,,rework 40",
      "R1,2,R1,0,sent,7,drafting 2 > legal review 4 > signature 1",
      "slow,2,R1,26,open,,legal review 30",
    ])
  })
}

test "until a letter is sent, edits are to the whole representative" with scenarios {
  input = log_of([
    "a,2024-03-12,drafting",
    "b,2024-03-07,drafting",
    "b,2024-03-11,signature",
    "c,2024-03-07,drafting",
    "c,2024-03-11,signature",
  ])
  with_tool(() => {
    expect run_command("list - --families 1", input: input) == listing_of([
      "a,1,b,3,open,,drafting 1",
      "b,1,b,0,open,,drafting 2 > signature 2",
      "c,1,b,0,open,,drafting 2 > signature 2",
    ])
  })
}

const busy_office = """
  letter,date,step
  S1,2024-03-04,drafting
  S1,2024-03-06,signature
  S1,2024-03-07,sent
  S2,2024-03-04,drafting
  S2,2024-03-06,signature
  S2,2024-03-07,sent
  S3,2024-03-04,drafting
  S3,2024-03-06,signature
  S3,2024-03-07,sent
  S4,2024-03-04,drafting
  S4,2024-03-06,signature
  S4,2024-03-07,sent
  S5,2024-03-04,drafting
  S5,2024-03-07,legal review
  S5,2024-03-12,signature
  S5,2024-03-12,sent
  S6,2024-03-04,drafting
  S6,2024-03-07,legal review
  S6,2024-03-12,signature
  S6,2024-03-12,sent
  S7,2024-03-04,drafting
  S7,2024-03-07,legal review
  S7,2024-03-12,signature
  S7,2024-03-12,sent
  S8,2024-03-04,drafting
  S8,2024-03-07,legal review
  S8,2024-03-11,rework
  S8,2024-03-12,legal review
  S8,2024-03-18,signature
  S8,2024-03-18,sent
  S9,2024-03-04,drafting
  S9,2024-03-08,signature
  S9,2024-03-08,sent
  S10,2024-03-04,drafting
  S10,2024-03-15,signature
  S10,2024-03-15,sent
  O1,2024-03-14,drafting
  O2,2024-03-13,drafting
  O3,2024-03-12,drafting
  O4,2024-03-07,drafting
  O4,2024-03-12,legal review
  O4,2024-03-14,rework
  O4,2024-03-15,legal review
  O5,2024-03-14,drafting
  O5,2024-03-18,signature
  O6,2024-03-01,drafting
  O6,2024-03-06,legal review
  O6,2024-03-08,rework
  O10,2024-03-14,drafting
  """

test "backlog gives each open letter's limit and forecast, stuck ones first" with scenarios {
  with_tool(() => {
    expect run_command("backlog -", input: busy_office) == backlog_of([
      "O3,4,5,drafting,5,4,yes,,",
      "O6,5,12,rework,7,,no,,",
      "O2,2,4,drafting,4,4,no,,",
      "O1,3,3,drafting,3,4,no,4,8",
      "O10,3,3,drafting,3,4,no,4,8",
      "O4,5,8,legal review,2,4,no,2,6",
      "O5,1,3,signature,1,2,no,,",
    ])
  })
}

test "backlog is only a header if no letter is open" with scenarios {
  input = log_of(quick("Q1"))
  with_tool(() => {
    expect run_command("backlog -", input: input) == backlog_of([])
  })
}

test "backlog goes by name across families, and writes names as list does" with scenarios {
  input = log_of(["b,2024-03-04,drafting", "=a,2024-03-04,rework", "B,2024-03-04,rework"])
  with_tool(() => {
    expect run_command("backlog -", input: input) == backlog_of([
      `"'=a","2","1","rework","1","","no","",""`,
      "B,2,1,rework,1,,no,,",
      "b,1,1,drafting,1,,no,,",
    ])
  })
}

test "--limits sets the limits of the stages that it names" with scenarios {
  with_tool(() => {
    expect run_command("backlog - --limits rework=6,drafting=5,legal-review=1", input: busy_office)
      == backlog_of([
        "O6,5,12,rework,7,6,yes,,",
        "O4,5,8,legal review,2,1,yes,2,6",
        "O3,4,5,drafting,5,5,no,,",
        "O2,2,4,drafting,4,5,no,,",
        "O1,3,3,drafting,3,5,no,4,8",
        "O10,3,3,drafting,3,5,no,4,8",
        "O5,1,3,signature,1,2,no,,",
      ])
  })
}

test "--limits counts working days up to the date shown, though nothing is sent" with scenarios {
  input = log_of([
    "A,2024-03-28,arrival",
    "A,2024-04-04,drafting",
    "A,2024-04-05,sent",
    "B,2024-03-26,drafting",
    "B,2024-03-28,signature",
    "B,2024-03-30,drafting",
    "C,2024-04-04,drafting",
  ])
  command = "backlog - --as-of 2024-04-03 --holidays off --limits waiting=2,drafting=2"
  with_tool(() => {
    write_file("off", "2024-03-29\n2024-04-01\n")
    expect run_command(command, input: input)
      == backlog_of(["A,1,3,waiting,3,2,yes,,", "B,2,5,drafting,2,2,no,,"])
  })
}

test "--limits takes each stage once, with a whole number of at least 1" with scenarios {
  stages: List<Text> = [
    "sent=5", "arrival=5", "legal_review=5", "Drafting=5", "=5", "drafting=5,drafting=6",
  ]
  command = each("chart", "backlog")
  numbers = ["", "0", "-1", "+1", "1.5", "1e2", "five", "5=6"].map(number => "rework={number}")
  lists: List<Text> = ["", "rework", "rework=5,", ",rework=5", "drafting=5 --limits drafting=6"]
  with_tool(() => {
    for limits in stages + numbers + lists {
      outcome = run_command("{command} log --limits={limits}")
      expect outcome.exit_code == 2 and outcome.stdout == "" and outcome.stderr.contains("--limits")
    }

    expect run_command("list log --limits drafting=5").exit_code == 2
  })
}

test "a second --limits adds to the first" with scenarios {
  with_tool(() => {
    expect run_command("backlog - --limits rework=6 --limits drafting=5", input: busy_office)
      == run_command("backlog - --limits rework=6,drafting=5", input: busy_office)
    expect run_command("backlog missing --limits drafting=5,drafting=6")
      == refusal(2, "--limits: drafting is named twice")
  })
}

test "chart takes --limits too" with scenarios {
  with_tool(() => {
    expect run_command("chart -", input: busy_office).stdout.contains(", 1 of them stuck.")
    expect run_command("chart - --limits rework=6,drafting=2", input: busy_office).stdout
      .contains(", 5 of them stuck.")
  })
}

// Its last line has no ending.
const one_oddity: Text = log_of(quick("Q1 Q2") + reviewed("R1 R2") + reworked("odd")).trim_end()

test "--min-size folds an oddity into the nearest family" with scenarios {
  with_tool(() => {
    expect run_command("list - --min-size 2", input: one_oddity) == listing_of([
      "Q1,1,Q1,0,sent,3,drafting 2 > signature 1",
      "Q2,1,Q1,0,sent,3,drafting 2 > signature 1",
      "odd,1,Q1,1,sent,4,drafting 2 > rework 1 > signature 1",
      "R1,2,R1,0,sent,7,drafting 2 > legal review 4 > signature 1",
      "R2,2,R1,0,sent,7,drafting 2 > legal review 4 > signature 1",
    ])
  })
}

test "a small family stays if it grows enough" with scenarios {
  input = log_of(
    quick("Q1 Q2 Q3") + [
      "a,2024-03-04,drafting",
      "a,2024-03-06,legal review",
      "a,2024-03-11,signature",
      "a,2024-03-11,sent",
      "b,2024-03-04,drafting",
      "b,2024-03-06,legal review",
      "b,2024-03-12,signature",
      "b,2024-03-12,sent",
    ]
  )
  with_tool(() => {
    expect run_command("list - --min-size 2", input: input) == listing_of([
      "Q1,1,Q1,0,sent,3,drafting 2 > signature 1",
      "Q2,1,Q1,0,sent,3,drafting 2 > signature 1",
      "Q3,1,Q1,0,sent,3,drafting 2 > signature 1",
      "a,2,a,0,sent,6,drafting 2 > legal review 3 > signature 1",
      "b,2,a,1,sent,7,drafting 2 > legal review 4 > signature 1",
    ])
  })
}

test "a dissolved family's letters each join their own nearest" with scenarios {
  input = log_of(
    quick("Q1 Q2 Q3") + undrafted("R1 R2 R3") + [
      "x,2024-03-04,drafting",
      "x,2024-03-06,rework",
      "x,2024-03-11,sent",
      "y,2024-03-04,legal review",
      "y,2024-03-06,rework",
      "y,2024-03-11,sent",
    ]
  )
  with_tool(() => {
    expect run_command("list - --families 3 --min-size 3", input: input) == listing_of([
      "Q1,1,Q1,0,sent,3,drafting 2 > signature 1",
      "Q2,1,Q1,0,sent,3,drafting 2 > signature 1",
      "Q3,1,Q1,0,sent,3,drafting 2 > signature 1",
      "x,1,Q1,4,sent,6,drafting 2 > rework 4",
      "R1,2,R1,0,sent,7,legal review 6 > signature 1",
      "R2,2,R1,0,sent,7,legal review 6 > signature 1",
      "R3,2,R1,0,sent,7,legal review 6 > signature 1",
      "y,2,R1,5,sent,6,legal review 2 > rework 4",
    ])
  })
}

test "the only family left may be smaller than --min-size" with scenarios {
  with_tool(() => {
    expect run_command("list - --min-size 100", input: one_oddity) == listing_of([
      "Q1,1,Q1,0,sent,3,drafting 2 > signature 1",
      "Q2,1,Q1,0,sent,3,drafting 2 > signature 1",
      "R1,1,Q1,4,sent,7,drafting 2 > legal review 4 > signature 1",
      "R2,1,Q1,4,sent,7,drafting 2 > legal review 4 > signature 1",
      "odd,1,Q1,1,sent,4,drafting 2 > rework 1 > signature 1",
    ])
  })
}

test "backlog numbers the families that are left" with scenarios {
  input = log_of(
    quick("Q1 Q2 Q3") + reviewed("R1 R2 R3") + reworked("odd") + [
      "a,2024-03-08,drafting",
      "a,2024-03-12,rework",
      "b,2024-03-06,drafting",
      "b,2024-03-08,legal review",
      "c,2024-03-11,drafting",
      "d,2024-03-06,drafting",
      "d,2024-03-08,rework",
      "d,2024-03-11,legal review",
    ]
  )
  with_tool(() => {
    expect run_command("backlog - --limits legal-review=2 --min-size 3", input: input)
      == backlog_of([
        "b,2,5,legal review,3,2,yes,,",
        "c,1,2,drafting,2,2,no,2,5",
        "d,2,5,legal review,2,2,no,,",
        "a,1,3,rework,1,,no,,",
      ])
  })
}

test "until a letter is sent, --min-size counts open ones" with scenarios {
  input = log_of([
    "a,2024-03-08,drafting",
    "b,2024-03-08,drafting",
    "c,2024-03-07,drafting",
    "c,2024-03-11,legal review",
    "d,2024-03-04,drafting",
    "d,2024-03-06,legal review",
    "e,2024-03-04,drafting",
    "e,2024-03-06,legal review",
  ])
  with_tool(() => {
    expect run_command("list - --min-size 2", input: input) == listing_of([
      "a,1,a,0,open,,drafting 2",
      "b,1,a,0,open,,drafting 2",
      "c,1,a,1,open,,drafting 2 > legal review 1",
      "d,2,d,0,open,,drafting 2 > legal review 4",
      "e,2,d,0,open,,drafting 2 > legal review 4",
    ])
  })
}

test "chart shows the families that are left" with scenarios {
  with_tool(() => {
    svg = run_command("chart - --min-size 2", input: one_oddity).stdout
    expect svg.contains("5 letters in 2 families,") and not svg.contains("Family 3")
    expect svg.contains(">R1: drafting 2") and not svg.contains(">odd: drafting 2 ›")
  })
}

test "--min-size is a whole number of at least 1, read as --families is" with scenarios {
  command = "{each("list", "chart", "backlog")} -"
  with_tool(() => {
    for size in ["0", "-1", "1.5", "two", "", "9223372036854775808"] {
      outcome = run_command("{command} --min-size={size}", input: one_oddity)
      expect outcome.exit_code == 2 and outcome.stdout == ""
      expect outcome.stderr.contains("--min-size")
    }

    for size in ["+2", "02", "9223372036854775807"] {
      expect run_command("{command} --min-size {size} -k {size}", input: one_oddity).exit_code == 0
    }

    expect run_command("{command} --min-size 1", input: one_oddity)
      == run_command(command, input: one_oddity)
  })
}
