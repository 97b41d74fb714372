// The families that the commands show, with --families and --min-size.
import server/scenarios { run_command }
import ./logs { log, log_of, quick, reviewed, reworked, rows_for, undrafted }
import ./tool { backlog_of, listing_of, with_tool }

// Its last line has no ending.
const one_oddity: Text = log_of(quick("Q1 Q2") + reviewed("R1 R2") + reworked("odd")).trim_end()

test "--families sets how many there are" with scenarios {
  input = "{log}\nb,2019-03-05,sent"
  with_tool(() => {
    expect run_command("list - --families 1", input: input).stdout.contains("\na,1,b,2,sent,")
    expect run_command("list log --families 0").exit_code == 2
  })
}

test "the last --families counts, and a sent letter's tie goes to the lower number" with scenarios {
  input = log_of(
    rows_for("a1 a2", ["2024-03-04,drafting", "2024-03-04,sent"])
      + rows_for("mid", ["2024-03-04,drafting", "2024-03-05,sent"])
      + rows_for("z1 z2 z3", ["2024-03-04,drafting", "2024-03-06,sent"])
  )
  with_tool(() => {
    expect run_command("list - --families 1 --families 2", input: input) == listing_of([
      "a1,1,a1,0,sent,1,drafting 1",
      "a2,1,a1,0,sent,1,drafting 1",
      "mid,1,a1,1,sent,2,drafting 2",
      "z1,2,z1,0,sent,3,drafting 3",
      "z2,2,z1,0,sent,3,drafting 3",
      "z3,2,z1,0,sent,3,drafting 3",
    ])
  })
}

test "an open letter is listed with the family that it's heading for" with scenarios {
  input = log_of(
    quick("Q1") + reviewed("R1 R2") + [
      "a,2024-03-11,drafting",
      "b,2024-03-08,drafting",
      "b,2024-03-12,legal review",
      "c,2024-03-07,drafting",
      "c,2024-03-11,signature",
      "d,2024-03-06,drafting",
      "d,2024-03-11,legal review",
    ]
  )
  with_tool(() => {
    expect run_command("list -", input: input) == listing_of([
      "Q1,1,Q1,0,sent,3,drafting 2 > signature 1",
      "c,1,Q1,1,open,,drafting 2 > signature 2",
      "R1,2,R1,0,sent,7,drafting 2 > legal review 4 > signature 1",
      "R2,2,R1,0,sent,7,drafting 2 > legal review 4 > signature 1",
      "a,2,R1,0,open,,drafting 2",
      "b,2,R1,0,open,,drafting 2 > legal review 1",
      "d,2,R1,1,open,,drafting 3 > legal review 2",
    ])
  })
}

test "forgotten letters take no family" with scenarios {
  input = log_of(
    quick("Q1") + reviewed("R1") + ["lost,2024-01-17,rework", "slow,2024-01-31,legal review"]
  )
  with_tool(() => {
    expect run_command("list - --families 2", input: input) == listing_of([
      "Q1,1,Q1,0,sent,3,drafting 2 > signature 1",
      "lost,1,Q1,40,open,,rework 40",
      "R1,2,R1,0,sent,7,drafting 2 > legal review 4 > signature 1",
      "slow,2,R1,26,open,,legal review 30",
    ])
  })
}

test "until a letter is sent, edits are to the whole representative" with scenarios {
  input = log_of([
    "a,2024-03-12,drafting",
    "b,2024-03-07,drafting",
    "b,2024-03-11,signature",
    "c,2024-03-07,drafting",
    "c,2024-03-11,signature",
  ])
  with_tool(() => {
    expect run_command("list - --families 1", input: input) == listing_of([
      "a,1,b,3,open,,drafting 1",
      "b,1,b,0,open,,drafting 2 > signature 2",
      "c,1,b,0,open,,drafting 2 > signature 2",
    ])
  })
}

test "--min-size folds an oddity into the nearest family" with scenarios {
  with_tool(() => {
    expect run_command("list - --min-size 2", input: one_oddity) == listing_of([
      "Q1,1,Q1,0,sent,3,drafting 2 > signature 1",
      "Q2,1,Q1,0,sent,3,drafting 2 > signature 1",
      "odd,1,Q1,1,sent,4,drafting 2 > rework 1 > signature 1",
      "R1,2,R1,0,sent,7,drafting 2 > legal review 4 > signature 1",
      "R2,2,R1,0,sent,7,drafting 2 > legal review 4 > signature 1",
    ])
  })
}

test "a small family stays if it grows enough" with scenarios {
  input = log_of(
    quick("Q1 Q2 Q3") + [
      "a,2024-03-04,drafting",
      "a,2024-03-06,legal review",
      "a,2024-03-11,signature",
      "a,2024-03-11,sent",
      "b,2024-03-04,drafting",
      "b,2024-03-06,legal review",
      "b,2024-03-12,signature",
      "b,2024-03-12,sent",
    ]
  )
  with_tool(() => {
    expect run_command("list - --min-size 2", input: input) == listing_of([
      "Q1,1,Q1,0,sent,3,drafting 2 > signature 1",
      "Q2,1,Q1,0,sent,3,drafting 2 > signature 1",
      "Q3,1,Q1,0,sent,3,drafting 2 > signature 1",
      "a,2,a,0,sent,6,drafting 2 > legal review 3 > signature 1",
      "b,2,a,1,sent,7,drafting 2 > legal review 4 > signature 1",
    ])
  })
}

test "a dissolved family's letters each join their own nearest" with scenarios {
  input = log_of(
    quick("Q1 Q2 Q3") + undrafted("R1 R2 R3") + [
      "x,2024-03-04,drafting",
      "x,2024-03-06,rework",
      "x,2024-03-11,sent",
      "y,2024-03-04,legal review",
      "y,2024-03-06,rework",
      "y,2024-03-11,sent",
    ]
  )
  with_tool(() => {
    expect run_command("list - --families 3 --min-size 3", input: input) == listing_of([
      "Q1,1,Q1,0,sent,3,drafting 2 > signature 1",
      "Q2,1,Q1,0,sent,3,drafting 2 > signature 1",
      "Q3,1,Q1,0,sent,3,drafting 2 > signature 1",
      "x,1,Q1,4,sent,6,drafting 2 > rework 4",
      "R1,2,R1,0,sent,7,legal review 6 > signature 1",
      "R2,2,R1,0,sent,7,legal review 6 > signature 1",
      "R3,2,R1,0,sent,7,legal review 6 > signature 1",
      "y,2,R1,5,sent,6,legal review 2 > rework 4",
    ])
  })
}

test "the only family left may be smaller than --min-size" with scenarios {
  with_tool(() => {
    expect run_command("list - --min-size 100", input: one_oddity) == listing_of([
      "Q1,1,Q1,0,sent,3,drafting 2 > signature 1",
      "Q2,1,Q1,0,sent,3,drafting 2 > signature 1",
      "R1,1,Q1,4,sent,7,drafting 2 > legal review 4 > signature 1",
      "R2,1,Q1,4,sent,7,drafting 2 > legal review 4 > signature 1",
      "odd,1,Q1,1,sent,4,drafting 2 > rework 1 > signature 1",
    ])
  })
}

test "open letters don't count toward --min-size" with scenarios {
  input = log_of(
    rows_for("Q1 Q2", ["2024-03-04,drafting", "2024-03-05,signature", "2024-03-05,sent"])
      + rows_for("odd", ["2024-03-04,rework", "2024-03-06,signature", "2024-03-06,sent"])
      + rows_for("x y", ["2024-03-05,rework"])
  )
  with_tool(() => {
    expect run_command("list - --min-size 2", input: input) == listing_of([
      "Q1,1,Q1,0,sent,2,drafting 1 > signature 1",
      "Q2,1,Q1,0,sent,2,drafting 1 > signature 1",
      "odd,1,Q1,2,sent,3,rework 2 > signature 1",
      "x,1,Q1,2,open,,rework 2",
      "y,1,Q1,2,open,,rework 2",
    ])
  })
}

test "until a letter is sent, --min-size counts open ones" with scenarios {
  input = log_of([
    "a,2024-03-08,drafting",
    "b,2024-03-08,drafting",
    "c,2024-03-07,drafting",
    "c,2024-03-11,legal review",
    "d,2024-03-04,drafting",
    "d,2024-03-06,legal review",
    "e,2024-03-04,drafting",
    "e,2024-03-06,legal review",
  ])
  with_tool(() => {
    expect run_command("list - --min-size 2", input: input) == listing_of([
      "a,1,a,0,open,,drafting 2",
      "b,1,a,0,open,,drafting 2",
      "c,1,a,1,open,,drafting 2 > legal review 1",
      "d,2,d,0,open,,drafting 2 > legal review 4",
      "e,2,d,0,open,,drafting 2 > legal review 4",
    ])
  })
}

test "backlog numbers the families that are left" with scenarios {
  input = log_of(
    quick("Q1 Q2 Q3") + reviewed("R1 R2 R3") + reworked("odd") + [
      "a,2024-03-08,drafting",
      "a,2024-03-12,rework",
      "b,2024-03-06,drafting",
      "b,2024-03-08,legal review",
      "c,2024-03-11,drafting",
      "d,2024-03-06,drafting",
      "d,2024-03-08,rework",
      "d,2024-03-11,legal review",
    ]
  )
  with_tool(() => {
    expect run_command("backlog - --limits legal-review=2 --min-size 3", input: input)
      == backlog_of([
        "b,2,5,legal review,3,2,yes,,",
        "c,1,2,drafting,2,2,no,2,5",
        "d,2,5,legal review,2,2,no,,",
        "a,1,3,rework,1,,no,,",
      ])
  })
}

test "chart shows the families that are left" with scenarios {
  with_tool(() => {
    svg = run_command("chart - --min-size 2", input: one_oddity).stdout
    expect svg.contains("5 letters in 2 families,") and not svg.contains("Family 3")
    expect svg.contains(">R1: drafting 2") and not svg.contains(">odd: drafting 2 ›")
  })
}

test "--min-size is a whole number of at least 1, read as --families is" with scenarios {
  command = "{each("list", "chart", "backlog")} -"
  with_tool(() => {
    for size in ["0", "-1", "1.5", "two", "", "9223372036854775808"] {
      outcome = run_command("{command} --min-size={size}", input: one_oddity)
      expect outcome.exit_code == 2 and outcome.stdout == ""
      expect outcome.stderr.contains("--min-size")
    }

    for size in ["+2", "02", "9223372036854775807"] {
      expect run_command("{command} --min-size {size} -k {size}", input: one_oddity).exit_code == 0
    }

    expect run_command("{command} --min-size 1", input: one_oddity)
      == run_command(command, input: one_oddity)
  })
}
