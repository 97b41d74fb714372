// A first run of the commands, on a simulated machine. The rest of such tests are in scenes/, with
// a file for each topic.
import server/scenarios { CommandResult, read_file, run_command }
import ./scenes/logs { log, log_of }
import ./scenes/tool { listing_of, with_tool }

test "list prints or saves each letter's history" with scenarios {
  expected = """
    letter,family,representative,edits,status,days_to_send,history
    a,1,a,0,sent,3,drafting 1 > signature 2
    b,1,a,2,open,,drafting 2 > legal review 1

    """
  with_tool(() => {
    expect run_command("list log") == CommandResult { stdout: expected }
    expect run_command("list -", input: log) == CommandResult { stdout: expected }
    expect run_command("list log --out saved") == CommandResult {}
    expect read_file("saved") == expected
  })
}

test "list puts an apostrophe before a name that looks like a formula" with scenarios {
  input = log_of(["=A1,2024-03-04,drafting", "=A1,2024-03-05,sent"])
  with_tool(() => {
    expect run_command("list -", input: input)
      == listing_of([`"'=A1","1","'=A1","0","sent","2","drafting 2"`])
  })
}

test "a sample can be read back" with scenarios {
  with_tool(() => {
    expect run_command("sample --letters 30 --seed 7 -o made") == CommandResult {}
    expect run_command("list made --as-of 2024-06-28").stdout.lines().size == 31
    expect run_command("sample --letters 0").exit_code == 2
  })
}

test "chart takes a step, a title and a number of stripes" with scenarios {
  with_tool(() => {
    svg = run_command("chart log -k 1 --align legal-review --title Post --stripes 1").stdout
    expect svg.starts_with("<svg ") and svg.contains(">Post</text>")
    expect svg.contains("2 letters in 1 family, with 1 still open on 2019-03-05.")
    expect svg.contains("before and after legal review first began")
    expect run_command("chart log --align lunch").exit_code == 2
    expect run_command("chart log --stripes 0").exit_code == 2
  })
}
