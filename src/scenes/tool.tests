// Runs the real main on a simulated machine, and builds the results that tests expect of it.
import server/scenarios { CommandResult }
import /src/main
import ./logs { log }

// The machine starts with one file, which is called "log".
pub fn with_tool(scene: fn()) {
  scenarios.run(main.main, autostart: false, files: [("log", log)], scene)
}

pub fn refusal(exit_code: Int, message: Str) -> CommandResult {
  CommandResult { exit_code, stderr: "letters: {message}\n" }
}

pub fn listing_of(rows: [Str]) -> CommandResult {
  printed("letter,family,representative,edits,status,days_to_send,history", rows)
}

pub fn backlog_of(rows: [Str]) -> CommandResult {
  printed("letter,family,age,stage,days_in_stage,limit,stuck,half_within,ninety_within", rows)
}

fn printed(header: Str, rows: [Str]) -> CommandResult {
  CommandResult { stdout: "{header}\n" + rows.map(row => "{row}\n").join("") }
}
