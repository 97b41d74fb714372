// Builds logs for the tests that run the whole tool.

// March 1, 2019 was a Friday.
pub const log = """
  letter,date,step
  b,2019-03-01,drafting
  a,2019-03-01,drafting
  a,2019-03-04,signature
  b,2019-03-05,legal review
  a,2019-03-05,sent
  """

pub fn log_of(rows: [Text]) -> Text { "letter,date,step\n{rows.join("\n")}\n" }

// Gives each of the letters, whose names have spaces between them, the same steps.
pub fn rows_for(names: Str, steps: [Str]) -> List<Text> {
  names.words().list().flat_map(name => steps.map(step => "{name},{step}"))
}

// Sent letters whose history is "drafting 2 > signature 1".
pub fn quick(names: Str) -> List<Text> {
  rows_for(names, ["2024-03-04,drafting", "2024-03-06,signature", "2024-03-06,sent"])
}

// Sent letters whose history is "drafting 2 > legal review 4 > signature 1".
pub fn reviewed(names: Str) -> List<Text> {
  rows_for(names, [
    "2024-03-04,drafting",
    "2024-03-06,legal review",
    "2024-03-12,signature",
    "2024-03-12,sent",
  ])
}

// Sent letters whose history is "legal review 6 > signature 1".
pub fn undrafted(names: Str) -> List<Text> {
  rows_for(names, ["2024-03-04,legal review", "2024-03-12,signature", "2024-03-12,sent"])
}

// Sent letters whose history is "drafting 2 > rework 1 > signature 1".
pub fn reworked(names: Str) -> List<Text> {
  rows_for(names, [
    "2024-03-04,drafting", "2024-03-06,rework", "2024-03-07,signature", "2024-03-07,sent",
  ])
}

// From Monday to Thursday of one week in March 2024.
pub type DayOfMarch = Int where 4 <= it <= 7
