// Builds logs for the tests that run the whole tool.

// March 1, 2019 was a Friday.
pub const log = """
  letter,date,step
  b,2019-03-01,drafting
  a,2019-03-01,drafting
  a,2019-03-04,signature
  b,2019-03-05,legal review
  a,2019-03-05,sent
  """

pub fn log_of(rows: [Text]) -> Text { "letter,date,step\n{rows.join("\n")}\n" }

// From Monday to Thursday of one week in March 2024.
pub type DayOfMarch = Int where 4 <= it <= 7
