import ./examples { date }

// March 1, 2024 was a Friday.
fn trace(rows: [Str], as_of: Str = "2024-03-12") -> List<History> {
  from_entries(office_log.read("letter,date,step\n{rows.join("\n")}"), Calendar(), date(as_of))
}

test "a history runs from arrival through the day of sending, in whatever order it's logged" {
  var rows: List<Str> = [
    "a,2024-02-29,arrived",
    "a,2024-03-01,drafting",
    "a,2024-03-05,signature",
    "a,2024-03-05,sent",
  ]
  if each(false, true) { rows.reverse() }
  letter = trace(rows)[0]
  expect letter.in_words() == "waiting 1 > drafting 2 > signature 1"
  expect not letter.is_open
  expect letter.first_days
    == Map.of_pairs([(Step.arrival, 0), (:drafting, 1), (:signature, 3), (:sent, 4)])
}

test "a day shows its last step, and the ones before it are remembered" {
  letter = trace([
    "a,2024-03-01 16:00,signature",
    "a,2024-03-01 09:00,legal review",
    "a,2024-03-01,sent",
  ])[0]
  expect letter.in_words() == "signature 1"
  expect letter.first_days.get(:legal_review) == 0
}

test "arrival comes first in its day, and other ties keep the log's order" {
  rows: List<Str> = ["a,2024-03-12,rework", "a,2024-03-12,drafting", "a,2024-03-12 09:00,arrived"]
  expect trace(rows)[0].in_words() == "drafting 1"
}

test "an open letter stays in its last stage" {
  letter = trace(["a,2024-03-07,drafting", "a,2024-03-08,legal review"])[0]
  expect letter.in_words() == "drafting 1 > legal review 3"
  expect letter.is_open and not letter.first_days.has(:sent)
}

test "a letter that arrived on the log's last Saturday has a day" {
  letters = trace(["a,2024-03-01,drafting", "b,2024-03-02,arrived"], as_of: "2024-03-02")
  expect letters.map(letter => letter.in_words()) == ["drafting 1", "waiting 1"]
}

test "what happened after the chosen date isn't known" {
  rows: List<Str> = ["a,2024-03-01,drafting", "a,2024-03-06,sent", "b,2024-03-06,drafting"]
  letters = trace(rows, as_of: "2024-03-04")
  expect letters.map(letter => (letter.in_words(), letter.is_open)) == [("drafting 2", true)]
}

test "a history that makes no sense is refused" {
  expect trace([
    "a,2024-03-01,drafting", "a,2024-03-05,rework", "a,2024-03-04,sent",
  ]) fails InvalidLog { line: 3, problem: "\"a\" was already sent on 2024-03-04, at line 4" }
  expect trace(["a,2024-03-01,sent"]) fails InvalidLog { line: 2, .. }
}

type Work = Stage where it != :waiting
type Gap = Int where 0 <= it <= 4

test "a history matches a walk through the dates" (
  first: Stage,
  moves: List<(Gap, Work)>,
  last_gap: Gap,
) {
  holiday = date("2024-03-05")
  var day = date("2024-03-01"), log: List<(Date, Stage)> = [(day, first)]
  for (gap, stage) in moves {
    day = day.plus_days(gap) else panic("in range")
    log.push((day, stage))
  }

  sent_on = day.plus_days(last_gap) else panic("in range")
  var expected = List<Stage>()
  day = date("2024-03-01")
  loop {
    if day.weekday() <= 5 and day != holiday {
      expected.push((log.last_where(((on, _)) => on <= day) else panic("it has arrived")).1)
      if day >= sent_on { break }
    }

    day = day.plus_days(1) else panic("in range")
  }

  var text = "letter,date,step\na,{sent_on},sent\n"
  for (on, stage) in log {
    text.add("a,{on},{if stage == :waiting { "arrived" } else { stage.label }}\n")
  }

  expect from_entries(office_log.read(text), Calendar([holiday]), sent_on)[0].days == expected
}
