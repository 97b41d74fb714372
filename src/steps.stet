// The office's vocabulary: the steps that it logs, and the stages that they put a letter in.

// Where a letter spends a working day.
pub table Stage | label: Str     | color: Str {
  waiting       | "waiting"      | "#a9b4bf"
  drafting      | "drafting"     | "#4f9bd9"
  legal_review  | "legal review" | "#f4bd3f"
  signature     | "signature"    | "#14705f"
  rework        | "rework"       | "#e2574c"
}

// The stage's name in an option, as in `legal-review`.
pub fn Stage.option_name(self) -> Text { @label.replace(" ", "-") }

pub table Step | label: Str     | stage: Stage? {
  arrival      | "arrival"      | :waiting
  drafting     | "drafting"     | :drafting
  legal_review | "legal review" | :legal_review
  signature    | "signature"    | :signature
  rework       | "rework"       | :rework
  sent         | "sent"         | none
}

pub fn Step.is_work(self) -> Bool { self is not :arrival | :sent }

// Reads a step's name in any case, with a space, a hyphen or an underscore between its words.
pub fn Step.parse(text: Str) -> Step? {
  name = text.trim().lower_ascii().replace("-", "_").replace(" ", "_")
  if name == "arrived" { :arrival } else { Step.from_name(name) }
}

test "a step is read however it's spelled" {
  step = each(Step.all)
  expect Step.parse(step.label) == step
  expect Step.parse(each(" Legal Review ", "legal-review", "LEGAL_REVIEW")) == :legal_review
  expect Step.parse("Arrived") == :arrival
  expect Step.parse(each("", "legal", "signed")) is none
}
