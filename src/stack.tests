import ./examples { histories_of, history_of }

test "the line is where a letter first takes the step" {
  letter = history_of("ddlrls")
  expect start_of(letter, :arrival) == 0
  expect start_of(letter, :legal_review) == -2
  expect start_of(letter, :signature) == -5
  expect start_of(letter, :sent) == -6
}

test "a letter that hasn't taken the step ends at the line" {
  expect start_of(history_of(each("dds", "dds+")), :rework) == -3
  expect start_of(history_of("dds+"), :sent) == -3
}

fn ordered(codes: Str, step: Step) -> Text {
  histories = histories_of(codes)
  members = List.filled_by(histories.size, letter => letter)
  in_order(histories, Family { representative: 0, members }, step)
    .map(letter => histories[letter].letter)
    .join(" ")
}

test "letters on one route stay together, after those on the representative's" {
  expect ordered("dddds dlls ds dls wds", :arrival) == "ds wds dddds dls dlls"
  expect ordered("dsss dddds dss ds", :signature) == "ds dddds dss dsss"
}
