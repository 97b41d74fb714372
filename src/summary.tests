import ./examples { Drawn, histories_from, histories_of }

test "completion times are those of the sent letters" {
  letters = histories_of("dddd d dd ddd dddddddddd+ d+")
  expect days_to_send(letters, 50) == 2
  expect days_to_send(letters, 90) == 4
  expect days_to_send(histories_of("ds+"), 50) is none
}

test "open letters change no completion time" (first: Drawn, rest: List<Drawn>, percent: Percent) {
  letters = histories_from(first, rest)
  expect days_to_send(letters, percent)
    == days_to_send(letters.filter(letter => not letter.is_open), percent)
}

test "the census follows each letter until it's sent, or the log ends" {
  letters = histories_of("ds dds d+")
  expect census(letters, :at(:drafting), 4) == [3, 1, 0, 0]
  expect census(letters, :at(:signature), 4) == [0, 1, 1, 0]
  expect census(letters, :sent, 4) == [0, 0, 1, 2]
  expect census(letters, :not_yet_known, 4) == [0, 1, 1, 1]
}
