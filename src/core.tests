import ./examples { histories_of }

test "the core is the sent letters, or all of them if none is sent" {
  expect letters(histories_of("d+ ds dl+ dls")) == [1, 3]
  expect letters(histories_of("d+ dl+")) == [0, 1]
}
