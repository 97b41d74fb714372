import ./calendar { Calendar }
import ./history
import ./office_log

test "a sample is a valid log, with most of its letters sent" {
  entries = office_log.read(write_log(300, each(1..4)))
  histories = history.from_entries(entries, Calendar(), last_date)
  expect histories.size == 300
  expect 10 < histories.count(letter => letter.is_open) < 60
}

test "the seed decides the log" {
  expect write_log(20, 1) == write_log(20, 1)
  expect write_log(20, 1) != write_log(20, 2)
}
