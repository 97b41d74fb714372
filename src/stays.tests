import ./examples { Drawn, histories_from, histories_of, history_of }

fn limits_of(codes: Str, own: Limits = Limits {}) -> Limits {
  limits(of_sent(histories_of(codes)), own)
}

fn only(stage: Stage, days: Int) -> Limits { Limits { days: Map.of_pairs([(stage, days)]) } }

test "a limit covers 90% of the stays" {
  expect limits_of("{"d ".repeat(9)} ddddd") == only(:drafting, 1)
  expect limits_of("{"d ".repeat(8)} ddddd") == only(:drafting, 5)
  expect limits_of("dddddddd dd d d d d d d d d d") == only(:drafting, 2)
}

test "a limit takes five stays, even of one letter" {
  expect limits_of("d d d d d+ d+") == Limits {}
  expect limits_of("lrlrllrlrl") == only(:legal_review, 2)
}

test "the office's own limit replaces only the stage that it names" {
  days = each(1, 9)
  found = limits_of("dds ".repeat(5), only(:drafting, days))
  expect found.days.get(:drafting) == days and found.days.get(:signature) == 1
  expect limits_of("ds+", only(:rework, 3)) == only(:rework, 3)
}

test "open letters change no limit" (first: Drawn, rest: List<Drawn>) {
  histories = histories_from(first, rest)
  expect limits(of_sent(histories), Limits {})
    == limits(of_sent(histories.filter(history => not history.is_open)), Limits {})
}

test "only an open letter's last stay can make it stuck, once it's over the limit" {
  two_days = only(:drafting, 2)
  expect two_days.status(history_of(each("ddd+", "wlddd+"))) == :stuck
  expect two_days.status(history_of(each("dd+", "dddl+", "dddrdd+", "llllll+"))) == :open
  expect two_days.status(history_of("dddddd")) == :sent
}
