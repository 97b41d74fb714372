import tasks
import ./examples { Drawn, histories_from, histories_of, history_of, one_limit }

fn limits_of(codes: Str, own: Limits = Limits {}) -> Limits {
  limits(of_sent(histories_of(codes)), own)
}

test "a limit covers 90% of the stays" {
  expect limits_of("{"d ".repeat(9)} ddddd") == one_limit(:drafting, 1)
  expect limits_of("{"d ".repeat(8)} ddddd") == one_limit(:drafting, 5)
  expect limits_of("dddddddd dd d d d d d d d d d") == one_limit(:drafting, 2)
}

test "a limit takes five stays, even of one letter" {
  expect limits_of("d d d d d+ d+") == Limits {}
  expect limits_of("lrlrllrlrl") == one_limit(:legal_review, 2)
}

test "the office's own limit replaces only the stage that it names" {
  days = each(1, 9)
  found = limits_of("dds ".repeat(5), one_limit(:drafting, days))
  expect found.days.get(:drafting) == days and found.days.get(:signature) == 1
  expect limits_of("ds+", one_limit(:rework, 3)) == one_limit(:rework, 3)
}

test "open letters change no limit" (first: Drawn, rest: List<Drawn>) {
  histories = histories_from(first, rest)
  expect limits(of_sent(histories), Limits {})
    == limits(of_sent(histories.filter(history => not history.is_open)), Limits {})
}

test "only an open letter's last stay can make it stuck, once it's over the limit" {
  two_days = one_limit(:drafting, 2)
  expect two_days.status(history_of(each("ddd+", "wlddd+"))) == :stuck
  expect two_days.status(history_of(each("dd+", "dddl+", "dddrdd+", "llllll+"))) == :open
  expect two_days.status(history_of("dddddd")) == :sent
}

// Gives the two figures for each day of drafting.
fn drafting_forecasts(codes: Str) -> List<(Int, Int)> {
  forecasts(of_sent(histories_of(codes))[Int(Stage.drafting)])
    .map(forecast => (forecast.half_within, forecast.ninety_within))
}

test "a forecast counts the days after this one, in the stays that lasted so long" {
  expect drafting_forecasts("dds ddss ddsss ddssss ddsssss ds") == [(3, 6), (3, 5)]
}

test "a forecast takes five counts, and none is of an open letter or of 0" {
  expect drafting_forecasts("ds ds ds ds d dss+") == []
  expect drafting_forecasts("dd dd dd dd dd") == [(1, 1)]
  expect drafting_forecasts("dldldldlds") == [(5, 9)]
}

test "forecasts agree with going through each letter's days" (first: Drawn, rest: List<Drawn>) {
  histories = histories_from(first, rest)
  (stage, day) = (each(Stage.all), each(1, 2, 3))
  var counts = List<Int>()
  for history in histories.filter(letter => not letter.is_open) {
    var days_in_stage = 0
    for at, today in history.days {
      days_in_stage = if today == stage { days_in_stage + 1 } else { 0 }
      after = history.days.size - at - 1
      if days_in_stage == day and after > 0 { counts.push(after) }
    }
  }

  found = forecasts(of_sent(histories)[Int(stage)]).get(day - 1)
  expect (found is none) == (counts.size < 5)
  forecast = found else return
  for (days, percent) in [(forecast.half_within, 50), (forecast.ninety_within, 90)] {
    expect days == counts.sorted().first_where(limit => {
      counts.count(count => count <= limit) * 100 >= percent * counts.size
    })
  }
}

test "a few very long stays add little to the time that the rest take" {
  stays = List.filled(1_000_000, SentStay { length: 2, days_to_end: 3 })
    + List.filled(5, SentStay { length: 2609, days_to_end: 2609 })
  found = tasks.isolated(limits: tasks.Limits { cpu: :total(1s) }, () => forecasts(stays))
  expect found.size == 2608
}
