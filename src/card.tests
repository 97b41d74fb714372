import ./examples { histories_of, one_limit }

fn card_of(codes: Str, total_letters: Int = 8) -> Card {
  letters = histories_of(codes)
  Card { number: 1, letters, representative: letters[0], total_letters, limits: Limits {} }
}

test "a card counts every letter, but times only the sent ones" {
  card = card_of("dds d ddddd dddddddddd+ dddddddddd+")
  expect card.count() == "5 letters · 62.5%"
  expect card.completion() == "3 sent: half within 3 days, 90% within 5 · 2 still open"
  expect card.caption() == "dds: drafting 2 › signature 1"
}

test "a family may have no sent letter, and a tiny share" {
  card = card_of("dl+", total_letters: 5000)
  expect card.count() == "1 letter · under 0.1%"
  expect card.completion() == "None sent yet · 1 still open"
  expect card.draw(axis(card.letters), 0.0).text().count("class='open'") == 1
}

test "a card says how many are stuck, and marks a representative that is" {
  card = Card { ..card_of("ddd+ dd+ d+"), limits: one_limit(:drafting, 1) }
  expect card.completion() == "None sent yet · 3 still open, 2 stuck"
  svg = card.draw(axis(card.letters), 0.0).into_text()
  expect svg.count("class='stuck'") == 1 and not svg.contains("class='open'")
}

test "the layers of the day-by-day chart have each place's share" {
  two_days = Axis { first: 0, last: 2, left: 0.0, width: 20.0 }
  svg = day_by_day(histories_of("ds ds d d+"), two_days, 0.0).into_text()
  expect svg.lines().first_items(4) == [
    "<path d='M0 58V0H20V58z' fill='{sent_color}'/>",
    "<path d='M0 58V0H10V14.5H20V58z' fill='{unknown_fill}'/>",
    "<path d='M0 58V0H10V29H20V58z' fill='{Stage.signature.color}'/>",
    "<path d='M0 58V0H10V58H20V58z' fill='{Stage.drafting.color}'/>",
  ]
}

test "a small, slow family's card shows its whole route" {
  slow = "{"d".repeat(40)}{"r".repeat(20)}s"
  svg = card_of("{slow} {slow}").draw(axis(histories_of("{"ds ".repeat(50)} {slow} {slow}")), 0.0)

  // Each stage is drawn in the representative, and again in the chart.
  expect svg.text().count(each(Stage.drafting, Stage.rework, Stage.signature).color) == 2
}
