test "ticks fall on working weeks, on both sides of the line" {
  expect Axis { first: -7, last: 12, left: 0.0, width: 200.0 }.ticks() == [-5, 0, 5, 10]
  expect Axis { first: 0, last: 3, left: 0.0, width: 200.0 }.ticks() == [0, 1, 2, 3]
  expect Axis { first: 0, last: 100, left: 0.0, width: 200.0 }.ticks() == [0, 20, 40, 60, 80, 100]
}

test "a stripe is cut at each end that passes the axis, but not at one that just reaches it" {
  axis = Axis { first: -2, last: 3, left: 0.0, width: 200.0 }
  expect axis.cuts(-2, 5) == Cuts { at_start: false, at_end: false }
  expect axis.cuts(-3, 6) == Cuts { at_start: true, at_end: false }
  expect axis.cuts(-2, 6) == Cuts { at_start: false, at_end: true }
  expect axis.cuts(-3, 7) == Cuts { at_start: true, at_end: true }
}

fn days_for(sent: [Int], open: [Int] = []) -> Int {
  days_to_show(
    sent.map(days => Reach { days, is_open: false })
      + open.map(days => Reach { days, is_open: true })
  )
}

test "only a rare and extreme length is left off the axis" {
  expect days_for(List.filled(50, 20) + [60]) == 60
  expect days_for([0, 40]) == 40
  expect days_for(List.filled(50, 20) + [900, 45]) == 45
  expect days_for(List.filled(50, 20) + List.filled(10, 900)) == 900
}

test "open letters are shown where they fit, but only set the usual length if none is sent" {
  expect days_for([20], open: List.filled(50, 900) + [60, 61]) == 60
  expect days_for([2], open: [900]) == 30
  expect days_for(List.filled(19, 20) + [61], open: List.filled(50, 1)) == 30
  expect days_for([20, 61], open: List.filled(50, 1)) == 61
  expect days_for([], open: List.filled(50, 20) + [900, 45]) == 45
  expect days_for([], open: List.filled(50, 20) + List.filled(10, 900)) == 900
}

type Letters = Int where 1 <= it <= 1_000_000

test "bands are in proportion, and nothing overlaps" (first: Letters, rest: List<Letters>) {
  sizes: List<Int> = [first] + rest.map(size => Int(size))
  body = arrange(sizes, min(sizes.sum(), 1000), 100.0)
  total = body.rows.sum(row => row.band_height)
  var band_end = 99.9, card_end = 99.9
  for index, row in body.rows {
    expect (row.band_height / total - F64(sizes[index]) / F64(sizes.sum())).abs() < 1e-12
    expect row.band_top > band_end and row.card_top > card_end
    band_end = row.band_top + row.band_height
    card_end = row.card_top + card_height
  }

  expect max(band_end, card_end) < body.bottom + 0.1
}

test "asking for more stripes makes the stack taller" {
  expect arrange([4000], 1000, 0.0).letter_height == 0.25
  expect arrange([4000], 4000, 0.0).letter_height == 1.0
}
