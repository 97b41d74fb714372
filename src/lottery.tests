test "each item wins as often as its weight says, even where the list repeats itself" {
  pattern = each<List<Int>>([1, 1], [4, 1], [1, 2, 3, 4], [9, 1, 9, 1, 5, 5], [7, 7, 6])
  weights = List.filled(2000, pattern).flat_map(items => items)
  count = weights.sum() / each(10, 20)
  winners = draw(weights, count)
  for place, weight in pattern {
    due = F64(count * weight) / F64(pattern.sum())
    won = F64(winners.count(at => at % pattern.size == place))
    expect (won - due).abs() < 4.0 * due.sqrt()
  }
}
