// Why the bit vectors in distance.stet hold the textbook's table.
part of distance

// How much the next cell to the right exceeds this one.
spec fn across(a: [Stage], b: [Stage], row: Int, column: Int) -> Int {
  cell(a, b, row, column + 1) - cell(a, b, row, column)
}

// How much the next cell down exceeds this one.
spec fn down(a: [Stage], b: [Stage], row: Int, column: Int) -> Int {
  cell(a, b, row + 1, column) - cell(a, b, row, column)
}

spec fn is_row(deltas: [i8], a: [Stage], b: [Stage], row: Int) -> Bool {
  deltas.size == b.size
    and every column in 0..b.size { deltas[column] == across(a, b, row, column) }
}

spec fn is_column(
  above: Differences,
  a: [Stage],
  b: [Stage],
  top: Int,
  bottom: Int,
  column: Int,
) -> Bool {
  bottom - top <= 64
    and above.plus & above.minus == 0
    and every row in 0..bottom - top { above.at(row) == down(a, b, top + row, column) }
}

// The textbook's rule for one cell, with each number counted from the cell up and to its left.
spec fn follows_rule(
  above: Differences,
  matches: u64,
  entering: Int,
  left: Differences,
  next: Differences,
  row: Int,
) -> Bool {
  if not 0 <= row < 64 { return true }
  upper: Int = if row == 0 { entering } else { left.at(row - 1) }
  own = min(if has_bit(matches, row) { 0 } else { 1 }, min(upper, above.at(row)) + 1)
  left.at(row) == own - above.at(row) and next.at(row) == own - upper
}

// If each of the first `count` cells follows the rule, they're the table's.
proof fn column_follows(
  a: [Stage],
  b: [Stage],
  top: Int,
  column: Int,
  count: Int,
  above: Differences,
  matches: u64,
  left: Differences,
  next: Differences,
) {
  require 0 <= top, 0 <= count <= 64, top + count <= a.size, 0 <= column < b.size
  require every row in 0..count {
    above.at(row) == down(a, b, top + row, column)
      and has_bit(matches, row) == (a[top + row] == b[column])
  }

  require every row in 0..64 {
    follows_rule(above, matches, across(a, b, top, column), left, next, row)
  }

  claim count == 0 or left.at(count - 1) == across(a, b, top + count, column)
  claim every row in 0..count { next.at(row) == down(a, b, top + row, column + 1) }
  decreases count

  if count == 0 { return }
  column_follows(a, b, top, column, count - 1, above, matches, left, next)
  prove follows_rule(above, matches, across(a, b, top, column), left, next, count - 1)
}

proof fn row_adds_up(deltas: [i8], a: [Stage], b: [Stage], columns: Int) {
  require is_row(deltas, a, b, a.size), 0 <= columns <= b.size
  claim a.size + deltas[..columns].sum(delta => Int(delta)) == cell(a, b, a.size, columns)
  decreases columns

  if columns > 0 { row_adds_up(deltas, a, b, columns - 1) }
}

proof fn neighbors_are_close(a: [Stage], b: [Stage], row: Int, column: Int) {
  require row >= 0, column >= 0
  claim -1 <= across(a, b, row, column) <= 1
  claim -1 <= down(a, b, row, column) <= 1
  decreases row + column

  if row > 0 { neighbors_are_close(a, b, row - 1, column) }
  if column > 0 { neighbors_are_close(a, b, row, column - 1) }
}

proof fn is_symmetric(a: [Stage], b: [Stage], row: Int, column: Int) {
  claim cell(a, b, row, column) == cell(b, a, column, row)
  decreases row + column

  if row <= 0 or column <= 0 { return }
  is_symmetric(a, b, row - 1, column - 1)
  is_symmetric(a, b, row - 1, column)
  is_symmetric(a, b, row, column - 1)
}

// Each edit changes the length by at most a day.
proof fn length_takes_edits(a: [Stage], b: [Stage], row: Int, column: Int) {
  require row >= 0, column >= 0
  claim cell(a, b, row, column) >= max(row - column, column - row)
  decreases row + column

  if row == 0 or column == 0 { return }
  length_takes_edits(a, b, row - 1, column - 1)
  length_takes_edits(a, b, row - 1, column)
  length_takes_edits(a, b, row, column - 1)
}

// Where one sequence begins with the other, only the extra days need edits.
proof fn prefix_takes_no_more(a: [Stage], b: [Stage], row: Int, column: Int) {
  require 0 <= row <= a.size, 0 <= column <= b.size
  require every at in 0..min(row, column) { a[at] == b[at] }
  claim cell(a, b, row, column) <= max(row - column, column - row)
  decreases row + column

  if row == 0 or column == 0 { return }
  prefix_takes_no_more(a, b, row - Int(row >= column), column - Int(column >= row))
}

proof fn shared_start_is_free(
  a: [Stage],
  b: [Stage],
  start: Int,
  a_end: Int,
  b_end: Int,
  row: Int,
  column: Int,
) {
  require start >= 0, row >= 0, start + row <= a_end <= a.size
  require column >= 0, start + column <= b_end <= b.size
  require every at in 0..start { a[at] == b[at] }
  claim cell(a[start..a_end], b[start..b_end], row, column)
    == cell(a, b, start + row, start + column)
  decreases row + column

  if row == 0 or column == 0 {
    length_takes_edits(a, b, start + row, start + column)
    prefix_takes_no_more(a, b, start + row, start + column)
    return
  }

  shared_start_is_free(a, b, start, a_end, b_end, row - 1, column - 1)
  shared_start_is_free(a, b, start, a_end, b_end, row - 1, column)
  shared_start_is_free(a, b, start, a_end, b_end, row, column - 1)
}

proof fn diagonal_is_zero(a: [Stage], b: [Stage], days: Int) {
  require 0 <= days <= min(a.size, b.size)
  claim (cell(a, b, days, days) == 0) == every at in 0..days { a[at] == b[at] }
  decreases days

  if days == 0 { return }
  diagonal_is_zero(a, b, days - 1)
  length_takes_edits(a, b, days - 1, days - 1)
}

proof fn beginnings_skip_shared_start(a: [Stage], b: [Stage], start: Int, end: Int, most: Int) {
  require 0 <= start <= a.size, most >= 0, start + most <= end <= b.size
  require every at in 0..start { a[at] == b[at] }
  claim fewest_to_beginning(a[start..], b[start..end], most)
    == fewest_to_beginning(a, b, start + most)
  decreases most

  shared_start_is_free(a, b, start, a.size, end, a.size - start, most)
  if most > 0 { beginnings_skip_shared_start(a, b, start, end, most - 1) }
}

proof fn long_beginnings_are_no_nearer(a: [Stage], b: [Stage], end: Int, most: Int) {
  require min(2 * a.size, most) <= end <= most, end >= 0
  claim fewest_to_beginning(a, b, most) == fewest_to_beginning(a, b, end)
  decreases most

  if most == end { return }
  length_takes_edits(a, b, a.size, most)
  long_beginnings_are_no_nearer(a, b, end, most - 1)
}
