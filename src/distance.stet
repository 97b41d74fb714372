// Counts the edits between two sequences of days. An edit adds a day, removes one or changes its
// stage, so this is the Levenshtein distance.
//
// The usual table has a row for each day of one sequence and a column for each day of the other.
// Neighboring cells differ by at most 1, so Myers's bit-vector algorithm (1999) can keep just the
// differences, and work out 64 rows at once.
part proofs/distance

import ./steps { Stage }

const block_rows = 64

// The textbook's definition, which claims use in place of the code below.
pub spec fn fewest_edits(a: [Stage], b: [Stage]) -> Int {
  claim result >= 0 and (result == 0) == (a == b)
  claim result >= (a.size - b.size).abs()

  proof length_takes_edits(a, b, a.size, b.size)
  proof diagonal_is_zero(a, b, min(a.size, b.size))

  cell(a, b, a.size, b.size)
}

// The fewest edits that turn `a` into a beginning of `b`, which has from none to `most` of its
// days.
pub spec fn fewest_to_beginning(a: [Stage], b: [Stage], most: Int) -> Int {
  claim max(a.size - max(most, 0), 0) <= result <= a.size
  decreases most

  if most <= 0 { return a.size }
  proof length_takes_edits(a, b, a.size, most)
  min(cell(a, b, a.size, most), fewest_to_beginning(a, b, most - 1))
}

// The fewest edits that turn the first `row` days of `a` into the first `column` days of `b`.
pub spec fn cell(a: [Stage], b: [Stage], row: Int, column: Int) -> Int {
  decreases row + column

  if row <= 0 or column <= 0 { return max(row, 0) + max(column, 0) }
  changing = cell(a, b, row - 1, column - 1)
    + if a.get(row - 1) == b.get(column - 1) { 0 } else { 1 }
  removing = cell(a, b, row - 1, column) + 1
  adding = cell(a, b, row, column - 1) + 1
  min(changing, min(removing, adding))
}

pub fn edits(a: [Stage], b: [Stage]) -> Size {
  claim result == fewest_edits(a, b)

  (long, short) = without_shared_ends(a, b)
  if short.is_empty() { return long.size }

  deltas = last_row_deltas(long, short)
  proof row_adds_up(deltas, long, short, short.size)
  long.size + deltas.sum(delta => Int(delta))
}

// Returns the fewest edits between `a` and any beginning of `b`.
pub fn edits_to_beginning(a: [Stage], b: [Stage]) -> Size {
  claim result == fewest_to_beginning(a, b, b.size)

  // A beginning that's over twice as long as `a` takes more edits than an empty one.
  end = min(b.size, 2 * a.size)
  start = shared_start(a, b[..end])
  (rows, columns) = (a[start..], b[start..end])

  // The table's last row has the edits to each beginning.
  var count: Int = rows.size, fewest: Int = rows.size
  for column, delta in last_row_deltas(rows, columns) {
    invariant count == cell(rows, columns, rows.size, column)
    invariant fewest == fewest_to_beginning(rows, columns, column)

    count += delta
    fewest = min(fewest, count)
  }

  proof beginnings_skip_shared_start(a, b, start, end, end - start)
  proof long_beginnings_are_no_nearer(a, b, end, b.size)
  fewest
}

// Counts the days that both begin with.
fn shared_start(a: [Stage], b: [Stage]) -> Size {
  claim result <= min(a.size, b.size) and every at in 0..result { a[at] == b[at] }

  var start = 0
  while start < a.size and start < b.size and a[start] == b[start] { start += 1 }
  start
}

// Days that both begin or end with need no edit. Returns the longer remainder first.
fn without_shared_ends(a: [Stage], b: [Stage]) -> ([Stage], [Stage]) {
  claim fewest_edits(result.0, result.1) == fewest_edits(a, b)

  start = shared_start(a, b)
  var a_end = a.size, b_end = b.size
  while start < a_end and start < b_end and a[a_end - 1] == b[b_end - 1] {
    invariant cell(a, b, a_end, b_end) == fewest_edits(a, b)

    proof neighbors_are_close(a, b, a_end - 1, b_end - 1)
    a_end -= 1
    b_end -= 1
  }

  proof shared_start_is_free(a, b, start, a_end, b_end, a_end - start, b_end - start)
  proof is_symmetric(a[start..a_end], b[start..b_end], a_end - start, b_end - start)
  if a_end >= b_end {
    (a[start..a_end], b[start..b_end])
  } else {
    (b[start..b_end], a[start..a_end])
  }
}

// Returns how much each cell of the table's last row exceeds the one on its left.
fn last_row_deltas(rows: [Stage], columns: [Stage]) -> List<i8> {
  claim is_row(result, rows, columns, rows.size)

  var deltas = List.filled(columns.size, i8(1)), top: Size = 0
  while top < rows.size {
    bottom = min(top + block_rows, rows.size)
    advance(rows, top, bottom, columns, edit deltas)
    top = bottom
  }

  deltas
}

// Moves `deltas` down from row `top` to row `bottom`.
fn advance(rows: [Stage], top: Size, bottom: Size, columns: [Stage], edit deltas: [i8]) {
  require top < bottom <= min(top + block_rows, rows.size), deltas.size == columns.size
  proved require is_row(deltas, rows, columns, top)
  claim is_row(deltas, rows, columns, bottom)

  rows_in_stage = rows_by_stage(rows[top..bottom])
  last_row = bottom - top - 1
  var above = Differences { plus: ~u64(0), minus: 0 }
  for column, stage in columns {
    // `above` holds the table's current column. The deltas on its left have moved down to the
    // block's last row, and the rest are still above the block.
    invariant is_column(above, rows, columns, top, bottom, column)
      and (every at in 0..column { deltas[at] == across(rows, columns, bottom, at) })
      and every at in column..columns.size { deltas[at] == across(rows, columns, top, at) }

    matches = rows_in_stage[Int(stage)]
    proof neighbors_are_close(rows, columns, top, column)
    (left, next) = next_column(above, matches, deltas[column])
    proof column_follows(rows, columns, top, column, bottom - top, above, matches, left, next)
    deltas[column] = left.at(last_row)
    above = next
  }
}

// Returns a mask for each stage, with a bit for each day of `block` that's in it.
inline fn rows_by_stage(block: [Stage]) -> [u64; Stage.all.size] {
  require block.size <= block_rows
  claim every stage: Stage {
    every row in 0..block.size { has_bit(result[Int(stage)], row) == (block[row] == stage) }
  }

  var masks = [u64(0); Stage.all.size]
  for row, stage in block {
    invariant every other: Stage {
      every at in 0..block_rows {
        has_bit(masks[Int(other)], at) == (at < row and block[at] == other)
      }
    }

    masks[Int(stage)] |= u64(1) << row
  }

  masks
}

// For 64 cells of a column, which are 1 more than a neighbor, and which are 1 less.
data Differences { plus: u64, minus: u64 }

inline fn Differences.at(self, row: Int) -> i8 {
  require 0 <= row < block_rows

  i8((@plus >> row) & 1) - i8((@minus >> row) & 1)
}

// `above` compares a column's cells with those above them. Returns how the next column's compare
// with those on their left, and with those above them. `matches` has the rows in that column's
// stage, and `entering` is how its cell just above the block compares with the one on the left.
inline fn next_column(
  above: Differences,
  matches: u64,
  entering: i8,
) -> (Differences, Differences) {
  proved require above.plus & above.minus == 0, -1 <= entering <= 1
  claim result.1.plus & result.1.minus == 0
  claim every row in 0..64 {
    follows_rule(above, matches, entering, result.0, result.1, row)
  } by bits

  entering_plus = u64(entering > 0)
  entering_minus = u64(entering < 0)

  // These cells equal their neighbor up and to the left. The sum's carry runs down the column.
  free = matches | entering_minus
  diagonal = (((free & above.plus) +% above.plus) ^ above.plus) | free | above.minus
  left = Differences { plus: above.minus | ~(diagonal | above.plus), minus: above.plus & diagonal }

  shifted_plus = (left.plus <<% 1) | entering_plus
  shifted_minus = (left.minus <<% 1) | entering_minus
  plus = shifted_minus | ~(diagonal | shifted_plus)
  (left, Differences { plus, minus: shifted_plus & diagonal })
}
