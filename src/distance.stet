// Counts the edits between two sequences of days. An edit adds a day, removes one or changes its
// stage, so this is the Levenshtein distance.
//
// The usual table has a row for each day of one sequence and a column for each day of the other.
// Neighboring cells differ by at most 1, so Myers's bit-vector algorithm (1999) can keep just the
// differences, and work out 64 rows at once.
import ./steps { Stage }

const block_rows = 64

pub fn edits(a: [Stage], b: [Stage]) -> Size {
  claim if a == b { result == 0 }

  (long, short) = without_shared_ends(a, b)
  if short.is_empty() { return long.size }

  // How much each cell exceeds the one on its left, in the last row that's been worked out.
  var deltas = List.filled(short.size, i8(1))
  for block in long.chunks(block_rows) { advance(block, short, edit deltas) }

  long.size + deltas.sum(delta => Int(delta))
}

// Days that both begin or end with need no edit. Returns the longer remainder first.
fn without_shared_ends(a: [Stage], b: [Stage]) -> ([Stage], [Stage]) {
  var start = 0, a_end = a.size, b_end = b.size
  while start < a_end and start < b_end and a[start] == b[start] { start += 1 }
  while start < a_end and start < b_end and a[a_end - 1] == b[b_end - 1] {
    a_end -= 1
    b_end -= 1
  }

  if a_end >= b_end {
    (a[start..a_end], b[start..b_end])
  } else {
    (b[start..b_end], a[start..a_end])
  }
}

// Moves `deltas` from the row above `block` to the block's last row.
fn advance(block: [Stage], columns: [Stage], edit deltas: [i8]) {
  require 1 <= block.size <= block_rows, deltas.size == columns.size

  var rows_in_stage = [u64(0); Stage.all.size]
  for row, stage in block { rows_in_stage[Int(stage)] |= u64(1) << row }
  last_row = block.size - 1

  // Each bit says that a cell of the current column is 1 more, or 1 less, than the cell above it.
  var above_plus = ~u64(0), above_minus = u64(0)
  for column, stage in columns {
    entering_plus = u64(deltas[column] > 0)
    entering_minus = u64(deltas[column] < 0)

    // These cells equal their neighbor up and to the left. The sum's carry runs down the column.
    matches = rows_in_stage[Int(stage)] | entering_minus
    diagonal = (((matches & above_plus) +% above_plus) ^ above_plus) | matches | above_minus

    left_plus = above_minus | ~(diagonal | above_plus)
    left_minus = above_plus & diagonal
    deltas[column] = i8((left_plus >> last_row) & 1) - i8((left_minus >> last_row) & 1)

    shifted_plus = (left_plus <<% 1) | entering_plus
    shifted_minus = (left_minus <<% 1) | entering_minus
    above_plus = shifted_minus | ~(diagonal | shifted_plus)
    above_minus = shifted_plus & diagonal
  }
}
