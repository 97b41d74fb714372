import random

// The textbook's table, a row at a time.
fn plain_last_row(a: [Stage], b: [Stage]) -> List<Int> {
  var above = List.filled_by(b.size + 1, column => column)
  for row, from in a {
    var cells: List<Int> = [row + 1]
    for column, to in b {
      changed = above[column] + Int(from != to)
      cells.push(min(changed, min(above[column + 1], cells[column]) + 1))
    }

    above = cells
  }

  above
}

fn plain_edits(a: [Stage], b: [Stage]) -> Int { plain_last_row(a, b)[b.size] }

test "adding, removing or changing a day is one edit" {
  expect edits([:drafting, :signature], [:drafting, :signature]) == 0
  expect edits([:drafting, :signature], [:drafting, :rework, :signature]) == 1
  expect edits([:drafting, :rework, :signature], [:rework, :signature]) == 1
  expect edits([:drafting, :signature], [:drafting, :rework]) == 1
  expect edits([:drafting, :signature], [:signature, :drafting]) == 2
  expect edits([], [:waiting, :waiting]) == 2
}

test "it agrees with the plain table" (a: List<Stage>, b: List<Stage>) {
  expect edits(a, b) == plain_edits(a, b)
}

test "the nearest beginning may have none of the days, some or all" {
  whole: List<Stage> = [:drafting, :legal_review, :signature, :rework, :signature]
  expect edits_to_beginning(whole[..each(0..=5)], whole) == 0
  expect edits_to_beginning([:waiting], []) == 1
  expect edits_to_beginning([:waiting, :waiting], whole) == 2
  expect edits_to_beginning([:legal_review, :signature, :rework], whole) == 1
  expect edits_to_beginning(whole + [:rework, :rework], whole) == 2
}

test "it agrees with trying every beginning" (shared: List<Stage>, a: List<Stage>, b: List<Stage>) {
  (days, whole) = (shared.first_items(5) + a.first_items(20), shared.first_items(5) + b)
  counts = List.filled_by(whole.size + 1, end => edits(days, whole[..end]))
  expect edits_to_beginning(days, whole) == counts.min()
}

test "it agrees on long histories, at the edges of the blocks" {
  longest_stay = each(1, 6, 80)
  sizes = [1, 63, 64, 65, 128, 129, 200]
  var rng = random.new(each(0..4)), histories = List<List<Stage>>()
  for size in sizes {
    var days = List<Stage>()
    while days.size < size {
      days.grow_by(1 + rng.below(longest_stay), Stage.all[rng.below(5)])
    }

    days.truncate(size)
    histories.push(days)
  }

  for a in histories {
    for b in histories {
      plain = plain_last_row(a, b)
      expect edits(a, b) == plain[b.size]
      expect edits_to_beginning(a, b) == plain.min()
    }
  }
}
