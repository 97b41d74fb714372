import tasks
import ./examples { Drawn, histories_from, histories_of, history_of }

// Writes each family as its representative and then its members.
fn grouped(codes: Str, count: Int, pool_size: Int = 100) -> List<Text> {
  histories = histories_of(codes)
  group(histories, count, pool_size).map(family => {
    members = family.members.map(letter => histories[letter].letter).join(" ")
    "{histories[family.representative].letter}: {members}"
  })
}

test "letters on the same route make a family, around the one in the middle" {
  expect grouped("dlllls ds wwwwd dllls dds wwwwwd ddds dllllls wwwwwwd", 3)
    == ["dds: ds dds ddds", "wwwwwd: wwwwd wwwwwd wwwwwwd", "dlllls: dlllls dllls dllllls"]
}

test "identical histories are never split, and a sent letter represents them" {
  expect grouped("ds+ ds ds", 6) == ["ds: ds+ ds ds"]
}

test "a common history outweighs several rare ones" {
  expect grouped("d d d d ddd dddd ddddd", 1) == ["d: d d d d ddd dddd ddddd"]
}

test "a small pool still finds the routes" {
  expect grouped("ds dds dds ddds wwwwd wwwwwd wwwwwd wwwwwwd", 2, pool_size: 2)
    == ["dds: ds dds dds ddds", "wwwwwd: wwwwd wwwwwd wwwwwd wwwwwwd"]
}

test "a common history isn't lost behind a commoner one that begins as it does" {
  rare = "wd wdd wddd wdddd wl wll wlll"
  found = grouped("{rare} {"ds ".repeat(9)} {"dssssssss ".repeat(8)}", 3, pool_size: 4)
  expect found.has("dssssssss:{" dssssssss".repeat(8)}")
}

test "each letter is in one family, that of a nearest representative" (
  first: Drawn,
  rest: List<Drawn>,
) {
  histories = histories_from(first, rest)
  count = each(1, 3)
  found = group(histories, count, pool_size: each(2, 100))
  expect found.size == min(count, Set.of(histories.map(history => history.days)).size)
  expect found.flat_map(family => family.members).sorted() == List.filled_by(histories.size, i => i)

  for family in found {
    expect family.members.has(family.representative)
    for member in family.members {
      days = histories[member].days
      own = edits(days, histories[family.representative].days)
      expect found.all(other => own <= edits(days, histories[other.representative].days))
    }
  }
}

type Scale = Int where 0 <= it <= 10

test "every letter is counted in the pool, and few under a history that isn't theirs" (
  first: Scale,
  rest: List<Scale>,
) {
  weights = ([first] + rest).map(scale => Int(2).pow(scale))
  candidates = List.filled_by(weights.size, at => Candidate { letter: at, weight: weights[at] })
  limit = each(1, 2, 3, 7, 20)
  pool = condense(candidates, limit)
  expect pool.sum(kept => kept.weight) == weights.sum()
  expect pool.all(kept => 0 <= (kept.weight - weights[kept.letter]) * limit < weights.sum())
}

test "a letter of any length adds little to the time that each of the others takes" {
  days = each("w", "d", "l", "s", "r").repeat(250_000)
  forgotten = history_of(each(days, "{days}+", "dd{days}s"))
  histories = histories_of("wddddlllllllls wddsssssssssrs ".repeat(15_000)) + [forgotten]
  count = each(2, 3)
  found = tasks.isolated(limits: tasks.Limits { cpu: :total(1s) }, () => group(histories, count))
  expect found[count - 1].members == [30_000]
}

test "so do a hundred of the longest that a log may have, each with its own family" {
  longest = List.filled_by(100, at => history_of("{"l".repeat(at)}{"r".repeat(2609 - at)}+"))
  histories = histories_of("wddddlllllllls wddsssssssssrs ".repeat(15_000)) + longest
  found = tasks.isolated(limits: tasks.Limits { cpu: :total(1s) }, () => group(histories, 102))
  expect found[2..].all(family => family.members.size == 1)
}
