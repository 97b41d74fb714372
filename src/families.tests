import tasks
import ./examples { Drawn, histories_from, histories_of, history_of }

// Writes each family as its representative and then its members.
fn grouped(codes: Str, count: Int, pool_size: Int = 100) -> List<Text> {
  histories = histories_of(codes)
  group(histories, count, pool_size).map(family => {
    members = family.members.map(letter => histories[letter].letter).join(" ")
    "{histories[family.representative].letter}: {members}"
  })
}

test "letters on the same route make a family, around the one in the middle" {
  expect grouped("dlllls ds wwwwd dllls dds wwwwwd ddds dllllls wwwwwwd", 3)
    == ["dds: ds dds ddds", "wwwwwd: wwwwd wwwwwd wwwwwwd", "dlllls: dlllls dllls dllllls"]
}

test "identical histories are never split, and a sent letter represents them" {
  expect grouped("ds+ ds ds", 6) == ["ds: ds+ ds ds"]
}

test "open letters represent no family, however many or odd they are" {
  expect grouped("ds rrrrr+ rrrrr+ rrrrr+ dlls", 6) == ["ds: ds rrrrr+ rrrrr+ rrrrr+", "dlls: dlls"]
}

test "an open letter joins the family that it's on the way to" {
  expect grouped("ds ds dlllllls dl+", 2) == ["ds: ds ds", "dlllllls: dlllllls dl+"]
}

test "an open letter's tie goes to the most sent letters, and then to the lower number" {
  expect grouped("ds dls dls d+", 2) == ["ds: ds", "dls: dls dls d+"]
  expect grouped("ds dls d+", 2) == ["ds: ds d+", "dls: dls"]
  expect grouped("ds dls dl+ dl+ d+", 2) == ["ds: ds d+", "dls: dls dl+ dl+"]
}

test "a sent letter's tie goes to the lower number, whichever family is larger" {
  expect grouped("d d d dd ddd ddd ddd ddd", 2) == ["d: d d d dd", "ddd: ddd ddd ddd ddd"]
}

test "until a letter is sent, whole histories are compared" {
  expect grouped("ds+ ds+ dlllls+ dlllls+ dl+", 2)
    == ["ds+: ds+ ds+ dl+", "dlllls+: dlllls+ dlllls+"]
}

test "a common history outweighs several rare ones" {
  expect grouped("d d d d ddd dddd ddddd", 1) == ["d: d d d d ddd dddd ddddd"]
}

test "a small pool still finds the routes" {
  expect grouped("ds dds dds ddds wwwwd wwwwwd wwwwwd wwwwwwd", 2, pool_size: 2)
    == ["dds: ds dds dds ddds", "wwwwwd: wwwwd wwwwwd wwwwwd wwwwwwd"]
}

test "a common history isn't lost behind a commoner one that begins as it does" {
  rare = "wd wdd wddd wdddd wl wll wlll"
  found = grouped("{rare} {"ds ".repeat(9)} {"dssssssss ".repeat(8)}", 3, pool_size: 4)
  expect found.has("dssssssss:{" dssssssss".repeat(8)}")
}

test "each letter is in one family, that of a nearest representative" (
  first: Drawn,
  rest: List<Drawn>,
) {
  histories = histories_from(first, rest)
  count = each(1, 3)
  found = group(histories, count, pool_size: each(2, 100))
  sent = histories.filter(history => not history.is_open)
  routes = Set.of((if sent.is_empty() { histories } else { sent }).map(history => history.days))
  expect found.size == min(count, routes.size)
  expect found.flat_map(family => family.members).sorted() == List.filled_by(histories.size, i => i)

  for number, family in found {
    expect family.members.has(family.representative)
    for member in family.members {
      days = histories[member].days
      best = found.find_min_by(other => {
        route = histories[other.representative].days
        if sent.is_empty() or not histories[member].is_open { return (Int(edits(days, route)), 0) }
        counts = List.filled_by(route.size + 1, end => Int(edits(days, route[..end])))
        (counts.sorted()[0], -other.members.count(letter => not histories[letter].is_open))
      })

      expect best == number
    }
  }
}

// Names each family's representative and its sent letters.
fn sent_families(histories: [History], count: Int, pool_size: Int) -> List<(Text, List<Text>)> {
  group(histories, count, pool_size).map(family => {
    sent = family.members.filter(letter => not histories[letter].is_open)
    (
      copy histories[family.representative].letter,
      sent.map(letter => copy histories[letter].letter),
    )
  })
}

test "open letters change no representative, and no sent letter's family" (
  first: Drawn,
  rest: List<Drawn>,
) {
  histories = histories_from(Drawn { ..first, is_open: false }, rest).reversed()
  sent = histories.filter(history => not history.is_open)
  (count, pool_size) = (each(1, 3), each(2, 4, 100))
  expect sent_families(histories, count, pool_size) == sent_families(sent, count, pool_size)
}

type Scale = Int where 0 <= it <= 10

test "every letter is counted in the pool, and few under a history that isn't theirs" (
  first: Scale,
  rest: List<Scale>,
) {
  weights = ([first] + rest).map(scale => Int(2).pow(scale))
  candidates = List.filled_by(weights.size, at => Candidate { letter: at, weight: weights[at] })
  limit = each(1, 2, 3, 7, 20)
  pool = condense(candidates, limit)
  expect pool.sum(kept => kept.weight) == weights.sum()
  expect pool.all(kept => 0 <= (kept.weight - weights[kept.letter]) * limit < weights.sum())
}

test "a letter of any length adds little to the time that each of the others takes" {
  days = each("w", "d", "l", "s", "r").repeat(250_000)
  forgotten = history_of(each(days, "{days}+", "dd{days}s"))
  histories = histories_of("wddddlllllllls wddsssssssssrs ".repeat(15_000)) + [forgotten]
  count = each(2, 3)
  found = tasks.isolated(limits: tasks.Limits { cpu: :total(1s) }, () => group(histories, count))
  if forgotten.is_open {
    expect found.size == 2 and found.all(family => family.representative != 30_000)
  } else {
    expect found[count - 1].members == [30_000]
  }
}

test "so do a hundred of the longest that a log may have, each with its own family" {
  end = each("", "+")
  longest = List.filled_by(100, at => history_of("{"l".repeat(at)}{"r".repeat(2609 - at)}{end}"))
  histories = histories_of("wddddlllllllls{end} wddsssssssssrs{end} ".repeat(15_000)) + longest
  found = tasks.isolated(limits: tasks.Limits { cpu: :total(1s) }, () => group(histories, 102))
  expect found[2..].all(family => family.members.size == 1)
}

test "a young open letter is only compared with the beginning of a very long representative" {
  longest = history_of("l".repeat(250_000))
  histories = histories_of("wddddlllllllls+ wddsssssssssrs ".repeat(15_000)) + [longest]
  found = tasks.isolated(limits: tasks.Limits { cpu: :total(1s) }, () => group(histories, 2))
  expect found[1].members.size == 15_001
}
