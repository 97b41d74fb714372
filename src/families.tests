import random
import tasks
import ./comparison { edits_between }
import ./distance { edits }
import ./examples { Drawn, histories_from, histories_of, history_of }
import ./steps { Stage }

// Writes each family as its representative and then its members.
fn grouped(codes: Str, count: Int, min_size: Int = 1, pool_size: Int = 100) -> List<Text> {
  histories = histories_of(codes)
  group(histories, count, min_size, pool_size).map(family => {
    "{histories[family.representative].letter}: {members_of(histories, family)}"
  })
}

fn members_of(histories: [History], family: Family) -> Text {
  family.members.map(letter => histories[letter].letter).join(" ")
}

test "letters on the same route make a family, around the one in the middle" {
  expect grouped("dlllls ds wwwwd dllls dds wwwwwd ddds dllllls wwwwwwd", 3)
    == ["dds: ds dds ddds", "wwwwwd: wwwwd wwwwwd wwwwwwd", "dlllls: dlllls dllls dllllls"]
}

test "identical histories are never split, and a sent letter represents them" {
  expect grouped("ds+ ds ds", 6) == ["ds: ds+ ds ds"]
}

test "open letters represent no family, however many or odd they are" {
  expect grouped("ds rrrrr+ rrrrr+ rrrrr+ dlls", 6) == ["ds: ds rrrrr+ rrrrr+ rrrrr+", "dlls: dlls"]
}

test "an open letter joins the family that it's on the way to" {
  expect grouped("ds ds dlllllls dl+", 2) == ["ds: ds ds", "dlllllls: dlllllls dl+"]
}

test "an open letter's tie goes to the most sent letters, and then to the lower number" {
  expect grouped("ds dls dls d+", 2) == ["ds: ds", "dls: dls dls d+"]
  expect grouped("ds dls d+", 2) == ["ds: ds d+", "dls: dls"]
  expect grouped("ds dls dl+ dl+ d+", 2) == ["ds: ds d+", "dls: dls dl+ dl+"]
}

test "a sent letter's tie goes to the lower number, whichever family is larger" {
  expect grouped("d d d dd ddd ddd ddd ddd", 2) == ["d: d d d dd", "ddd: ddd ddd ddd ddd"]
}

test "until a letter is sent, whole histories are compared" {
  expect grouped("ds+ ds+ dlllls+ dlllls+ dl+", 2)
    == ["ds+: ds+ ds+ dl+", "dlllls+: dlllls+ dlllls+"]
}

test "a common history outweighs several rare ones" {
  expect grouped("d d d d ddd dddd ddddd", 1) == ["d: d d d d ddd dddd ddddd"]
}

test "a small pool still finds the routes" {
  codes = "ds dds dds ddds wwwwd wwwwwd wwwwwd wwwwwwd"
  expect grouped(codes, 2, pool_size: 4)
    == ["dds: ds dds dds ddds", "wwwwwd: wwwwd wwwwwd wwwwwd wwwwwwd"]

  // In a pool of two, no history has a fair share, so any may win its route's place.
  histories = histories_of(codes)
  expect group(histories, 2, pool_size: 2).map(family => members_of(histories, family))
    == ["ds dds dds ddds", "wwwwd wwwwwd wwwwwd wwwwwwd"]
}

test "a common history isn't lost behind a commoner one that begins as it does" {
  rare = "wd wdd wddd wdddd wl wll wlll"
  found = grouped("{rare} {"ds ".repeat(9)} {"dssssssss ".repeat(8)}", 3, pool_size: 4)
  expect found.has("dssssssss:{" dssssssss".repeat(8)}")
}

// One letter in `one_in` spends 40 to 60 more days in `stage`, after that many of its usual stays.
// If it's already in that stage, the detour is only a longer stay.
data Detour { stage: Stage, after: Stays, one_in: Rarity }
type Stays = Int where 0 <= it <= 4
type Rarity = Int where 2 <= it <= 20
type Spread = Int where 1 <= it <= 4

// Each usual stay lasts up to `spread` days, so the usual histories may be few and very common.
fn with_detour(detour: Detour, spread: Spread, seed: Int) -> List<History> {
  var rng = random.new(seed), histories = List<History>()
  for letter in 0..3000 {
    var stays = List<Text>()
    for initial in ["w", "d", "l", "s"] { stays.push(initial.repeat(rng.between(1, spread))) }
    if letter % detour.one_in == 0 {
      stays.insert(detour.after, detour.stage.label[..1].repeat(rng.between(40, 60)))
    }

    histories.push(history_of(stays.join("")))
  }

  histories
}

test "a common route has families of its own, though few of its letters share a history" (
  detour: Detour,
  spread: Spread,
  seed: Int,
) {
  histories = with_detour(detour, spread, seed)
  for family in group(histories, each(2, 6), pool_size: 60) {
    on_detour = family.members.count(letter => letter % detour.one_in == 0)
    expect on_detour == 0 or on_detour == family.members.size
  }
}

test "each letter is in one family, that of a nearest representative" (
  first: Drawn,
  rest: List<Drawn>,
) {
  histories = histories_from(first, rest)
  count = each(1, 3)
  found = group(histories, count, pool_size: each(2, 100))
  sent = histories.filter(history => not history.is_open)
  distinct = Set.of((if sent.is_empty() { histories } else { sent }).map(history => history.days))
  expect found.size == min(count, distinct.size)
  expect found.flat_map(family => family.members).sorted() == List.filled_by(histories.size, i => i)

  for number, family in found {
    expect family.members.has(family.representative)
    for member in family.members {
      days = histories[member].days
      best = found.find_min_by(other => {
        whole = histories[other.representative].days
        if sent.is_empty() or not histories[member].is_open { return (Int(edits(days, whole)), 0) }
        counts = List.filled_by(whole.size + 1, end => Int(edits(days, whole[..end])))
        (counts.sorted()[0], -other.members.count(letter => not histories[letter].is_open))
      })

      expect best == number
    }
  }
}

// Names each family's representative and its sent letters.
fn sent_families(histories: [History], families: [Family]) -> List<(Text, List<Text>)> {
  families.map(family => {
    sent = family.members.filter(letter => not histories[letter].is_open)
    (
      copy histories[family.representative].letter,
      sent.map(letter => copy histories[letter].letter),
    )
  })
}

test "open letters change no representative, and no sent letter's family" (
  first: Drawn,
  rest: List<Drawn>,
) {
  histories = histories_from(Drawn { ..first, is_open: false }, rest).reversed()
  sent = histories.filter(history => not history.is_open)
  (count, min_size, pool_size) = (each(1, 3), each(1, 2, 3), each(2, 4, 100))
  expect sent_families(histories, group(histories, count, min_size, pool_size))
    == sent_families(sent, group(sent, count, min_size, pool_size))
}

test "a family that's too small is dissolved, and one that's just large enough stays" {
  expect grouped("ds ds drs llllls llllls", 6, min_size: 2)
    == ["ds: ds ds drs", "llllls: llllls llllls"]
}

test "the higher of two equally small families goes first, and may save the other" {
  expect grouped("d d d lll llll", 6, min_size: 2) == ["d: d d d", "lll: lll llll"]
}

test "the smallest family goes first, and not the last that's too small" {
  expect grouped("d d d lll llll llll", 6, min_size: 3) == ["d: d d d", "llll: lll llll llll"]
}

test "a dissolved family's letters may part ways" {
  codes = "ddd ddd ddd lll lll lll drrrr lrrrr"
  expect grouped(codes, 3)[2] == "drrrr: drrrr lrrrr"
  expect grouped(codes, 3, min_size: 3) == ["ddd: ddd ddd ddd drrrr", "lll: lll lll lll lrrrr"]
}

test "the last family stays, however small it is" {
  expect grouped("d ll ll rrr", 6, min_size: each(5, Int.max_value())) == ["d: d ll ll rrr"]
}

test "open letters save no family, unless none is sent" {
  expect grouped("ds ds rrs rr+ rr+ rr+", 6, min_size: 2) == ["ds: ds ds rrs rr+ rr+ rr+"]
  expect grouped("ds+ ds+ drs+ rrr+ rrr+", 6, min_size: 2)
    == ["ds+: ds+ ds+ drs+", "rrr+: rrr+ rrr+"]
}

test "an open letter's tie goes by the sent letters that families end up with" {
  codes = "ds ds dlll dlll dllll d+"
  expect grouped(codes, 6)[0] == "ds: ds ds d+"
  expect grouped(codes, 6, min_size: 2) == ["ds: ds ds", "dlll: dlll dlll dllll d+"]
}

// The slow model: each time that a family is dissolved, every letter is placed afresh.
fn dissolve_slowly(
  histories: [History],
  take representatives: List<Int>,
  min_size: Int,
) -> List<Family> {
  is_any_sent = histories.any(history => not history.is_open)
  letters = List.filled_by(histories.size, letter => letter)
  counted = letters.filter(letter => not (is_any_sent and histories[letter].is_open))
  loop {
    unfavored = representatives.map(_ => 0)
    homes = counted.map(letter => best_place(histories, representatives, unfavored, letter))
    sizes = List.filled_by(representatives.size, at => Int(homes.count(home => home == at)))
    smallest = List.filled_by(sizes.size, at => (sizes[at], -at)).sorted()[0]
    if sizes.size > 1 and smallest.0 < min_size {
      _ = representatives.remove(-smallest.1)
      continue
    }

    return List.filled_by(representatives.size, at => Family {
      representative: representatives[at],
      members: letters.filter(letter => {
        favors = if counted.has(letter) { unfavored } else { sizes }
        best_place(histories, representatives, favors, letter) == at
      }),
    })
  }
}

fn best_place(histories: [History], representatives: [Int], favors: [Int], letter: Int) -> Int {
  ranks = List.filled_by(representatives.size, at => {
    (edits_between(histories[letter], histories[representatives[at]]), -favors[at], at)
  })

  ranks.sorted()[0].2
}

test "dissolving gives what placing every letter afresh would" (first: Drawn, rest: List<Drawn>) {
  // Short histories often repeat and tie.
  most_days = each(2, 4)
  histories = histories_from(first, rest.map(drawn => {
    Drawn { ..drawn, rest: drawn.rest.first_items(most_days - 1) }
  }))

  (count, min_size) = (each(3, 8), each(1, 2, 3, 5))
  representatives = group(histories, count).map(family => family.representative)
  found = group(histories, count, min_size)
  expect found == dissolve_slowly(histories, representatives, min_size)
  expect found.size == 1 or found.all(family => family.members.size >= min_size)
}

test "a letter of any length adds little to the time that each of the others takes" {
  days = each("w", "d", "l", "s", "r").repeat(250_000)
  forgotten = history_of(each(days, "{days}+", "dd{days}s"))
  histories = histories_of("wddddlllllllls wddsssssssssrs ".repeat(15_000)) + [forgotten]
  count = each(2, 3)
  found = tasks.isolated(limits: tasks.Limits { cpu: :total(1s) }, () => group(histories, count))
  if forgotten.is_open {
    expect found.size == 2 and found.all(family => family.representative != 30_000)
  } else {
    expect found[count - 1].members == [30_000]
  }
}

test "so do a hundred of the longest that a log may have, each with its own family" {
  end = each("", "+")
  longest = List.filled_by(100, at => history_of("{"l".repeat(at)}{"r".repeat(2609 - at)}{end}"))
  histories = histories_of("wddddlllllllls{end} wddsssssssssrs{end} ".repeat(15_000)) + longest
  found = tasks.isolated(limits: tasks.Limits { cpu: :total(1s) }, () => group(histories, 102))
  expect found[2..].all(family => family.members.size == 1)
}

test "a young open letter is only compared with the beginning of a very long representative" {
  longest = history_of("l".repeat(250_000))
  histories = histories_of("wddddlllllllls+ wddsssssssssrs ".repeat(15_000)) + [longest]
  found = tasks.isolated(limits: tasks.Limits { cpu: :total(1s) }, () => group(histories, 2))
  expect found[1].members.size == 15_001
}
