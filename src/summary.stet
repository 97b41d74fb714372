// The numbers that describe a set of letters.
import ./history { History }
import ./steps { Stage }

pub type Percent = Int where 1 <= it <= 100

// Returns the least figure that at least `percent` of them don't exceed.
pub fn percentile(sorted: [Int], percent: Percent) -> Int {
  require not sorted.is_empty()
  proved require sorted.is_sorted()
  claim sorted.count(figure => figure < result) * 100 < percent * sorted.size
  claim sorted.count(figure => figure <= result) * 100 >= percent * sorted.size

  sorted[(sorted.size * percent).ceil_div(100) - 1]
}

// Returns the fewest working days within which `percent` of the sent letters were sent. An open
// letter has no such time yet, so it counts on neither side.
pub fn days_to_send(letters: [History], percent: Percent) -> Int? {
  spec sent = letters.count(letter => not letter.is_open)
  claim (result is none) == (sent == 0)
  claim if result is some(days) {
    sent_within(letters, days - 1) * 100 < percent * sent <= sent_within(letters, days) * 100
  }

  times = sorted_times(letters)
  if times.is_empty() { none } else { percentile(times, percent) }
}

// Returns the days that each sent letter took. A `filter` would copy their whole histories.
fn sorted_times(letters: [History]) -> List<Int> {
  claim result.is_sorted() and result.size == letters.count(letter => not letter.is_open)
  claim every days: Int {
    result.count(time => time <= days) == sent_within(letters, days)
  }

  var times = List<Int>()
  for letter in letters {
    if not letter.is_open { times.push(letter.days.size) }
  }

  times.sort_by_int(time => time)
  times
}

spec fn sent_within(letters: [History], days: Int) -> Int {
  letters.count(letter => not letter.is_open and letter.days.size <= days)
}

// Where a letter is, some working days after it arrived. The log doesn't yet say for an open letter
// that's younger than that.
pub type Whereabouts = at(Stage) | sent | not_yet_known

pub fn whereabouts(letter: History, day: Size) -> Whereabouts {
  // An open letter is never shown as sent.
  claim (result == :sent) == (not letter.is_open and day >= letter.days.size)
  claim (result == :not_yet_known) == (letter.is_open and day >= letter.days.size)
  claim if day < letter.days.size { result == :at(letter.days[day]) }

  if letter.days.get(day) is some(stage) { return :at(stage) }
  if letter.is_open { :not_yet_known } else { :sent }
}

// Counts the letters that are in `place` on each of their first `days` days.
pub fn census(letters: [History], place: Whereabouts, days: Size) -> List<Int> {
  claim result.size == days
  claim every day in 0..days { result[day] == count_in(letters, place, day) }

  // The letters that are shown as sent are just those that the completion times count.
  claim if place == :sent {
    every day in 0..days { result[day] == sent_within(letters, day) }
  }

  // A letter stays put once its history ends, so a short one isn't followed along a long scale.
  var counts = List.filled(days, 0), ending = List.filled(days, 0)
  for at, letter in letters {
    invariant every day in 0..days {
      counts[day] + ending[..=day].sum() == count_in(letters[..at], place, day)
    }

    end = min(letter.days.size, days)
    for day in 0..end { counts[day] += Int(whereabouts(letter, day) == place) }
    if end < days and whereabouts(letter, end) == place { ending[end] += 1 }
  }

  var ended = 0
  for day, count in ending {
    ended += count
    counts[day] += ended
  }

  counts
}

spec fn count_in(letters: [History], place: Whereabouts, day: Size) -> Int {
  letters.count(letter => whereabouts(letter, day) == place)
}
