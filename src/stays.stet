// Learns from the sent letters how long each stage takes, to tell which open ones are stuck and
// when the rest may go out.
import ./history { History }
import ./steps { Stage }
import ./summary { percentile }

// Fewer figures than this say too little to go by.
const min_figures = 5

// What limits and forecasts need of a sent letter's stay. `days_to_end` counts from the stay's
// first day through the history's last.
pub data SentStay { length: Int, days_to_end: Int }

// The most days that a letter may stay in a stage without being stuck. A stage may have no limit.
pub data Limits { days: Map<Stage, Int> = Map() }

pub data InvalidLimits { problem: Text }

pub type Status = sent | open | stuck

// How many more working days half of such letters took, and 90% of them.
pub data Forecast { half_within: Int, ninety_within: Int }

// Reads lists such as `drafting=5,legal-review=10`, which may name a stage once between them.
pub fn Limits.parse(lists: [Text]) -> Limits {
  var own = Limits {}
  for list in lists {
    for item in list.split(',') {
      (stage, days) = parse_limit(item)
      if own.days.has(stage) {
        fail InvalidLimits { problem: "{stage.option_name()} is named twice" }
      }

      own.days[stage] = days
    }
  }

  own
}

fn parse_limit(item: Str) -> (Stage, Int) {
  (name, digits) = item.cut('=')
  stage = Stage.all.first_where(stage => stage.option_name() == name) else {
    known = Stage.all.map(stage => stage.option_name()).join(", ")
    fail InvalidLimits { problem: "\"{name}\" isn't one of the stages: {known}" }
  }

  if digits?.parse_digits(10) is some(number) and Int.of(number) is some(days) and days >= 1 {
    return (stage, days)
  }

  fail InvalidLimits { problem: "{name} needs a whole number of at least 1, as in {name}=5" }
}

// Returns the sent letters' stays, in a list for each of `Stage.all`.
pub fn of_sent(histories: [History]) -> List<List<SentStay>> {
  var stays = List.filled(Stage.all.size, List<SentStay>())
  for history in histories {
    if history.is_open { continue }
    for stay in history.stays() {
      days_to_end = history.days.size - stay.start
      stays[Int(stay.stage)].push(SentStay { length: stay.length, days_to_end })
    }
  }

  stays
}

// `stays` are as `of_sent` returns them. The office's `own` limits replace those that they suggest.
pub fn limits(stays: [List<SentStay>], own: Limits) -> Limits {
  require stays.size == Stage.all.size
  claim every stage: Stage {
    if own.days.has(stage) {
      result.days.get(stage) == own.days.get(stage)
    } else {
      is_limit(result.days.get(stage), stays[Int(stage)])
    }
  }

  var found = Limits {}
  for stage in Stage.all {
    limit = own.days.get(stage) else usual_limit(stays[Int(stage)])
    if limit is some(days) { found.days[stage] = days }
  }

  found
}

// The limit is the fewest days that at least 90% of the stays don't exceed, if there are five.
spec fn is_limit(limit: Int?, stays: [SentStay]) -> Bool {
  days = limit else return stays.size < 5
  stays.size >= 5
    and stays.count(stay => stay.length < days) * 100 < 90 * stays.size
    and stays.count(stay => stay.length <= days) * 100 >= 90 * stays.size
}

fn usual_limit(stays: [SentStay]) -> Int? {
  claim is_limit(result, stays)

  if stays.size < min_figures { return none }
  var lengths = stays.map(stay => stay.length)
  lengths.sort_by_int(length => length)
  percentile(lengths, 90)
}

// `stays` are all in one stage. Returns a forecast for a letter's first day in it, one for its
// second and so on, for as long as there are enough stays to go by.
pub fn forecasts(stays: [SentStay]) -> List<Forecast> {
  claim every at, forecast in result { is_forecast(forecast, stays, at + 1) }
  claim every day: Int {
    if day > result.size { going_on(stays, day) < 5 }
  }

  // Each day only looks at the stays that lasted so long, so a few very long ones add little time.
  var found = List<Forecast>(), alike = copy stays
  alike.sort_by_int(stay => stay.days_to_end)
  loop {
    invariant every at, forecast in found { is_forecast(forecast, stays, at + 1) }
    invariant is_soonest_first(alike) and count_alike_after(alike, stays, found.size)

    day = found.size + 1
    drop_ended(edit alike, day)
    if alike.size < min_figures { return found }
    found.push(forecast_of(alike, day))
  }
}

// Drops the stays that didn't have this day, or whose histories have none after it.
fn drop_ended(edit stays: List<SentStay>, day: Int) {
  proved require is_soonest_first(stays)
  claim is_soonest_first(stays) and count_alike_after(stays, old stays, day - 1)
  claim every stay in stays { stay.length >= day and stay.days_to_end > day }
  claim stays.size == going_on(stays, day)

  stays.retain(stay => stay.length >= day and stay.days_to_end > day)
}

fn forecast_of(stays: [SentStay], day: Int) -> Forecast {
  proved require stays.size >= min_figures and is_soonest_first(stays)
  proved require every stay in stays { stay.length >= day and stay.days_to_end > day }
  claim is_forecast(result, stays, day)

  counts = stays.map(stay => stay.days_to_end - day)
  (half_within, ninety_within) = (percentile(counts, 50), percentile(counts, 90))
  proof counts_end_within(stays, day, half_within)
  proof counts_end_within(stays, day, ninety_within)
  Forecast { half_within, ninety_within }
}

proof fn counts_end_within(stays: [SentStay], day: Int, more: Int) {
  require every stay in stays { stay.length >= day and stay.days_to_end > day }

  spec counts = stays.map(stay => stay.days_to_end - day)
  claim counts.count(figure => figure <= more) == ending_within(stays, day, more)
  claim counts.count(figure => figure < more) == ending_within(stays, day, more - 1)
}

spec fn is_soonest_first(stays: [SentStay]) -> Bool {
  every later in 0..stays.size {
    every earlier in 0..later { stays[earlier].days_to_end <= stays[later].days_to_end }
  }
}

// For every day after `past`, the two lists give the same counts.
spec fn count_alike_after(a: [SentStay], b: [SentStay], past: Int) -> Bool {
  (every day: Int {
    if day > past { going_on(a, day) == going_on(b, day) }
  })
    and every day: Int {
      every more: Int {
        if day > past { ending_within(a, day, more) == ending_within(b, day, more) }
      }
    }
}

spec fn is_forecast(forecast: Forecast, stays: [SentStay], day: Int) -> Bool {
  total = going_on(stays, day)
  total >= 5
    and ending_within(stays, day, forecast.half_within - 1) * 100 < 50 * total
    and ending_within(stays, day, forecast.half_within) * 100 >= 50 * total
    and ending_within(stays, day, forecast.ninety_within - 1) * 100 < 90 * total
    and ending_within(stays, day, forecast.ninety_within) * 100 >= 90 * total
}

// Counts the stays that had this day, and whose histories have more days after it.
spec fn going_on(stays: [SentStay], day: Int) -> Int {
  stays.count(stay => stay.length >= day and stay.days_to_end - day > 0)
}

spec fn ending_within(stays: [SentStay], day: Int, more: Int) -> Int {
  stays.count(stay => stay.length >= day and 0 < stay.days_to_end - day <= more)
}

// The latest days, more of them than their stage's limit, are all in that stage.
pub spec fn Limits.is_exceeded_by(self, days: [Stage]) -> Bool {
  stage = days.last() else return false
  limit = @days.get(stage) else return false
  limit < days.size and every day in days.size - 1 - limit..days.size { days[day] == stage }
}

pub fn Limits.count_stuck(self, histories: [History]) -> Int {
  histories.count(history => @status(history) == :stuck)
}

pub fn Limits.status(self, history: History) -> Status {
  claim (result == :sent) == not history.is_open
  claim (result == :stuck) == (history.is_open and @is_exceeded_by(history.days))

  if not history.is_open { return :sent }
  stay = history.last_stay()
  if @days.get(stay.stage) is some(limit) and stay.length > limit { :stuck } else { :open }
}
