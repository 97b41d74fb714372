// Numbers the office's working days, so that a span of them is a subtraction.
import time { Date }

// The office works from Monday to Friday, apart from its holidays.
pub type Calendar {
  // These are sorted and distinct. One that falls on a weekend is left out, as it costs no day.
  holidays: List<Date>,
}

pub type InvalidHoliday { line: Int }

InvalidHoliday is Shown {
  fn text(self) -> LogLine { "line {@line}: expected a date such as 2024-12-25" }
}

pub fn Calendar.new(holidays: [Date] = []) -> Calendar {
  var on_weekdays = holidays.filter(date => date.weekday() <= 5)
  on_weekdays.sort_by(date => date.day_number())
  on_weekdays.dedup()
  Calendar { holidays: on_weekdays }
}

// Reads one holiday from each line. A # begins a comment.
pub fn Calendar.parse(text: Str) -> Calendar {
  var holidays = List<Date>()
  for index, line in text.trim_prefix("\u{feff}").lines() {
    (entry, _) = line.cut('#')
    if entry.is_blank() { continue }
    holidays.push(Date.parse(entry.trim()) else fail InvalidHoliday { line: index + 1 })
  }

  Calendar(holidays)
}

// Returns the number of the working day that `date` counts as, which for a day off is the next one.
pub fn Calendar.day_of(self, date: Date) -> Int { @working_days_before(date.day_number()) }

// Returns the number of the last working day that had begun by `date`.
pub fn Calendar.last_day_by(self, date: Date) -> Int {
  @working_days_before(date.day_number() + 1) - 1
}

fn Calendar.working_days_before(self, day_number: Int) -> Int {
  since_monday = day_number + 3  // Day 0 was a Thursday.
  weekdays = since_monday.floor_div(7) * 5 + min(since_monday.floor_mod(7), 5)
  weekdays - @holidays.partition_point(holiday => holiday.day_number() < day_number)
}
