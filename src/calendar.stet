// Numbers the office's working days, so that a span of them is a subtraction.
import time { Date, epoch_day }

// The office works from Monday to Friday, apart from its holidays.
pub type Calendar {
  // One that falls on a weekend is left out, as it costs no day.
  holidays: List<Date>,
}
  claim every holiday in @holidays { is_weekday(epoch_day(holiday)) }
  claim is_rising(@holidays)

// Claims name a date by its day number. Day 4 was Monday, January 5, 1970.
pub spec fn is_weekday(day: Int) -> Bool { (day - 4).floor_mod(7) < 5 }

pub spec fn Calendar.is_working(self, day: Int) -> Bool {
  is_weekday(day) and not @holidays.any(holiday => epoch_day(holiday) == day)
}

// Counts the working days one by one, leaving out `until`.
pub spec fn Calendar.working_days(self, from: Int, until: Int) -> Int {
  decreases until - from

  if until <= from { 0 } else { @working_days(from, until - 1) + Int(@is_working(until - 1)) }
}

// The numbers that `day_of` and `last_day_by` give.
pub spec fn Calendar.number(self, day: Int) -> Int {
  weekdays_before(day) - @holidays.count(holiday => epoch_day(holiday) < day)
}

pub proof fn numbers_count_working_days(calendar: Calendar, from: Int, until: Int) {
  require from <= until
  claim calendar.number(until) - calendar.number(from) == calendar.working_days(from, until)
  claim calendar.working_days(from, until) >= Int(from < until and calendar.is_working(from))
  decreases until - from

  if from == until { return }
  numbers_count_working_days(calendar, from, until - 1)
  holiday_counts_once(calendar.holidays, until - 1)
}

pub proof fn weeks_have_five_days(calendar: Calendar, from: Int, until: Int) {
  require from <= until
  claim calendar.working_days(from, until) <= (until - from) / 7 * 5 + min((until - from) % 7, 5)

  numbers_count_working_days(calendar, from, until)
}

pub type InvalidHoliday { line: Int }

InvalidHoliday is Shown {
  fn text(self) -> LogLine { "line {@line}: expected a date such as 2024-12-25" }
}

pub fn Calendar.new(holidays: [Date] = []) -> Calendar {
  claim every date: Date {
    result.is_working(epoch_day(date)) == (date.weekday() <= 5 and not holidays.has(date))
  }

  var on_weekdays = holidays.filter(date => date.weekday() <= 5)
  on_weekdays.sort_by(date => date.day_number())
  on_weekdays.dedup()
  prove every date in holidays {
    if date.weekday() <= 5 { on_weekdays.has(date) }
  }

  prove every date: Date { is_weekday(epoch_day(date)) == (date.weekday() <= 5) }
  Calendar { holidays: on_weekdays }
}

// Reads one holiday from each line, which may end in LF, CR LF or CR. A # begins a comment.
pub fn parse_holidays(text: Str) -> List<Date> {
  var holidays = List<Date>()
  for index, line in text.replace("\r\n", "\n").replace("\r", "\n").lines() {
    (entry, _) = line.cut('#')
    if entry.is_blank() { continue }
    holidays.push(Date.parse(entry.trim()) else fail InvalidHoliday { line: index + 1 })
  }

  holidays
}

// Returns the number of the working day that `date` counts as, which for a day off is the next one.
pub fn Calendar.day_of(self, date: Date) -> Int {
  claim result == @number(epoch_day(date))

  @working_days_before(date.day_number())
}

// Returns the number of the last working day that had begun by `date`.
pub fn Calendar.last_day_by(self, date: Date) -> Int {
  claim result == @number(epoch_day(date) + 1) - 1

  @working_days_before(date.day_number() + 1) - 1
}

fn Calendar.working_days_before(self, day_number: Int) -> Int {
  claim result == @number(day_number)

  since_monday = day_number + 3  // Day 0 was a Thursday.
  weekdays = since_monday.floor_div(7) * 5 + min(since_monday.floor_mod(7), 5)
  weekdays - @holidays.partition_point(holiday => holiday.day_number() < day_number)
}

spec fn weekdays_before(day: Int) -> Int {
  (day + 3).floor_div(7) * 5 + min((day + 3).floor_mod(7), 5)
}

spec fn is_rising(dates: [Date]) -> Bool {
  every later in 0..dates.size {
    every earlier in 0..later { epoch_day(dates[earlier]) < epoch_day(dates[later]) }
  }
}

proof fn holiday_counts_once(holidays: [Date], day: Int) {
  require is_rising(holidays)
  claim holidays.count(holiday => epoch_day(holiday) < day + 1)
    == holidays.count(holiday => epoch_day(holiday) < day)
      + Int(holidays.any(holiday => epoch_day(holiday) == day))

  if holidays.size > 0 { holiday_counts_once(holidays[..holidays.size - 1], day) }
}
