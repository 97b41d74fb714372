import ./examples { date }

test "a weekend counts as the Monday after it" {
  calendar = Calendar()
  friday = calendar.day_of(date("2024-03-01"))
  expect calendar.day_of(date(each("2024-03-02", "2024-03-03", "2024-03-04"))) == friday + 1
  expect calendar.last_day_by(date(each("2024-03-01", "2024-03-02", "2024-03-03"))) == friday
}

type Offset = Int where 0 <= it <= 30

test "the numbers agree with a walk through the dates" (holiday_offsets: List<Offset>) {
  first = date(each("0001-01-01", "1969-12-20", "2024-02-15", "9999-11-20"))
  after = first.through(first.plus_days(30) else panic("in range"))
  holidays = holiday_offsets.map(offset => after[offset])
  calendar = Calendar(holidays)
  var next = calendar.day_of(first)
  for day in after {
    expect calendar.day_of(day) == next
    if day.weekday() is not 6 | 7 and not holidays.has(day) { next += 1 }
    expect calendar.last_day_by(day) == next - 1
  }
}

test "a list of holidays may have comments and blank lines" {
  expect Calendar(parse_holidays("# Closed\n2024-12-26\n\n 2024-12-25 # Christmas\r\n")).holidays
    == [date("2024-12-25"), date("2024-12-26")]
  expect parse_holidays("2024-12-25\nBoxing Day") fails InvalidHoliday { line: 2 }
}

test "a comment doesn't hide the holidays after it, where lines end in CR alone" {
  expect parse_holidays("2024-12-25 # Christmas\r2024-12-26\r").size == 2
}

test "every holiday is read, and a bad line named, however lines end" (offsets: List<Offset>) {
  (ending, comment) = (each("\n", "\r\n", "\r"), each("", " # closed"))
  holidays = offsets.map(offset => date("2024-12-01").plus_days(offset) else panic("in range"))
  text = "{each("", "\u{feff}")}# Holidays{ending}"
    + holidays.map(day => "{day}{comment}{ending}").join("")
  expect parse_holidays(text) == holidays
  expect refused_line("{text}soon") == holidays.size + 2
}

fn refused_line(text: Str) -> Int? {
  _ = parse_holidays(text) catch e { return e.line }
  none
}
