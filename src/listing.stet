// Lists the letters as CSV, for a spreadsheet.
import csv
import ./history { History }

pub fn write(histories: [History]) -> Text {
  var out = csv.Writer.for_people(',', line_ending: :lf)
  out.write_row(["letter", "status", "days_to_send", "history"])
  for history in histories {
    out.write_row([
      history.letter,
      if history.is_open { "open" } else { "sent" },
      if history.is_open { "" } else { "{history.days.size}" },
      history.route(),
    ])
  }

  out.take_text()
}
