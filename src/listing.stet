// Lists the letters as CSV, for a spreadsheet.
import csv
import ./comparison { edits_between }
import ./families { Family }
import ./history { History }

pub fn write(histories: [History], families: [Family]) -> Text {
  var out = csv.Writer.for_people(',', line_ending: :lf)
  out.write_row([
    "letter", "family", "representative", "edits", "status", "days_to_send", "history",
  ])
  for index, family in families {
    representative = histories[family.representative]
    for member in family.members {
      history = histories[member]
      out.write_row([
        history.letter,
        "{index + 1}",
        representative.letter,
        "{edits_between(history, representative)}",
        if history.is_open { "open" } else { "sent" },
        if history.is_open { "" } else { "{history.days.size}" },
        history.in_words(),
      ])
    }
  }

  out.take_text()
}
