// Settles whether the log is read from the top or from the bottom, which only matters for a tie.
import ./office_log { Entry }

pub table Order | label: Str {
  oldest_first  | "oldest-first"
  newest_first  | "newest-first"
}

// The command line would otherwise take oldest_first and newest_first too.
pub Order is Shown, FromText {
  misfit = "must be oldest-first or newest-first"
  fn text(self) -> Text { @label }
  fn read(text: Str) -> Order? { Order.all.first_where(order => order.label == text) }
}

// Leaves the later step of each tie below the earlier one.
pub fn put_oldest_first(edit entries: List<Entry>, order: Order?) {
  claim identical(
    entries,
    if order == :newest_first { (old entries).reversed() } else { old entries },
  )

  if order == :newest_first { entries.reverse() }
}
