// Draws a family's card: its counts, its representative, and its stages day by day.
import markup
import unicode
import ./drawing { box, label, px }
import ./history { History }
import ./layout { Axis, Reach, Row, card_height }
import ./stack
import ./stays { Limits }
import ./steps { Stage }
import ./summary { Whereabouts }

pub const left = 892.0
pub const width = 500.0
pub const sent_color = "#efede6"
pub const unknown_fill = "url(#unknown)"

// The hatching for the days that open letters haven't lived yet.
pub const patterns: Html = """
  <defs><pattern id="unknown" width="4" height="4" patternUnits="userSpaceOnUse" patternTransform="rotate(45)"><rect width="4" height="4" fill="#fff"/><rect width="1.2" height="4" fill="#667080"/></pattern></defs>

  """

const padding = 14.0
const plot_height = 58.0

// The plot has its labels, such as "100%", on its left, and room for an arrowhead on its right.
const percent_labels_width = 32.0
const plot_left = left + padding + percent_labels_width
const plot_width = width - 2.0 * padding - percent_labels_width - drawing.arrowhead_width

pub data Card {
  number: Int,
  letters: List<History>,
  representative: History,
  total_letters: Int,  // In all the families.
  limits: Limits,
}

// The cards share this axis where they can, so that they can be compared.
pub fn axis(histories: [History]) -> Axis {
  claim layout.is_unstretched(result.last, histories.map(history => Reach {
    days: history.days.size,
    is_open: history.is_open,
  }))

  days = layout.days_to_show(histories.map(history => stack.reach_after(history, :arrival)))
  Axis { first: 0, last: days, left: plot_left, width: plot_width }
}

// If the representative doesn't fit on the shared axis, the card has a longer one. That still
// leaves out a letter that's far longer than the representative.
fn Card.days_to_show(self, shared_days: Int) -> Int {
  claim result >= @representative.days.size

  usual = @representative.days.size
  if usual <= shared_days { return shared_days }
  lengths = @letters.map(letter => letter.days.size) + [usual]
  lengths.filter(length => length <= 3 * usual).max() else panic("the usual length fits")
}

pub fn Card.draw(self, shared_axis: Axis, top: F64) -> Html {
  x = left + padding
  axis = Axis { ..shared_axis, last: @days_to_show(shared_axis.last) }
  var parts: List<Html> = [
    "<rect x='{px(left)}' y='{px(top)}' width='{px(width)}' height='{px(card_height)}' rx='5' fill='#fff' stroke='{drawing.rule_color}'/>\n",
    label(x, top + 24.0, :heading, "Family {@number}"),
    label(left + width - padding, top + 24.0, :heading, @count(), :end),
    label(x, top + 43.0, :note, @completion()),
    label(x, top + 66.0, :body, @caption()),
    drawing.in_days(axis, top + 73.0, 13.0, [drawing.stay_boxes(@representative, 0, axis, 0, 1)]),
    drawing.end_marks(@representative, @limits.status(@representative), 0, axis, top + 79.5, 6.0),
    day_by_day(@letters, axis, top + 95.0),
  ]
  if axis != shared_axis {
    parts.push(label(x + 110.0, top + 24.0, :note, "on a longer scale"))
  }

  "<g class='card'>\n{parts}</g>\n"
}

fn Card.count(self) -> Text {
  percent = 100.0 * F64(@letters.size) / F64(@total_letters)
  share = if percent < 0.1 { "under 0.1" } else { percent.to_fixed(1).without_trailing_zeros() }
  "{@letters.size.with_noun("letter", "letters")} · {share}%"
}

fn Card.completion(self) -> Text {
  open = @letters.count(letter => letter.is_open)
  stuck = @limits.count_stuck(@letters)
  of_those = if stuck > 0 { ", {stuck.with_commas()} stuck" } else { "" }
  still_open = "{open.with_commas()} still open{of_those}"
  (some(half), some(most)) = (
    summary.days_to_send(@letters, 50),
    summary.days_to_send(@letters, 90),
  ) else return "None sent yet · {still_open}"

  sent = (@letters.size - open).with_commas()
  "{sent} sent: half within {half.with_noun("day", "days")}, 90% within {most} · {still_open}"
}

fn Card.caption(self) -> Text {
  name = unicode.truncate(@representative.letter, 24)
  unicode.truncate("{name}: {@representative.in_words().replace(">", "›")}", 78)
}

// Stacks the share of the letters that's in each place. The layers are painted from the tallest
// down, each over the last, so that no seam shows between them.
fn day_by_day(letters: [History], axis: Axis, top: F64) -> Html {
  places = Stage.all.map(stage => Whereabouts.at(stage)) + [:not_yet_known, :sent]
  var parts = List<Html>(), levels = List.filled(axis.last, Int(letters.size))
  for place in reverse places {
    counts = summary.census(letters, place, axis.last)
    if counts.all(count => count == 0) { continue }
    outline = area(levels, letters.size, axis, top + plot_height)
    parts.push("<path d='{outline}' fill='{fill(place)}'/>\n")
    for day, count in counts { levels[day] -= count }
  }

  parts.push(label(axis.left - 5.0, top + 8.0, :tick, "100%", :end))
  parts.push(label(axis.left - 5.0, top + plot_height, :tick, "0", :end))
  for day in axis.ticks() {
    parts.push(box(axis.x(day) - 0.5, top + plot_height, 1.0, 3.0, drawing.faint_ink))
    parts.push(label(axis.x(day), top + plot_height + 15.0, :tick, "{day}", :middle))
  }

  Html.join(parts)
}

fn fill(place: Whereabouts) -> Str {
  match place {
    :at(stage) => stage.color
    :not_yet_known => unknown_fill
    :sent => sent_color
  }
}

// Returns the outline of a bar for each day, in which a level of `full` is the plot's whole height.
fn area(levels: [Int], full: Int, axis: Axis, bottom: F64) -> Text {
  var outline = "M{px(axis.left)} {px(bottom)}", day = 0
  for run in levels.chunks_by(level => level) {
    day += run.size
    outline.add("V{px(bottom - plot_height * F64(run[0]) / F64(full))}H{px(axis.x(day))}")
  }

  outline + "V{px(bottom)}z"
}

// Joins a band, whose right edge is at `from`, to its card.
pub fn ribbon(from: F64, row: Row) -> Html {
  (start, bend, end) = (px(from), px((from + left) / 2.0), px(left))
  (band_top, band_bottom) = (px(row.band_top), px(row.band_top + row.band_height))
  (card_top, card_bottom) = (px(row.card_top + 8.0), px(row.card_top + 48.0))
  outline = "M{start} {band_top}C{bend} {band_top} {bend} {card_top} {end} {card_top}V{card_bottom}"
    + "C{bend} {card_bottom} {bend} {band_bottom} {start} {band_bottom}z"
  "<path d='{outline}' fill='{drawing.band_color}'/>\n"
}
