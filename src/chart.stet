// Draws the whole picture: a heading, a key, the stack of stripes, and a card for each family.
import markup
import time { Date }
import unicode
import ./card { Card }
import ./drawing { box, label, px }
import ./families { Family }
import ./history { History }
import ./layout { Axis, Body, Row }
import ./stack
import ./stays { Limits, Status }
import ./steps { Stage, Step }
import ./thinning { Ratio, Stripe }

pub data Choices { title: Text, as_of: Date, align: Step, stripes: Int, own_limits: Limits }

const page_width = 1440.0
const margin = 48.0
const stack_width = 730.0
const band_width = stack_width + drawing.cut_mark_width + drawing.arrowhead_width
const body_top = 186.0
const pale_opacity = "0.35"

// The program can't measure text, so a key allows this much for each byte of an entry's words.
const key_width_per_byte = 6.2

pub fn draw(histories: [History], families: [Family], choices: Choices) -> Text {
  // With no letter open, the time to work out the limits would be wasted.
  limits = if histories.any(history => history.is_open) {
    stays.limits(stays.of_sent(histories), choices.own_limits)
  } else {
    Limits {}
  }

  stuck = limits.count_stuck(histories)
  ratio = Ratio { stripes: min(choices.stripes, histories.size), letters: histories.size }
  bands = families.map(family => {
    members = stack.in_order(histories, family, choices.align)
    thinning.stripes(histories, members, choices.align, limits, ratio)
  })

  axis = stack_axis(histories, choices.align)
  body = layout.arrange(families.map(family => family.members.size), ratio.stripes, body_top)
  height = body.bottom + margin + 16.0

  var parts: List<Html> = [
    card.patterns,
    box(0.0, 0.0, page_width, height, drawing.paper),
    heading(histories, bands, stuck, choices),
    key(histories, stuck, axis, choices.align),
    cards_key(body),
  ]
  cards_axis = card.axis(histories)
  for index, row in body.rows {
    parts.push(backdrop(index + 1, row))
    parts.push(card.ribbon(margin + band_width, row))
    parts.push(
      card_of(histories, families[index], index + 1, limits).draw(cards_axis, row.card_top)
    )
  }

  // The grid goes over the backdrops, and under the stripes.
  parts.push(grid(axis, body, choices.align))
  for index, row in body.rows {
    parts.push(band(histories, bands[index], limits, choices.align, axis, row, body.letter_height))
  }

  if choices.align != :arrival {
    parts.push(
      box(axis.x(0) - 0.5, body.top - 6.0, 1.0, body.stack_bottom - body.top + 12.0, drawing.ink)
    )
  }

  page: Html = """
    <svg xmlns="http://www.w3.org/2000/svg" width="{px(page_width)}" height="{px(height)}" viewBox="0 0 {px(page_width)} {px(height)}" font-family="Helvetica, Arial, sans-serif">
    <title>{choices.title}</title>
    {parts}</svg>

    """
  page.xml()
}

// The box behind a family's stripes, with the family's number beside it.
fn backdrop(number: Int, row: Row) -> Html {
  middle = row.band_top + row.band_height / 2.0
  Html.join([
    label(margin - 18.0, middle + 4.5, :body, "{number}", :end),
    box(margin, row.band_top, band_width, row.band_height, drawing.band_color),
  ])
}

fn card_of(histories: [History], family: Family, number: Int, limits: Limits) -> Card {
  Card {
    number,
    letters: family.members.map(letter => histories[letter]),
    representative: histories[family.representative],
    total_letters: histories.size,
    limits: copy limits,
  }
}

// Says what the cards show, and explains the two fills that only their charts have.
fn cards_key(body: Body) -> Html {
  caption = "Each family's representative, and all its letters by working day since arrival"
  y = body.top - 23.0
  var entries: List<Html> = [label(card.left, body.top - 34.0, :note, caption)], x = card.left
  add_to_key(edit entries, edit x, y, box(x, y, 16.0, 12.0, card.sent_color), "sent by then")
  hatching = box(x, y, 16.0, 12.0, card.unknown_fill)
  add_to_key(edit entries, edit x, y, hatching, "open, and not yet that old")
  Html.join(entries)
}

fn stack_axis(histories: [History], align: Step) -> Axis {
  claim layout.is_unstretched(
    -result.first,
    histories.map(history => stack.reach_before(history, align)),
  )
  claim layout.is_unstretched(
    result.last,
    histories.map(history => stack.reach_after(history, align)),
  )

  before = layout.days_to_show(histories.map(history => stack.reach_before(history, align)))
  after = layout.days_to_show(histories.map(history => stack.reach_after(history, align)))
  Axis { first: -before, last: after, left: margin, width: stack_width }
}

fn heading(histories: [History], bands: [List<Stripe>], stuck: Int, choices: Choices) -> Html {
  letters = histories.size.with_noun("letter", "letters")
  open = histories.count(history => history.is_open).with_commas()
  of_those = if stuck > 0 { ", {stuck.with_commas()} of them stuck" } else { "" }
  stripes = bands.sum(stripes => stripes.size)
  scale = if stripes == histories.size {
    "Each stripe is one letter."
  } else {
    "They're thinned to {stripes.with_noun("stripe", "stripes")}, and each family keeps its share of the height."
  }

  in_families = bands.size.with_noun("family", "families")
  Html.join([
    label(margin, 58.0, :title, unicode.truncate(choices.title, 80)),
    label(
      margin,
      84.0,
      :note,
      "{letters} in {in_families}, with {open} still open on {choices.as_of}{of_those}. {scale}",
    ),
  ])
}

// Explains the colors, and the marks that this picture has.
fn key(histories: [History], stuck: Int, axis: Axis, align: Step) -> Html {
  y = 104.0
  var entries = List<Html>(), x = margin
  for stage in Stage.all {
    add_to_key(edit entries, edit x, y, box(x, y, 16.0, 12.0, stage.color), stage.label)
  }

  add_to_key(edit entries, edit x, y, drawing.open_mark(x + 6.0, y + 6.0, 5.0), "still open")
  if stuck > 0 {
    mark = drawing.stuck_mark(x + 4.0, y + 6.0, 5.0)
    add_to_key(edit entries, edit x, y, mark, "stuck: over its stage's limit")
  }

  if histories.any(history => runs_off(history, axis, align)) {
    add_to_key(edit entries, edit x, y, drawing.cut_mark(x + 2.0, y + 6.0), "runs off the chart")
  }

  if histories.any(history => not history.first_days.has(align)) {
    swatch = box(x, y, 16.0, 12.0, Stage.drafting.color)
    meaning = "pale: no “{align.label}” step, so it ends at the line"
    add_to_key(edit entries, edit x, y, "<g opacity='{pale_opacity}'>{swatch}</g>", meaning)
  }

  Html.join(entries)
}

fn add_to_key(edit entries: List<Html>, edit x: F64, y: F64, take symbol: Html, meaning: Str) {
  entries.push(symbol)
  entries.push(label(x + 22.0, y + 10.5, :body, meaning))
  x += 44.0 + key_width_per_byte * F64(meaning.size)
}

fn runs_off(history: History, axis: Axis, align: Step) -> Bool {
  cuts = axis.cuts(stack.start_of(history, align), history.days.size)
  cuts.at_start or cuts.at_end
}

fn grid(axis: Axis, body: Body, align: Step) -> Html {
  caption = match align {
    :arrival => "Working days since arrival"
    :sent => "Working days before the letter was sent"
    :drafting | :legal_review | :signature | :rework =>
      "Working days before and after {align.label} first began"
  }

  var parts: List<Html> = [label(axis.left, body.top - 34.0, :note, caption)]
  for day in axis.ticks() {
    x = axis.x(day)
    parts.extend([
      box(x - 0.5, body.top - 6.0, 1.0, body.stack_bottom - body.top + 12.0, drawing.rule_color),
      label(x, body.top - 12.0, :tick, "{day}", :middle),
      label(x, body.stack_bottom + 20.0, :tick, "{day}", :middle),
    ])
  }

  Html.join(parts)
}

fn band(
  histories: [History],
  stripes: [Stripe],
  limits: Limits,
  align: Step,
  axis: Axis,
  row: Row,
  letter_height: F64,
) -> Html {
  var shapes = List<Html>(), marks = List<Html>(), top = 0
  for stripe in stripes {
    history = histories[stripe.letter]
    status = limits.status(history)
    start = stack.start_of(history, align)
    opacity = if history.first_days.has(align) { "1" } else { pale_opacity }
    boxes = drawing.stay_boxes(history, start, axis, top, stripe.height)
    shapes.push(
      "<g fill-opacity='{opacity}'><title>{tooltip(history, status, stripe)}</title>{boxes}</g>\n"
    )

    // A mark has to be seen on the thinnest stripe, without swamping the thickest.
    thickness = F64(stripe.height) * letter_height
    y = row.band_top + F64(top) * letter_height + thickness / 2.0
    size = (thickness / 2.0).clamp(2.5, 6.0)
    marks.push(drawing.end_marks(history, status, start, axis, y, size))
    top += stripe.height
  }

  "<g class='band'>{drawing.in_days(axis, row.band_top, letter_height, shapes)}{marks}</g>\n"
}

table in_words(status: Status) -> Str {
  :sent  => "sent"
  :open  => "still open"
  :stuck => "still open and stuck"
}

fn tooltip(history: History, status: Status, stripe: Stripe) -> Text {
  others = if stripe.height > 1 { " (stands for {stripe.height} letters)" } else { "" }
  "{history.letter}: {history.in_words()}, {in_words(status)}{others}"
}
