// The shapes that the stack and the cards share.
import markup
import ./history { History }
import ./layout { Axis }
import ./stays { Status }

pub const ink = "#22272e"
pub const faint_ink = "#667080"
pub const stuck_color = "#b5179e"
pub const paper = "#fbfaf7"
pub const band_color = "#efede6"
pub const rule_color = "#dcd8ce"

// The room that each mark needs beside a stripe. Either kind of arrowhead fits in the second.
pub const cut_mark_width = 14.0
pub const arrowhead_width = 14.0

pub table Font | size: Int | weight: Int | color: Str {
  title        | 28        | 700         | ink
  heading      | 16        | 700         | ink
  body         | 13        | 400         | ink
  note         | 13        | 400         | faint_ink
  tick         | 11        | 400         | faint_ink
}

pub type Anchor = start | middle | end

pub fn px(length: F64) -> Text { length.to_fixed(2).without_trailing_zeros() }

pub fn label(x: F64, y: F64, font: Font, text: Str, anchor: Anchor = :start) -> Html {
  """
    <text x="{px(x)}" y="{px(y)}" font-size="{font.size}" font-weight="{font.weight}" fill="{font.color}" text-anchor="{anchor.name}">{text}</text>

    """
}

pub fn box(x: F64, y: F64, width: F64, height: F64, color: Str) -> Html {
  "<rect x='{px(x)}' y='{px(y)}' width='{px(width)}' height='{px(height)}' fill='{color}'/>\n"
}

// Draws the part of a history that's on the axis, for a group that `in_days` has scaled.
pub fn stay_boxes(history: History, start: Int, axis: Axis, top: Int, height: Int) -> Html {
  var boxes = List<Html>()
  for stay in history.stays() {
    from = max(start + stay.start, axis.first)
    to = min(start + stay.start + stay.length, axis.last)
    if from >= to { continue }
    boxes.push(
      "<rect x='{from}' y='{top}' width='{to - from}' height='{height}' fill='{stay.stage.color}'/>"
    )
  }

  Html.join(boxes)
}

// Scales `content`, whose units are working days across and letters down. Whole numbers there keep
// the stripes in exact proportion, with no seams between them.
pub fn in_days(axis: Axis, top: F64, letter_height: F64, content: [Html]) -> Html {
  transform = "translate({px(axis.x(0))} {px(top)}) scale({axis.day_width()} {letter_height})"
  "<g transform='{transform}' shape-rendering='crispEdges'>\n{content}</g>\n"
}

// Marks where a history runs off the axis, and ends an open one in an arrowhead. `y` is the middle
// of its stripe.
pub fn end_marks(
  history: History,
  status: Status,
  start: Int,
  axis: Axis,
  y: F64,
  size: F64,
) -> Html {
  cuts = axis.cuts(start, history.days.size)
  var marks = List<Html>(), x = axis.x(min(start + history.days.size, axis.last))
  if cuts.at_start { marks.push(cut_mark(axis.left - cut_mark_width, y)) }
  if cuts.at_end {
    marks.push(cut_mark(x, y))
    x += cut_mark_width
  }

  match status {
    :sent => {}
    :open => marks.push(open_mark(x, y, size))
    :stuck => marks.push(stuck_mark(x, y, size))
  }

  Html.join(marks)
}

pub fn open_mark(x: F64, y: F64, size: F64) -> Html {
  outline = "M{px(x)} {px(y - size)}l{px(size * 1.8)} {px(size)}l{px(-size * 1.8)} {px(size)}z"
  "<path class='open' d='{outline}' fill='{ink}'/>\n"
}

// A double arrowhead, in a color that nothing else has. It stays large on a thin stripe, so that
// its shape tells it apart too.
pub fn stuck_mark(x: F64, y: F64, stripe_size: F64) -> Html {
  size = max(stripe_size, 5.0)
  head = "l{px(size * 1.1)} {px(size)}l{px(-size * 1.1)} {px(size)}z"
  outline = "M{px(x)} {px(y - size)}{head}m{px(size * 1.1)} 0{head}"
  "<path class='stuck' d='{outline}' fill='{stuck_color}'/>\n"
}

pub fn cut_mark(x: F64, y: F64) -> Html {
  line = "M{px(x + 2.0)} {px(y)}h10"
  "<path class='cut' d='{line}' stroke='{ink}' stroke-width='2' stroke-dasharray='2'/>\n"
}
