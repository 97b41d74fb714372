// Decides where things go in the picture. Lengths are in pixels.
import ./summary

pub const card_height = 176.0
const card_gap = 10.0
const band_gap = 10.0
const full_stack_height = 1000.0
const max_letter_height = 24.0

// Maps the working days from `first` to `last` onto a stretch of the page.
pub data Axis { first: Int, last: Int, left: F64, width: F64 } where first < last

pub fn Axis.day_width(self) -> F64 { @width / F64(@last - @first) }

pub fn Axis.x(self, day: Int) -> F64 { @left + F64(day - @first) * @day_width() }

// The ends at which a stripe runs off an axis.
pub data Cuts { at_start: Bool, at_end: Bool }

// The stripe begins on day `start`, and is `days` long.
pub fn Axis.cuts(self, start: Int, days: Int) -> Cuts {
  Cuts { at_start: start < @first, at_end: start + days > @last }
}

// Returns the days to label, which are whole weeks unless there's room for every day.
pub fn Axis.ticks(self) -> List<Int> {
  var step = 1
  while F64(step) * @day_width() < 36.0 {
    step *= if step == 1 { 5 } else { 2 }
  }

  var days = List<Int>(), day = @first.ceil_div(step) * step
  while day <= @last {
    days.push(day)
    day += step
  }

  days
}

// How many days a letter's stripe extends on one side of the line.
pub data Reach { days: Int, is_open: Bool }

// Once a letter is sent, the scale is at most 30 days, or three times any reach that covers 95% of
// the sent letters.
pub spec fn is_unstretched(scale: Int, reaches: [Reach]) -> Bool {
  sent = reaches.count(reach => not reach.is_open)
  sent == 0 or every usual: Int {
    if reaches.count(reach => not reach.is_open and reach.days <= usual) * 100 >= 95 * sent {
      scale <= max(30, 3 * usual)
    }
  }
}

// Returns how many days an axis needs for these stripes. It cuts short any that's far longer than
// the usual sent one, since forgotten letters would squeeze all the others into a sliver.
pub fn days_to_show(reaches: [Reach]) -> Int {
  require not reaches.is_empty()
  claim is_unstretched(result, reaches)

  // No stripe loses any of its first 30 days.
  claim every reach in reaches { result >= min(reach.days, 30) }

  sent = reaches.filter(reach => not reach.is_open)
  counted = (if sent.is_empty() { reaches } else { sent }).map(reach => reach.days)
  usual = summary.percentile(counted.sorted(), 95)
  reaches.map(reach => if reach.days <= 3 * usual { reach.days } else { min(reach.days, 30) }).max()
    else panic("there's a stripe")
}

// A family's band of stripes, and the card that describes it.
pub data Row { band_top: F64, band_height: F64, card_top: F64 }

// Every letter has the same height, whichever family it's in.
pub data Body { letter_height: F64, rows: List<Row>, top: F64, stack_bottom: F64, bottom: F64 }

// The stack grows if that's needed to give each of `stripes` a pixel.
pub fn arrange(family_sizes: [Int], stripes: Int, top: F64) -> Body {
  letters = F64(family_sizes.sum())
  count = F64(family_sizes.size)
  cards_height = count * (card_height + card_gap) - card_gap
  band_gaps = (count - 1.0) * band_gap
  room = max(max(full_stack_height, F64(stripes)), cards_height - band_gaps)
  letter_height = min(room / letters, max_letter_height)
  stack_height = letters * letter_height + band_gaps
  height = max(stack_height, cards_height)

  // The cards share the height evenly, since a small family needs as much room as a large one.
  slot = (height + card_gap) / count
  var rows = List<Row>(), band_top = top
  for index, size in family_sizes {
    band_height = F64(size) * letter_height
    card_top = top + F64(index) * slot + (slot - card_gap - card_height) / 2.0
    rows.push(Row { band_top, band_height, card_top })
    band_top += band_height + band_gap
  }

  Body { letter_height, rows, top, stack_bottom: top + stack_height, bottom: top + height }
}
