import random
import tasks
import ./examples { histories_of, history_of }
import ./summary

fn drawn(histories: [History], align: Step = :arrival, stripes: Int = 1000) -> Text {
  as_of = Date { year: 2024, month: 3, day: 1 }
  choices = Choices { title: "T", as_of, align, stripes, own_limits: Limits {} }
  draw(histories, families.group(histories, 1), choices)
}

// The part of the picture that has the stripes and their marks.
fn band_of(svg: Str) -> Str {
  (_, some(rest)) = svg.cut_text("<g class='band'>") else panic("there's no band")
  rest
}

test "a stripe has a box for each stay, slid to the chosen step" {
  expect drawn(histories_of("ddlll"), :legal_review).contains(
    "<title>ddlll: drafting 2 &gt; legal review 3, sent</title>"
      + "<rect x='-2' y='0' width='2' height='1' fill='#4f9bd9'/>"
      + "<rect x='0' y='0' width='3' height='1' fill='#f4bd3f'/></g>"
  )
}

test "only open letters end in the mark" {
  align = each(Step.all)
  expect band_of(drawn(histories_of("ds d+ dls dl+ dd"), align)).count("class='open'") == 2
  expect band_of(drawn(histories_of("ds dls"), align)).count("class='open'") == 0
}

test "a stuck letter has its own mark, and is counted and explained" {
  svg = drawn(histories_of("{"dds ".repeat(5)} dd+ ddd+ dddd+"), each(Step.all), each(1, 1000))
  expect band_of(svg).count("class='open'") == 1 and band_of(svg).contains("class='stuck'")
  expect svg.contains("dddd+: drafting 4, still open and stuck")
  expect svg.contains("3 still open on 2024-03-01, 2 of them stuck.")
  expect svg.contains("3 still open, 2 stuck<") and svg.contains(">stuck: over its stage")
}

test "a picture with no stuck letter doesn't mention them" {
  expect not drawn(histories_of("{"dds ".repeat(5)} dd+ llllll+")).contains("stuck")
}

test "a letter without the step is pale, and the key says so" {
  svg = drawn(histories_of("ds dls"), :legal_review)
  expect svg.contains("<g fill-opacity='0.35'><title>ds:")
    and svg.contains("pale: no “legal review”")
  expect not drawn(histories_of("ds dls")).contains("pale")
}

test "a forgotten letter is cut short, and keeps its mark" {
  svg = drawn(histories_of("{"ds ".repeat(30)} {"l".repeat(500)}+"))
  expect band_of(svg).count("class='cut'") == 1 and band_of(svg).count("class='open'") == 1
  expect svg.contains("runs off the chart") and not band_of(svg).contains("width='500'")
}

test "forgotten letters don't flatten the chart, though they're one in twelve" {
  var rng = random.new(1), histories = List<History>()
  for letter in 0..5000 {
    var code = ""
    for (initial, most) in [("w", 5), ("d", 10), ("l", 15), ("s", 5)] {
      code.add(initial.repeat(rng.between(1, most)))
    }

    // The log spans five years, and an unsent letter waits for its signature until the end.
    if letter % 12 == 0 { code.add("{"s".repeat((5000 - letter) * 1300 / 5000)}+") }
    histories.push(history_of(code))
  }

  expect summary.days_to_send(histories, 95) == 29
  axis = stack_axis(histories, each(Step.all))
  expect -87 <= axis.first and axis.last <= 87 and card.axis(histories).last <= 87
}

test "a thinned picture says so" {
  svg = drawn(histories_of("d dd ddd dddd"), stripes: 2)
  expect svg.contains("thinned to 2 stripes") and svg.count("(stands for 2 letters)") == 2
}

test "a letter's name can't add markup" {
  svg = drawn([history_of("ds", letter: "</title><script>&\u{1}")])
  expect not svg.contains("<script>") and not svg.contains("\u{1}")
}

test "two long letters on opposite sides of the line are both drawn whole" {
  svg = drawn(histories_of("{"d".repeat(40)} {"l".repeat(40)}"), :legal_review)
  expect band_of(svg).count("width='40'") == 2
}

test "a rare, slow step is drawn when the stripes are aligned on it" {
  svg = drawn(histories_of("{"ds ".repeat(30)} d{"r".repeat(35)}s"), :rework)
  expect band_of(svg).contains("fill='{Stage.rework.color}'")
}

test "a letter that has waited long for the step still has a stripe" {
  svg = drawn(histories_of("{"ds ".repeat(30)} {"w".repeat(40)}+"), :drafting)
  expect band_of(svg).contains("fill='{Stage.waiting.color}'")
}

// A single long letter makes the scale ten years long if it's the only one that's sent.
test "a long scale adds little to the time that each short letter takes" {
  short = history_of("dls{each("", "+")}")
  long = history_of("d{"r".repeat(2607)}s{each("", "+")}")
  histories = List.filled(30_000, short) + List.filled(each(1, 100), long)
  align = each(Step.all)
  svg = tasks.isolated(limits: tasks.Limits { cpu: :total(1s) }, () => drawn(histories, align))
  expect svg.contains("{histories.size.with_commas()} letters in 1 family")
}
