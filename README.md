# Paths of a Thousand Letters

Draws a correspondence office's log as an SVG, with a thin stripe for each letter and a color for each stage. Letters whose working days are few edits apart are stacked together as a family. Each family has a card with its count, its completion times, a real letter that represents it, and a chart of its stages day by day. Families are formed from the sent letters, and an open one joins the family that it seems to be heading for. It ends in an arrowhead, which is double and magenta if the letter is stuck. In a browser, hover over a stripe to see its letter.

## Running it

    stet build -o letters
    ./letters sample --out log.csv                # a made-up log of 1,000 letters
    ./letters chart log.csv --out chart.svg
    ./letters chart log.csv --align legal-review --families 4 --stripes 300 --out review.svg
    ./letters chart log.csv --families 12 --min-size 50 --out routes.svg
    ./letters list log.csv --as-of 2024-03-29     # each letter's family and history, as CSV
    ./letters backlog log.csv --limits rework=5   # which open letters to chase, as CSV

The log is a CSV file, or `-` for standard input, with a row for each step that a letter takes:

    letter,date,step
    L-1,2024-03-01,arrival
    L-1,2024-03-04 09:30,drafting
    L-1,2024-03-06,signature
    L-1,2024-03-07,sent

The steps are `arrival`, `drafting`, `legal review`, `signature`, `rework` and `sent`. A letter arrives with its first row, so `arrival` is only needed if it waits before work begins. A letter with no `sent` row is open.

A letter is refused if it ends more than 3,650 calendar days after its earliest row, which usually means a mistyped year. It ends on the date that it was sent or, if it's open, on the date shown. A smaller slip, such as 2023 for 2024, is believed. An `arrival` is refused if it's dated after the letter's earliest drafting, legal review, signature or rework, which means a wrong date or a name that's used twice. For both rules, rows after `--as-of` are left out first.

Rows may be in any order, but that leaves a *tie* open: two rows of one letter with the same date and time (none counts as midnight) and different steps, neither being `arrival` or `sent`. `--order` settles it. Without `--order`, a log that has a tie and *runs backward* is refused, and any other is read oldest first. A log runs backward if a row's date is earlier than that of the same letter's previous row more often than it's later. That's judged on the whole log, whatever `--as-of` is.

| Option | What it does |
|-|-|
| `--families N` | Finds N families. The default is 6. |
| `--min-size N` | Dissolves families with fewer than N letters, smallest first, and moves their letters to the nearest that are left. Only sent letters count, unless none is sent. The last family always stays. The default is 1, which dissolves nothing. |
| `--as-of DATE` | Shows the office on that date, which can't be after both today and the log's last. The default is the log's last. |
| `--holidays FILE` | Leaves out these dates, one on each line, as well as weekends. Give it again for more files. All their dates count, and a repeated one counts once. |
| `--order ORDER` | Says which row of a tie is the later step: the lower with `oldest-first`, or the higher with `newest-first`. |
| `--limits LIMITS` | Sets the office's own limits, in working days, for the stages that it names, as in `drafting=5,legal-review=10`. It's for `chart` and `backlog`. |
| `--align STEP` | Lines the stripes up where that step first begins. The default is `arrival`. |
| `--stripes N` | Thins the stripes to about N. The default is 1,000. |
| `--title TEXT` | Sets the heading. |

The last three are for `chart` alone. The exit code is 1 for a mistake in an input, 2 for a wrong option or a file that can't be read, and 3 if the output can't be written. A million made-up letters take about 5 seconds and 1.2 GB.

## What the search for families promises

The search looks for the representatives that make the total of the sent letters' edits small, or of all the letters' if none is sent. With up to 2,000 different histories to choose from, it weighs them all, and ends when no single swap of a representative helps. That needn't be the best of all choices.

With more, it weighs a pool of 2,000 that stand for the rest:
- A history that one letter in 2,000 has is always in the pool. The others draw lots, with chances in proportion to their letters, so a route counts even if no two of its letters have the same history. The same log always draws the same lots.
- Letters that go through the same stages of work in the same order get their true weight, give or take about one letter in 1,000. A route that's rarer than that may be passed over, however odd it is. As in a small log, a route gets a family only if that saves more edits than another choice would.
- The best of four searches is kept. **No single swap helps the pool, but one may still help the whole log.**
- If more than 2,000 families are asked for, the pool is that large, and all of it is used.

## Stuck letters and the backlog

An open letter is *stuck* if it has now been in one stage for longer than that stage's limit. Unless `--limits` sets it, the limit is the number of days that covers 90% of the sent letters' stays in that stage. `backlog` has a row for each open letter, with the stuck ones first:

| Column | What it says |
|-|-|
| `letter`, `family` | Are as in `list`. |
| `age` | Counts the working days in its history. |
| `stage`, `days_in_stage` | Say where it is now, and for how many working days in a row. |
| `limit`, `stuck` | Give that stage's limit, and `yes` or `no`. |
| `half_within`, `ninety_within` | Say how many more working days it took half, and 90%, of the sent letters that had been that long in that stage. |

A limit or a forecast is empty if there are fewer than five figures to go by. **The forecast uses only sent letters, so it may be hopeful:** the slowest letters are the likeliest to be still open, and they don't count. NOTES.md has the exact rules.

## What's proved, and what's tested

Each proof covers one step of the work, for every input that the step could get. **That the commands give each step the right letters and options, and print its answer correctly, is only tested.** So is that no run crashes or hangs.

Proved:
- **Rows.** If a log is accepted, one step was read for each CSV row below its header. Blank lines aren't rows.
- **Order.** A log is refused for its order just if it runs backward, has a tie and was given no `--order`. With `newest-first` its rows are exactly reversed, and otherwise they're left as they are.
- **Refusals.** A letter is refused just if, by the date shown, it has a step on a later date than `sent`, has no step but `sent`, lasts more than 3,650 calendar days, or arrives on a later date than work began.
- **Histories.** Each letter that had arrived by the date shown has one history, and is open just if it wasn't sent by then. The history has a day for each weekday that isn't a holiday, from arrival through sending, or through the date shown for an open letter. A step on a day off counts on the next working day. Each day shows the latest stage that the letter had entered. No history has more than 2,609 days, or goes back to waiting once work has begun.
- **Edits.** The count of edits is the fewest days to add, remove or change to turn one history into the other. An open letter is compared with whichever beginning of a sent representative is nearest.
- **Families.** Every letter is in exactly one family, and no other family's representative is fewer edits from it. Each representative is a real letter of its own family, and a sent one if any letter is sent. There are never more families than were asked for.
- **The pool.** Given each history's count of letters, the pool keeps any that has one letter in 2,000. When the rest are lined up to draw lots, every unbroken stretch of the line wins its share of the places, to within two.
- **Small families.** With `--min-size N`, every family has at least N sent letters, unless it's the only one. A family that began with N sent letters is never dissolved, and no new representative is chosen. If no letter has been sent, the open ones are counted instead.
- **Completion times.** A card's "half within" and "90% within" are exact, and leave out open letters. Its day-by-day counts are exact too. They show a letter as sent only after its last day, and an open one never.
- **Limits.** A stage's limit is the one in `--limits`, or else the fewest days that cover 90% of the stays in that stage. With neither that option nor five stays, it has none. A letter is stuck just if it's open and its last stay is longer than that stage's limit.
- **Forecasts.** The forecast for each day of a stay is exact. It goes by the stays that lasted that long and whose letters took at least one more day, and is missing just if there are fewer than five of those.
- **Backlog.** It has each open letter once, and no other.
- **Thinning.** Sorting a family loses and repeats no letter. However it's thinned, its stripes are its own letters, and together stand for as many letters as it has. The same goes for its open letters, and for its stuck ones.
- **Scales.** The stack's scale cuts off no stripe within 30 days of the line, and a card's has room for its whole representative. Once any letter is sent, neither side of the stack, nor the scale that the cards share, runs past 30 days or three times the reach of 95% of the sent letters, whichever is more.

Only tested:
- Reading each cell, the options and every holidays' file, accepting a good log, and refusing a bad row and naming its line.
- Choosing the date to show, refusing one in the future, and keeping `--out` from replacing an input.
- Which of two steps at the same time comes last, and that an upside-down log gives the same list and chart with the other `--order`.
- How good the families are, that as many are found as there can be, and that no single swap helps when the search ends.
- That a common route gets a family in a large log. That takes counting each history's letters, lining up a route's histories side by side, drawing fair lots and giving the winners their weights.
- Which family gets a letter that's as near to two, and that open letters change no representative, sent letter's family or limit.
- Which small family is dissolved first, that one stays if it has grown enough, and that those left keep their order.
- Finding the sent letters' stays, which limits and forecasts go by, giving each open letter the forecast for its own stage and day, and the order of the backlog's rows.
- The picture itself: alignment and how far each stripe reaches, that no more stripes are cut off than need be, heights in pixels, the marks, the stages in a card's chart and the figures in words.

To test what's printed, test/picture.py reads the list, the backlog and the SVG back, and compares them with a separate model in test/model.py. It checks to about a hundredth of a pixel that the stripes fill their bands, that each band has its family's share, that the right arrowhead ends each open or stuck stripe and none ends any other, and that a card shows its whole representative and charts all its letters. It uses the sample, and untidy logs with shuffled rows, days off, holidays, `--as-of`, `--order`, `--limits`, `--min-size`, forgotten letters and stripes that are cut off. It also checks which of 200 small, doubtful logs are refused. It reads coordinates and doesn't render them, so it wouldn't notice one shape hiding another, apart from the layers of a card's chart.
