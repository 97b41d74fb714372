# Paths of a Thousand Letters

This command shows how letters move through a correspondence office. You give it the office's log, which says when each letter went to drafting, legal review, signature or rework, and when it was sent.

It draws a chart with a thin colored stripe for each letter. Letters that took similar paths are stacked together as a *family*, so you can see the usual paths and where the time goes. It can also list the letters that are still open, and say which of them to chase.

## A first run

From this folder, build the program, make up a log of 1,000 letters, and chart it:

    stet build -o letters
    ./letters sample --out log.csv
    ./letters chart log.csv --out chart.svg

Open chart.svg in a browser.
- Each stripe is one letter's *history*, which is its working days from left to right, with a color for each stage. Hover over a stripe to see which letter it is.
- A letter that's still open ends in an arrowhead. The arrowhead is double and magenta if the letter is stuck.
- Each family has a card on the right. The card counts its letters, says how long they took to send, shows a real letter that represents them, and charts their stages day by day.

Here are some other things to try on that log:

    ./letters chart log.csv --align legal-review --families 4 --stripes 300 --out review.svg
    ./letters chart log.csv --families 12 --min-size 50 --out routes.svg
    ./letters list log.csv --as-of 2024-03-29     # each letter's family and history, as CSV
    ./letters backlog log.csv --limits rework=5   # which open letters to chase, as CSV

## Your own log

The log is a CSV file, or `-` for standard input. It has a row for each step that a letter takes, and the rows may be in any order:

    letter,date,step
    L-1,2024-03-01,arrival
    L-1,2024-03-04 09:30,drafting
    L-1,2024-03-06,signature
    L-1,2024-03-07,sent

For that log, `list` prints this:

    letter,family,representative,edits,status,days_to_send,history
    L-1,1,L-1,0,sent,5,waiting 1 > drafting 2 > signature 2

The steps are `arrival`, `drafting`, `legal review`, `signature`, `rework` and `sent`. A letter arrives with its first row, so `arrival` is only needed if it waits before work begins. A letter with no `sent` row is open.

## Options

| Option | What it does |
|-|-|
| `--out FILE` | Saves the result to this file, instead of printing it. |
| `--families N` | Finds N families. The default is 6. |
| `--min-size N` | Dissolves families with fewer than N letters, smallest first, and moves their letters to the nearest that are left. Only sent letters count, unless none is sent. The last family always stays. The default is 1, which dissolves nothing. |
| `--as-of DATE` | Shows the office on that date, and leaves out any later rows. The default is the log's last date. |
| `--holidays FILE` | Leaves out these dates, one on each line, as well as weekends. Give it again for more files. All their dates count, and a repeated one counts once. |
| `--order ORDER` | Says whether the log is `oldest-first` or `newest-first`. That only matters for [a tie](#steps-at-the-same-time). |
| `--limits LIMITS` | Sets the office's own limits, in working days, for the stages that it names, as in `drafting=5,legal-review=10`. It's for `chart` and `backlog`. |
| `--align STEP` | Lines the stripes up where that step first begins. The default is `arrival`. |
| `--stripes N` | Thins the stripes to about N. The default is 1,000. |
| `--title TEXT` | Sets the heading. |

The last three are for `chart` alone. The exit code is 1 for a mistake in an input, 2 for a wrong option or a file that can't be read, and 3 if the output can't be written.

## Stuck letters and the backlog

An open letter is *stuck* if it has now been in one stage for longer than that stage's limit. Unless `--limits` sets it, the limit is the fewest days that cover 90% of the sent letters' stays in that stage. A *stay* is an unbroken run of days in one stage.

`backlog` has a row for each open letter, with the stuck ones first:

| Column | What it says |
|-|-|
| `letter`, `family` | Are as in `list`. |
| `age` | Counts the working days in its history. |
| `stage`, `days_in_stage` | Say where it is now, and for how many working days in a row. |
| `limit`, `stuck` | Give that stage's limit, and `yes` or `no`. |
| `half_within`, `ninety_within` | Forecast how many more working days it will take, from what it took half, and 90%, of the sent letters that had been that long in that stage. |

There's no limit or forecast if there are fewer than five figures to go by. **The forecast may be hopeful,** because it uses only sent letters, and the slowest letters are the likeliest to be still open.

## How families are found

Two histories are similar if few *edits* turn one into the other. An edit adds a day, removes one or changes its stage. The program looks for representatives that make the total of the sent letters' edits small, and each letter joins the nearest. An open letter is compared with the beginning of each representative, so it joins the family that it seems to be heading for. If no letter has been sent, the open ones are grouped as sent ones would be, by their whole histories.

With up to 2,000 different histories, the search weighs them all, and ends when no single swap of a representative helps. That needn't be the best of all choices.

With more, it keeps the best of four searches of a pool of 2,000, so a swap may still help the whole log. A history that one letter in 2,000 has is always in the pool, and the others draw lots in proportion to their letters. The same log always draws the same lots. Each *route*, which is the stages of work that a letter goes through in order, gets its true weight to within about one letter in 1,000. A rarer route may be passed over, however odd it is.

## When a log is refused

The program stops and names the line if it can't understand a row. It also refuses a letter in these four cases, after leaving out any rows later than `--as-of`:
- The letter has a step on a later date than `sent`. One that comes back needs a new name.
- Its only step is `sent`.
- It has an `arrival` on a later date than its earliest drafting, legal review, signature or rework. That means a wrong date, or a name that's used twice.
- It lasts more than 3,650 calendar days, from its earliest row until it was sent or, if it's open, until the date shown. That usually means a mistyped year. A smaller slip, such as 2023 for 2024, is believed.

A log with a date in the future is refused unless you give `--as-of`. That date may only be in the future if the log goes as far.

### Steps at the same time

A *tie* is two rows of one letter with the same date and time but different steps, neither being `arrival` or `sent`. A row with no time counts as midnight. With `--order oldest-first` the lower row is the later step, and with `newest-first` the higher one is.

Without `--order`, a log is read oldest first, but it's refused if it has a tie and *runs backward*. It runs backward if a row's date is earlier than that of the same letter's previous row more often than it's later. That's judged on the whole log, whatever `--as-of` is.

## Known limits

- Times are compared only to the millisecond.
- Two bare ditto marks (`"`) in a spare column join the lines between them into one row, so a step can vanish.
- One row with a later, mistyped year moves the date shown, and can make every open letter stuck. `--as-of` avoids that.
- A million made-up letters take about 5 seconds and 1.2 GB. But with no letter sent, 2,000 letters that span ten years take about a minute.
- A stripe under a pixel tall may not answer to hovering.
- `--title` is cut at 80 characters, and a wide one can run off the page.

NOTES.md has the finer rules.

## What's proved, and what's only tested

Each proof covers one step of the work, for every input that the step could get. These things are proved:
- **No letter is lost.** Every CSV row of an accepted log is read. Each letter that had arrived by the date shown gets one history, and is in exactly one family.
- **Histories are right.** A history has one day for each working day that the letter was in the office, and shows the latest stage that it had entered by then.
- **Refusals follow the rules.** A letter is refused just in the four cases above, and a log is refused for its order just as described there.
- **Each letter is in a nearest family,** by an exact count of edits. A representative is a real letter of its own family, and is a sent one if any letter is sent.
- **`--min-size` is met.** No family is too small unless it's the only one, and none that began large enough is dissolved.
- **A card's completion times and daily counts are exact,** and never count an open letter as sent.
- **Limits and forecasts are exact** for the stays that were found. A letter is stuck just if it's open and over its limit, and the backlog has each open letter once, and no other.
- **Thinning keeps the proportions.** A family's stripes stand for as many letters as it has, and the same goes for its open letters, its stuck ones, and any that are drawn pale because they never took the step in `--align`.
- **Forgotten letters can't flatten the chart.** Once any letter is sent, neither side of the stack, nor the scale that the cards share, runs past 30 days or three times the reach of 95% of the sent letters, whichever is more.

These things are only tested:
- **The commands give each step the right letters and options, and print its answer correctly.** No run crashes or hangs.
- Cells, options and holidays are read correctly, the right date is shown, steps at the same time are put in order, and `--out` never replaces an input.
- The families are good ones, and a common route gets one in a large log. Ties between families are settled as NOTES.md says, small ones are dissolved in the right order, and open letters change no sent letter's family.
- The sent letters' stays are all found, each open letter gets its own forecast, and the backlog is in order.
- The picture has the right positions, heights, marks and words. Its tests read coordinates and don't render them, so they could miss one shape hiding another.

To check it all, run `stet prove --thorough` and then `stet test --thorough --scripts`. The tests in src/scenes/ run whole commands on a simulated machine. The scripts in test/ run the built program on large logs, and compare its tables, pictures and refusals with a separate model in test/model.py.
