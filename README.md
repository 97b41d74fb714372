# Paths of a Thousand Letters

Draws a correspondence office's log as an SVG, with a thin stripe for each letter and a color for each stage. Letters whose working days are few edits apart are stacked together as a family. Each family has a card with its count, its completion times, a real letter that represents it, and a chart of its stages day by day. An open letter ends in an arrowhead. In a browser, hover over a stripe to see its letter.

## Running it

    stet build -o letters
    ./letters sample --out log.csv                # a made-up log of 1,000 letters
    ./letters chart log.csv --out chart.svg
    ./letters chart log.csv --align legal-review --families 4 --stripes 300 --out review.svg
    ./letters list log.csv --as-of 2024-03-29     # each letter's family and history, as CSV

The log is a CSV file, or `-` for standard input, with a row for each step that a letter takes:

    letter,date,step
    L-1,2024-03-01,arrival
    L-1,2024-03-04 09:30,drafting
    L-1,2024-03-06,signature
    L-1,2024-03-07,sent

The steps are `arrival`, `drafting`, `legal review`, `signature`, `rework` and `sent`. A letter arrives with its first row, so `arrival` is only needed if it waits before work begins. A letter with no `sent` row is open.

| Option | What it does |
|-|-|
| `--families N` | Finds N families. The default is 6. |
| `--as-of DATE` | Shows the office on that date. The default is the log's last. |
| `--holidays FILE` | Leaves out these dates, one on each line, as well as weekends. |
| `--align STEP` | Lines the stripes up where that step first begins. The default is `arrival`. |
| `--stripes N` | Thins the stripes to about N. The default is 1,000. |
| `--title TEXT` | Sets the heading. |

The last three are for `chart` alone. The exit code is 1 for a mistake in an input, 2 for a wrong option or a file that can't be read, and 3 if the output can't be written. A million made-up letters take about 5 seconds and 1.2 GB.

## What's proved, and what's tested

Proved, for any histories:
- Every letter is in exactly one family, and each representative is one of its family's letters. This relies on the search choosing different, real letters, which is checked on every run.
- No letter is fewer edits from another family's representative than from its own. Counting the edits is only tested, against the textbook's table.
- "Half within" and "90% within" are the exact figures for the sent letters that they're given, whatever open ones are among them.
- Sorting a family loses and repeats no letter. However it's thinned, its stripes are its own letters, and their heights add up to its count.

Only tested:
- Reading the log, telling open letters from sent ones, and counting working days.
- How good the families are. The search ends when no single swap of a representative helps, which needn't be the best of all choices.
- The picture itself: marks, alignment, heights in pixels and cards. test/picture.py reads the SVG back and compares it with histories that it works out separately.
