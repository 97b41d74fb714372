# Notes

## Open questions
There are none.

## Rules that must always hold
1. Every letter is in one family, and only one. No other family's representative is fewer edits from it, by the count that applies to it.
2. A family's representative is a real letter of that family, shown with its own history.
3. A letter that's still open ends in a mark that no sent letter has, and never counts in a completion time.
4. However far the stripes are thinned, a family's share of the height is its share of the letters, and its stripes marked stuck stand for just as many letters as `backlog` calls stuck.
5. A history has one stage for each working day that the letter was in the office, and none for a weekend or a holiday.
6. A row that can't be understood stops the run and is named. A letter is refused just when a stated rule says so. Neither is ever skipped or shortened instead.
7. A log turned upside down below its header, with `--order newest-first`, gives the same list and chart as the original with `--order oldest-first`.
8. Once any letter is sent, adding or removing open letters never changes a representative, a sent letter's family, a limit or a completion time.
9. `backlog` has each open letter once, and no other.
10. With `--min-size N`, no family has fewer than N letters, unless it's the only one.
11. A common route is never passed over just because the log is large.
12. However many letters are open, they can't stretch a scale. On each side of the line, a stripe is cut off if it reaches over 30 days, and over three times as far as 95% of the sent letters (or of all, if none is sent). The cards share the scale that the stack has when it's aligned on arrival.
13. No holidays' file that's named is ignored or overwritten.

## Other rules

### The log
- Headings and steps may be in any case, `arrived` means `arrival`, and other columns are ignored, whatever they're called. Letters' names have to match exactly, apart from spaces around them.
- A log is refused if it has no letters, or if its header has `letter`, `date` or `step` twice, in any case.
- Times are the office's own, so one with a time zone is refused.
- Within a date, `arrival` is first and `sent` is last, and the rest go by time. So a letter that's sent at 09:00 and reworked at 15:00 counts as sent.

### Histories
- Working days are Monday to Friday. A step on a day off counts as taken on the next working day. The letter's history has that day, even if it's after the log's last date or `--as-of`. That goes for sending too, so a letter that arrives on Friday and is sent on Saturday takes two days.
- A history includes the day of arrival and the day of sending, so a letter that's sent at once takes one day.
- A day shows the last stage entered on it. A step that's over within a day isn't drawn, but the stripes can still be aligned on it.

### Families
- Sent letters with the same days share a family, so there may be fewer families than were asked for. If more than 2,000 are asked for, the pool is that large, and all of it is used.
- An open letter's edits to a sent representative are the fewest to any beginning of it, from none of its days to all, and `list` shows that count. The letter may change family as the log grows.
- Families are numbered from 1 without gaps, from the shortest representative to the longest. A tie for a sent letter goes to the lower number. One for an open letter goes to the family with the most sent letters, and then to the lower number. Alignment and thinning never change families.
- `--min-size` dissolves one family at a time, and of two that are equally small, the higher number goes. Its letters are placed among the representatives that are left before the next is chosen, so a small family may grow enough to stay.

### The backlog
- A stage's limit and its forecasts go by the stays of all the families together.
- For a letter that's N days into a stay, the forecast takes every sent letter's stay in that stage that had an Nth day, and counts the days of its history after that day. Counts of 0 are left out. It gives the fewest days that at least 50%, and 90%, of the counts don't exceed.
- Among the stuck letters, and among the rest, more `days_in_stage` comes first, and then they go by name alone, whichever families they're in. Names are compared by their bytes, so `O10` is before `O2`.

### The chart
- A letter that never took the step that the stripes are aligned on stays in its family, is drawn pale, and ends at the line.
- Within a family, sent letters come first, then open ones that aren't stuck, then stuck ones, and then the pale ones in the same order. Each of those six kinds is thinned apart and keeps at least one stripe, so there may be a few more stripes than were asked for.
- A stuck letter's arrowhead is easy to tell from the other open letters', even on thin stripes, and its stripe's hover text says that it's stuck. Where any are stuck, the key explains the mark, the heading says how many, and so does the card of each family that has any.
- Heights are never rounded up, so in a very large log a tiny family's band may be under a pixel. It still has its card.
- A stripe that's cut off has a dotted mark. It keeps at least 30 days on each side of the line, its height, any arrowhead, and its whole history on hover.
- A card's chart counts from arrival, whatever the stripes are aligned on, and covers all the family's letters, however they're thinned. If its representative doesn't fit on the shared scale, the card says "on a longer scale", and runs to its longest letter that's at most three times as long as the representative.
- A card's caption is cut at 78 characters, and the name in it at 24. `list` has both in full.

### Options and output
- An option that takes one value keeps the last if it's given twice.
- `--limits` takes only `waiting`, `drafting`, `legal-review`, `signature` and `rework`, spelled so and once each, with a whole number of at least 1 in plain digits. Anything else exits with 2, as does a number too large for any option (over 2^63 - 1). A second `--limits` adds to the first, and may not name a stage again.
- `--out` may not name an input, or a file with just the same contents, which is how one that was piped in is recognized. A log that was changed on its way through the pipe can't be.
- In the CSV of `list` and `backlog`, a name that looks like a formula, such as `=A1`, gets an apostrophe before it, so that a spreadsheet won't run it.
