# Notes

## Open questions
There are none.

## Rules that must always hold
1. Every letter is in one family, and only one.
2. A family's representative is a real letter of that family, shown with its own history.
3. A letter that's still open ends in a mark that no sent letter has, and never counts in a completion time.
4. However far the stripes are thinned, a family's share of the height is its share of the letters.
5. A history has one stage for each working day that the letter was in the office, and none for a weekend or a holiday.
6. No letter is fewer edits from another family's representative than from its own, by the count that applies to it.
7. A row that can't be understood stops the run and is named. It's never skipped.
8. A letter is refused just when a stated rule says so, and none is dropped or shortened instead.
9. A log turned upside down below its header, with `--order newest-first`, gives the same list and chart as the original with `--order oldest-first`.
10. Once any letter is sent, adding or removing open letters never changes a representative, a sent letter's family, a limit or a completion time.
11. `backlog` has each open letter once, and no other.
12. In each family, the stripes marked stuck stand for just as many letters as `backlog` calls stuck, however they're thinned.
13. With `--min-size N`, no family has fewer than N letters, unless it's the only one.
14. A common route is never passed over just because the log is large.
15. However many letters are open, they can't stretch the stack or the cards' shared scale past 30 days or three times the reach of 95% of the sent ones, whichever is more.
16. No holidays' file that's named is ignored or overwritten.

## Other rules
- Working days are Monday to Friday. A step on a day off counts as taken on the next working day. The letter's history has that day, even if it's after the log's last date or `--as-of`. That goes for sending too, so a letter that arrives on Friday and is sent on Saturday takes two days.
- A history includes the day of arrival and the day of sending, so a letter that's sent at once takes one day.
- A day shows the last stage entered on it. A step that's over within a day isn't drawn, but the stripes can still be aligned on it.
- Rows may come in any order. Within a date, `arrival` is first and `sent` is last. The rest go by time, with none counting as midnight, and then by their order in the file, which is from the bottom with `--order newest-first`.
- Times are the office's own, so one with a time zone is refused.
- Headings and steps may be in any case, `arrived` means `arrival`, and other columns are ignored, whatever they're called. A header that has `letter`, `date` or `step` twice, in any case, is refused. Letters' names have to match exactly, apart from spaces around them.
- An `arrival` may be repeated, up to and on the date that work began.
- A step on a later date than `sent` is refused, so a letter that comes back needs a new name. One on the same date is accepted, so a letter that's sent at 09:00 and reworked at 15:00 counts as sent.
- A letter whose only step is `sent` is refused, as is a log with no letters.
- A date in the future is refused unless `--as-of` is given, and that may only be in the future if the log goes as far. Rows after `--as-of` are left out, and so are letters that hadn't arrived.
- An edit adds a day, removes one or changes its stage, and each costs the same.
- Representatives are chosen from the sent letters alone, as if the open ones weren't there. Sent letters with the same days share a family, so there may be fewer families than were asked for.
- An open letter's edits to a representative are the fewest to any beginning of it, from none of its days to all, and `list` shows that count. The letter joins the nearest family, and may move as the log grows.
- Families are numbered from the shortest representative to the longest. A tie for a sent letter goes to the lower number. One for an open letter goes to the family with the most sent letters, and then to the lower number. Alignment and thinning never change families.
- If no letter has been sent, the open ones are grouped as sent ones would be, by their whole histories. Only then is a representative an open letter.
- `--min-size N` acts after the families are found. While the smallest has fewer than N sent letters, and isn't the only one, it's dissolved. Of two that are equally small, the higher number goes. If no letter has been sent, the open ones are counted instead.
- After each family is dissolved, the letters are placed again among the representatives that are left, by the usual edits and ties, so a small family may grow enough to stay. No new representative is chosen. The families that are left keep their order, and are numbered from 1 without gaps.
- A *stay* is an unbroken run of days in one stage of a history. A stage's *limit* is the fewest days that at least 90% of the sent letters' stays in it don't exceed, across all families. With fewer than five such stays, it has none. An open letter is *stuck* if its last stay is longer than that stage's limit.
- `--limits` replaces the limits of just the stages that it names. It takes only `waiting`, `drafting`, `legal-review`, `signature` and `rework`, spelled so and once each, with a whole number of at least 1 in plain digits. Anything else exits with 2, as does a number too large for any option (over 2^63 - 1). A second `--limits` adds to the first, and may not name a stage again.
- For a letter that's N days into a stay, the forecast takes every sent letter's stay in that stage that had an Nth day, and counts the days of its history after that day. Counts of 0 are left out. It gives the fewest days that at least 50%, and 90%, of the counts don't exceed. With fewer than five counts there's no forecast.
- In `backlog`, stuck letters come first. Within each part, more `days_in_stage` comes first, and then they go by name alone, whichever families they're in. Names are compared by their bytes, so `O10` is before `O2`.
- A letter that never took the step that the stripes are aligned on stays in its family, is drawn pale, and ends at the line.
- Within a family, sent letters come first, then open ones that aren't stuck, then stuck ones, and then the pale ones in the same order. Each of those six kinds is thinned apart and keeps at least one stripe, so there may be a few more stripes than were asked for.
- A stuck letter's arrowhead is easy to tell from the other open letters', even on thin stripes. Its stripe's hover text says that it's stuck, though a stripe under a pixel tall may not answer to hovering. Where any are stuck, the key explains the mark, the heading says how many, and so does the card of each family that has any.
- Heights are never rounded up, so in a very large log a tiny family's band may be under a pixel. It still has its card.
- A stripe that reaches over 30 days from the line, and over three times as far as 95% of them, is cut off with a dotted mark. Once any letter is sent, only sent letters count toward that 95%. Each side of the line is judged apart. The stripe keeps at least 30 days on each side, its height, any arrowhead, and its whole history on hover. So a small, slow family doesn't stretch the stack, though its card shows more.
- A card's chart counts from arrival, whatever the stripes are aligned on, and covers all the family's letters, however they're thinned.
- The cards share one scale, which is the one that the stack has when it's aligned on arrival. A card whose representative doesn't fit on it says "on a longer scale", and runs to its longest letter that's at most three times as long as the representative.
- A card's caption is cut at 78 characters, and the name in it at 24. `list` has both in full.
- `--out` may not name an input, or a file with just the same contents, which is how one that was piped in is recognized. A log that was changed on its way through the pipe can't be.
- An option that takes one value keeps the last if it's given twice.
- In the CSV of `list` and `backlog`, a name that looks like a formula, such as `=A1`, gets an apostrophe before it, so that a spreadsheet won't run it.
