# Notes

## Open questions
There are none.

## Rules that must always hold
1. Every letter is in one family, and only one.
2. A family's representative is a real letter of that family, shown with its own history.
3. A letter that's still open ends in a mark that no sent letter has, and never counts in a completion time.
4. However far the stripes are thinned, a family's share of the height is its share of the letters.
5. A history has one stage for each working day that the letter was in the office, and none for a weekend or a holiday.
6. No letter is fewer edits from another family's representative than from its own.
7. A row that can't be understood stops the run and is named. It's never skipped.
8. A letter is refused just when a stated rule says so, and none is dropped or shortened instead.
9. A log turned upside down below its header, with `--order newest-first`, gives the same list and chart as the original with `--order oldest-first`.

## Other rules
- Working days are Monday to Friday. A step on a day off counts as taken on the next working day. The letter's history has that day, even if it's after the log's last date or `--as-of`. That goes for sending too, so a letter that arrives on Friday and is sent on Saturday takes two days.
- A history includes the day of arrival and the day of sending, so a letter that's sent at once takes one day.
- A day shows the last stage entered on it. A step that's over within a day isn't drawn, but the stripes can still be aligned on it.
- Rows may come in any order. Within a date, `arrival` is first and `sent` is last. The rest go by time, with none counting as midnight, and then by their order in the file, which is from the bottom with `--order newest-first`.
- Times are the office's own, so one with a time zone is refused.
- Headings and steps may be in any case, `arrived` means `arrival`, and other columns are ignored. Letters' names have to match exactly, apart from spaces around them.
- An `arrival` may be repeated, up to and on the date that work began.
- A step on a later date than `sent` is refused, so a letter that comes back needs a new name. One on the same date is accepted, so a letter that's sent at 09:00 and reworked at 15:00 counts as sent.
- A letter whose only step is `sent` is refused, as is a log with no letters.
- A date in the future is refused unless `--as-of` is given, and that may only be in the future if the log goes as far. Rows after `--as-of` are left out, and so are letters that hadn't arrived.
- An edit adds a day, removes one or changes its stage, and each costs the same.
- An open letter is compared by its days so far, so one that has only just arrived joins the quickest family, and may move as the log grows.
- Letters with the same days share a family, so there may be fewer families than were asked for.
- Families are numbered from the shortest representative to the longest, and a tie for a letter goes to the lower number. Alignment and thinning never change them.
- Above 2,000 different histories, representatives are chosen from 2,000 that stand for the rest. A history that one letter in 2,000 has is always among them. Rarer ones may be passed over, however odd they are.
- A representative is an open letter only if no sent letter had the same days.
- A letter that never took the step that the stripes are aligned on stays in its family, is drawn pale, and ends at the line.
- Within a family, sent letters come before open ones, and pale ones last. Each of those four kinds is thinned apart and keeps at least one stripe, so there may be a few more stripes than were asked for.
- Heights are never rounded up, so in a very large log a tiny family's band may be under a pixel. It still has its card.
- A stripe that reaches over 30 days from the line, and over three times as far as 95% of them, is cut off with a dotted mark. It keeps at least 30 days on each side. So a small, slow family doesn't stretch the stack, though its card shows more.
- A card's chart counts from arrival, whatever the stripes are aligned on, and covers all the family's letters, however they're thinned.
- The cards share one scale. A card whose representative doesn't fit on it says "on a longer scale", and runs to its longest letter that's at most three times as long as the representative.
- A card's caption is cut at 78 characters, and the name in it at 24. `list` has both in full.
- `--out` may not name an input, or a file with just the same contents, which is how one that was piped in is recognized. A log that was changed on its way through the pipe can't be.
