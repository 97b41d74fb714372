# Reviews

## 2027-01-09, at 811e318

### What was tried
- 1,200 random logs against a new model, with shuffled rows, ties, holidays, `--as-of`, `--limits`, `--min-size`, alignment and thinning. `list`, `backlog` and the bands' counts all agreed with NOTES.md, and rules 9 and 10 held.
- Odd names, dates, headers, quotes and line endings; a log given twice or cut short; and `--out` through links, pipes and a full disk. Nothing panicked, and every SVG was well formed.
- Up to a million letters, histories of up to ten years, and up to 100,000 families asked for. `--min-size 50000` added no time. Three charts were rendered and looked at. Times are from 4 cores.

### Bugs, worst first
1. **`chart` takes minutes on a large log in which over 5% of the letters have been open for years,** as when an office never closes the ones that it drops.

       awk 'BEGIN { print "letter,date,step"; for (i = 0; i < 1000000; i++) {
         print i ",2017-03-01,drafting"; if (i % 16) print i ",2017-03-08,sent" } }' > log.csv
       letters chart log.csv --as-of 2027-01-08 --out chart.svg

   It should take seconds: `list` takes 2 s on this log, and `chart` takes 6.5 s with 25 in place of 16. It took 223 s. A varied ten-year log of a million letters took 57 s with 6% never sent, and 8 s with 4%. The million-letter sample goes from 7 s to 34 s with `--as-of 2027-01-08`.

2. **2,000 letters take over a minute and a half if they span ten years and none is sent,** as in an office that doesn't log sending.

       python3 -c "
       import datetime as D
       print('letter,date,step')
       for i in range(2000): print(i, D.date(2017,3,1) + D.timedelta(i*7//4), ['drafting','signature','rework'][i%3], sep=',')" > log.csv
       letters list log.csv

   It should take seconds, for a file of 2,001 lines. It took 101 s, and 0.1 s once a single sent letter was added. A log like it that spans two years took 5 s.

3. **A good log is refused if two of its other columns share a name,** as in an export that joins two tables.

       letter,date,step,note,note
       A,2024-03-04,drafting,a,b
       A,2024-03-08,sent,a,b

   `list` should give A "drafting 5", since NOTES.md says that other columns are ignored. It exits with 1: "line 1: two columns have the same name". So it does for `ID,id`.

4. **Two steps within a millisecond are put in the file's order, and not by time.** This needs a database's timestamps, so it's rare.

       letter,date,step
       A,2024-03-04 09:30:00.000900,signature
       A,2024-03-04 09:30:00.000100,drafting
       A,2024-03-08,sent

   `list` should give "signature 5", since the times are accepted and NOTES.md says that steps go by time. It gives "drafting 5", with no warning.

### For the owner to decide
Each of these follows the rules as they're written, but could hurt a user.
- **`--min-size` dissolves families that have more than N letters,** because open ones don't count. That's NOTES.md's open question, and it shows on the sample. With `--families 8 --as-of 2024-04-30 --min-size 60`, the family that waits 11 days goes, though its card said 77 letters (59 sent).
- **One mistyped year can make the whole backlog stuck.** Add `X,2025-06-03,drafting` to the sample, which ends in June 2024, and the stuck letters go from 1 to 102. `backlog` doesn't say which date it shows.
- **Forgotten letters can flatten the chart.** With 8% of a five-year log never sent, the stack and every card run to 1,300 days. The sent letters are slivers about 10 pixels wide at most, no route can be made out, and no option sets the scale.
- **Ditto marks in a column of notes swallow rows.** Take the rows `A,2024-03-05,signature,"` and `A,2024-03-06,sent,"`. As CSV they're one row, whose note has two lines. So A is in the backlog though it was sent, with no warning.
- **A log can be overwritten through a filter.** `head -500 log.csv | letters list - --out log.csv` replaces the whole log with the list, as NOTES.md warns.

## 2027-01-09, second review, at d7d3371

The program is the same as above, so those findings still stand, and aren't repeated.

### What was tried
- Whether the families are good ones. On 400 small random logs, trying every swap of a representative found none that helps. The sample's six routes were found at four sizes, from 1,000 letters to a million. Logs with a planted route gave bug 1.
- Charts in Chromium: which stripe is under each pixel, and whether any text overflows.
- Odd holidays' files, repeated and extreme options, names that look like formulas or hold control characters, dates from year 1 to 9999, and the line numbers in messages. Nothing panicked.
- Many families together with `--min-size`, on a million letters. `--min-size 50000` adds nothing to `--families 12`, but takes `--families 1000` from 16 s to 23 s, and `--families 10000` from 42 s to 87 s.

### Bugs, worst first
1. **In a large log, a route that a fifth of the letters take can get no family.** Here every fifth letter goes on from signature to 40 to 60 days of rework, and no other has any.

       python3 -c "
       import datetime as D, random
       R = random.Random(1).randint
       days = [d for i in range(999) if (d := D.date(2023,1,2) + D.timedelta(i)).weekday() < 5]
       print('letter,date,step')
       for i in range(100000):
         plan = [('arrival',R(1,5)), ('drafting',R(1,10)), ('legal review',R(1,15)), ('signature',R(1,5))]
         if i % 5 == 0: plan += [('rework',R(40,60)), ('signature',R(1,5))]
         t = i % 500
         for step, n in plan: print(i, days[t], step, sep=','); t += n
         print(i, days[t-1], 'sent', sep=',')" > log.csv
       letters chart log.csv --out chart.svg

   The 20,000 reworked letters should be a family, or several, since SPEC.md says that letters taking similar routes form visible families. With just the first 50,000 letters, they are one.

   With all 100,000, no representative has any rework. The reworked letters are spread over all six families, each at least 41 edits from its representative, and the quickest family's card says "half within 12 days, 90% within 57". There's no warning. Five other seeds, a million letters and `--families 2` lose the route too, and `--families 12` finds it.

   NOTES.md lets a rare *history* be passed over, but this is a whole route. README.md says that the search ends when no single swap helps, yet making letter `0` family 6's representative would cut the total edits from 1,407,437 to 669,452.

2. **Hovering can't reach some stuck letters' stripes, once a log has more letters than stripes.**

       letters sample --letters 2000 | letters chart - --out chart.svg

   Hovering over L-1733's stripe should say that it's stuck, as NOTES.md says. The stripe is 0.53 pixels tall, and in Chromium at 100% no pixel belongs to it (by `elementFromPoint`). The pixels there name other letters, L-1793 and L-1796, as just "still open", and the arrowhead has no text of its own. With `--letters 100000`, 3 of the 8 stuck stripes can't be reached, including the only ones for family 2's 34 stuck letters and family 5's 32. The arrowheads are drawn, and `backlog` names the letters.

### For the owner to decide
- **A second `--holidays` silently replaces the first,** though a second `--limits` adds to it. With a file for each year, one year's holidays count as working days. Given two files that hold 2024-03-05 and 2024-03-06, a letter drafted on 03-04 and sent on 03-08 takes 4 days, and not 3. The first file isn't safe from `--out` either.
- **A letter that moved today can be called stuck for weeks.** Take `A,2024-03-04,signature`, `A,2024-03-22 09:00,rework` and `A,2024-03-22 15:00,signature`. With `--limits signature=5`, `backlog` says that A has been in signature for 15 days, and is stuck. That follows the rule that a day shows only its last stage.
- **A heading can lose its end.** `--title` is cut at 80 characters, which neither README.md nor NOTES.md says. One in capitals can run off the page before that, as "WORKLOAD OF THE HOME AND COMMONWEALTH CORRESPONDENCE BUREAU, MARCH AND MAY 2024" does by 40 pixels.
