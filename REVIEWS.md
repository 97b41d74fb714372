# Reviews

## 2027-01-09, at 811e318

### What was tried
- 1,200 random logs against a new model, with shuffled rows, ties, holidays, `--as-of`, `--limits`, `--min-size`, alignment and thinning. `list`, `backlog` and the bands' counts all agreed with NOTES.md, and rules 9 and 10 held.
- Odd names, dates, headers, quotes and line endings; a log given twice or cut short; and `--out` through links, pipes and a full disk. Nothing panicked, and every SVG was well formed.
- Up to a million letters, histories of up to ten years, and up to 100,000 families asked for. `--min-size 50000` added no time. Three charts were rendered and looked at. Times are from 4 cores.

### Bugs, worst first
1. **`chart` takes minutes on a large log in which over 5% of the letters have been open for years,** as when an office never closes the ones that it drops.

       awk 'BEGIN { print "letter,date,step"; for (i = 0; i < 1000000; i++) {
         print i ",2017-03-01,drafting"; if (i % 16) print i ",2017-03-08,sent" } }' > log.csv
       letters chart log.csv --as-of 2027-01-08 --out chart.svg

   It should take seconds: `list` takes 2 s on this log, and `chart` takes 6.5 s with 25 in place of 16. It took 223 s. A varied ten-year log of a million letters took 57 s with 6% never sent, and 8 s with 4%. The million-letter sample goes from 7 s to 34 s with `--as-of 2027-01-08`.

2. **2,000 letters take over a minute and a half if they span ten years and none is sent,** as in an office that doesn't log sending.

       python3 -c "
       import datetime as D
       print('letter,date,step')
       for i in range(2000): print(i, D.date(2017,3,1) + D.timedelta(i*7//4), ['drafting','signature','rework'][i%3], sep=',')" > log.csv
       letters list log.csv

   It should take seconds, for a file of 2,001 lines. It took 101 s, and 0.1 s once a single sent letter was added. A log like it that spans two years took 5 s.

3. **A good log is refused if two of its other columns share a name,** as in an export that joins two tables.

       letter,date,step,note,note
       A,2024-03-04,drafting,a,b
       A,2024-03-08,sent,a,b

   `list` should give A "drafting 5", since NOTES.md says that other columns are ignored. It exits with 1: "line 1: two columns have the same name". So it does for `ID,id`.

4. **Two steps within a millisecond are put in the file's order, and not by time.** This needs a database's timestamps, so it's rare.

       letter,date,step
       A,2024-03-04 09:30:00.000900,signature
       A,2024-03-04 09:30:00.000100,drafting
       A,2024-03-08,sent

   `list` should give "signature 5", since the times are accepted and NOTES.md says that steps go by time. It gives "drafting 5", with no warning.

### For the owner to decide
Each of these follows the rules as they're written, but could hurt a user.
- **`--min-size` dissolves families that have more than N letters,** because open ones don't count. That's NOTES.md's open question, and it shows on the sample. With `--families 8 --as-of 2024-04-30 --min-size 60`, the family that waits 11 days goes, though its card said 77 letters (59 sent).
- **One mistyped year can make the whole backlog stuck.** Add `X,2025-06-03,drafting` to the sample, which ends in June 2024, and the stuck letters go from 1 to 102. `backlog` doesn't say which date it shows.
- **Forgotten letters can flatten the chart.** With 8% of a five-year log never sent, the stack and every card run to 1,300 days. The sent letters are slivers about 10 pixels wide at most, no route can be made out, and no option sets the scale.
- **Ditto marks in a column of notes swallow rows.** Take the rows `A,2024-03-05,signature,"` and `A,2024-03-06,sent,"`. As CSV they're one row, whose note has two lines. So A is in the backlog though it was sent, with no warning.
- **A log can be overwritten through a filter.** `head -500 log.csv | letters list - --out log.csv` replaces the whole log with the list, as NOTES.md warns.
