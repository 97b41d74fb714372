# Notes

## Open questions
- **Should an open letter be compared as if it were finished?** It's compared by the days that it has had so far, so one that has only just arrived joins the quickest family, and may move as the log grows.
- **Can a letter come back after it's sent?** A step on a later date than `sent` is refused as a mistake in the log. A letter that comes back needs a new name.
- **Where does a letter go if it never took the step that the stripes are aligned on?** It keeps its place in its family, is drawn pale, and ends at the line.

## Rules that must always hold
1. Every letter is in one family, and only one.
2. A family's representative is a real letter of that family, shown with its own history.
3. A letter that's still open ends in a mark that no sent letter has, and never counts in a completion time.
4. However far the stripes are thinned, a family's share of the height is its share of the letters.
5. A history has one stage for each working day that the letter was in the office, and none for a weekend or a holiday.
6. No letter is fewer edits from another family's representative than from its own.
7. A row that can't be understood stops the run and is named. It's never skipped.
