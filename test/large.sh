#!/bin/sh
# Charts a log of 200,000 letters, one of which has been open since a mistyped year.
set -eu

# No run below needs more than a few seconds of the processor.
ulimit -t 40

"$PROGRAM" sample --letters 200000 > log.csv
echo 'forgotten,1024-03-01,legal review' >> log.csv

"$PROGRAM" chart log.csv --align signature --out chart.svg
grep -qF '200,001 letters in 6 families' chart.svg
[ "$(wc -c < chart.svg)" -lt 1000000 ]

"$PROGRAM" list log.csv --out list.csv
[ "$(tail -n +2 list.csv | cut -d, -f1 | sort -u | wc -l)" -eq 200001 ]
[ "$(wc -l < list.csv)" -eq 200002 ]

# Asking for more families than there are histories gives each history its own.
"$PROGRAM" sample --letters 10000 | "$PROGRAM" list - --families 1000000 > own.csv
[ "$(tail -n +2 own.csv | cut -d, -f4 | sort -u)" = 0 ]

# Two common routes begin alike, among thousands of different histories. Each has its own family.
"$PROGRAM" sample --letters 30000 > common.csv
seq 5000 | while read -r n; do
  printf '%s\n' "quick-$n,2024-03-04,rework" "quick-$n,2024-03-05,signature" "quick-$n,2024-03-05,sent"
  printf '%s\n' "slow-$n,2024-03-04,rework" "slow-$n,2024-03-05,signature" "slow-$n,2024-06-05,sent"
done >> common.csv
"$PROGRAM" list common.csv --out common-list.csv
grep -q '^slow-1,[0-9]*,slow-[0-9]*,0,' common-list.csv
