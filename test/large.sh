#!/bin/sh
# Charts a log of 200,000 letters, one of which has been open for as long as is allowed.
set -eu

# No run below needs more than a few seconds of the processor.
ulimit -t 40

"$PROGRAM" sample --letters 200000 > log.csv
echo 'forgotten,2014-07-01,legal review' >> log.csv

"$PROGRAM" chart log.csv --align signature --out chart.svg
grep -qF '200,001 letters in 6 families' chart.svg
[ "$(wc -c < chart.svg)" -lt 1000000 ]

"$PROGRAM" list log.csv --out list.csv
[ "$(tail -n +2 list.csv | cut -d, -f1 | sort -u | wc -l)" -eq 200001 ]
[ "$(wc -l < list.csv)" -eq 200002 ]
grep -q '^forgotten,.*,legal review 2609$' list.csv

"$PROGRAM" backlog log.csv --out backlog.csv
grep ',open,' list.csv | cut -d, -f1,2 | sort > open.csv
tail -n +2 backlog.csv | cut -d, -f1,2 | sort | cmp - open.csv
sed -n 2p backlog.csv | grep -q '^forgotten,[1-6],2609,legal review,2609,[0-9]*,yes,,$'

# However they're thinned, the stuck stripes stand for the backlog's stuck letters.
marked=$(grep -o 'and stuck[^<]*' chart.svg | awk '{ total += NF > 2 ? $5 : 1 } END { print total }')
[ "$marked" -eq "$(grep -c ',yes,' backlog.csv)" ]

# Small families are dissolved, and leaving out the open letters changes no sent letter's row.
"$PROGRAM" list log.csv --families 12 --min-size 15000 | grep ',sent,' > folded.csv
cut -d, -f2 folded.csv | uniq -c | awk '$1 < 15000 || $2 != NR { bad = 1 } END { exit bad || NR < 2 }'
awk -F, 'NR == FNR { sent[$1]; next } FNR == 1 || $1 in sent' folded.csv log.csv > sent.csv
"$PROGRAM" list sent.csv --families 12 --min-size 15000 | tail -n +2 | cmp - folded.csv

# Upside down it has no tie, so it needs no --order. With one, far from its partner, it does.
{ head -n 1 log.csv; tail -n +2 log.csv | tac; } > backward.csv
"$PROGRAM" list backward.csv | cmp - list.csv
echo 'forgotten,2014-07-01,drafting' >> backward.csv
"$PROGRAM" list backward.csv 2>&1 | grep -qF 'at line 2, and the log runs backward'
"$PROGRAM" chart backward.csv --align signature --order newest-first > backward.svg
cmp backward.svg chart.svg

# Long representatives add little to the time that 200,000 other letters take. These 108 last over
# 1,000 years between them, so counting every letter's edits to each would pass the limit above.
{
  echo 'letter,date,step'
  seq 200000 | sed 's/.*/&,2024-05-27,drafting\n&,2024-06-10,signature\n&,2024-06-28,sent/'
  for year in $(seq 2015 2023); do
    for month in $(seq -w 12); do
      echo "long-$year-$month,2014-07-01,legal review"
      echo "long-$year-$month,$year-$month-01,rework"
      echo "long-$year-$month,2024-06-28,sent"
    done
  done
} > long.csv
"$PROGRAM" chart long.csv --families 109 --align signature --out long.svg
grep -qF '200,108 letters in 109 families' long.svg
[ "$(wc -c < long.svg)" -lt 1000000 ]
"$PROGRAM" list long.csv --families 109 --out long-list.csv
[ "$(grep -c '^\(long-[0-9-]*\),[0-9]*,\1,0,sent,' long-list.csv)" -eq 108 ]

# The same goes if the 200,000 are open, though they're compared with each long one's beginning.
grep -v '^[0-9]*,2024-06-28,sent$' long.csv > young.csv
"$PROGRAM" list young.csv --families 109 --out young-list.csv
[ "$(grep -c '^[0-9]*,1,long-[0-9-]*,25,open,' young-list.csv)" -eq 200000 ]

# Letters with a mistyped year are refused before any time is spent on them.
seq 1000 | sed 's/.*/typo-&,0024-03-01,rework/' >> log.csv
"$PROGRAM" list log.csv 2>&1 | grep -qF '"typo-1" lasts from 0024-03-01 to 2024-06-28'

# Asking for more families than there are histories gives each sent one its own.
"$PROGRAM" sample --letters 10000 | "$PROGRAM" list - --families 1000000 > own.csv
[ "$(grep ',sent,' own.csv | cut -d, -f4 | sort -u)" = 0 ]

# Thousands of families can be dissolved, one at a time.
"$PROGRAM" sample --letters 30000 | "$PROGRAM" chart - --families 1000000 --min-size 30000 > one.svg
grep -qF '30,000 letters in 1 family' one.svg

# Two common routes begin alike, among thousands of different histories. Each has its own family.
"$PROGRAM" sample --letters 30000 > common.csv
seq 5000 | while read -r n; do
  printf '%s\n' "quick-$n,2024-03-04,rework" "quick-$n,2024-03-05,signature" "quick-$n,2024-03-05,sent"
  printf '%s\n' "slow-$n,2024-03-04,rework" "slow-$n,2024-03-05,signature" "slow-$n,2024-06-05,sent"
done >> common.csv
"$PROGRAM" list common.csv --out common-list.csv
grep -q '^slow-1,[0-9]*,slow-[0-9]*,0,' common-list.csv

# One letter in 16 of a million takes nearly ten years, or has been open for that long.
awk 'BEGIN { print "letter,date,step"; for (i = 0; i < 1000000; i++) {
  print i ",2017-03-01,drafting"; print i (i % 16 ? ",2017-03-08,sent" : ",2027-01-08,sent") } }' > slow.csv
"$PROGRAM" chart slow.csv --out slow.svg
grep -qF '62,500 sent: half within 2,573 days' slow.svg
grep -v ',2027-01-08,' slow.csv | "$PROGRAM" chart - --as-of 2027-01-08 --out unsent.svg
grep -qF '1,000,000 letters in 1 family, with 62,500 still open' unsent.svg
