#!/bin/sh
# Checks the built program's answers, and its speed, on logs of 10,000 letters to a million.
# Each check runs in an empty folder of its own, and they're listed at the end.
set -eu

# No run below needs more than a few seconds of the processor.
ulimit -t 40

# Prints 200,000 letters, and one more that has been open for as long as is allowed.
large_log() {
  "$PROGRAM" sample --letters 200000
  echo 'forgotten,2014-07-01,legal review'
}

# Prints 200,000 short letters and 108 long ones. The long ones last over 1,000 years between them,
# so counting every letter's edits to each would pass the limit above.
log_with_long_letters() {
  echo 'letter,date,step'
  seq 200000 | sed 's/.*/&,2024-05-27,drafting\n&,2024-06-10,signature\n&,2024-06-28,sent/'
  for year in $(seq 2015 2023); do
    for month in $(seq -w 12); do
      echo "long-$year-$month,2014-07-01,legal review"
      echo "long-$year-$month,$year-$month-01,rework"
      echo "long-$year-$month,2024-06-28,sent"
    done
  done
}

chart_list_and_backlog_agree() {
  large_log > log.csv
  "$PROGRAM" chart log.csv --align signature --out chart.svg
  grep -qF '200,001 letters in 6 families' chart.svg
  [ "$(wc -c < chart.svg)" -lt 1000000 ]

  "$PROGRAM" list log.csv --out list.csv
  [ "$(tail -n +2 list.csv | cut -d, -f1 | sort -u | wc -l)" -eq 200001 ]
  [ "$(wc -l < list.csv)" -eq 200002 ]
  grep -q '^forgotten,.*,legal review 2609$' list.csv

  "$PROGRAM" backlog log.csv --out backlog.csv
  grep ',open,' list.csv | cut -d, -f1,2 | sort > open.csv
  tail -n +2 backlog.csv | cut -d, -f1,2 | sort | cmp - open.csv
  sed -n 2p backlog.csv | grep -q '^forgotten,[1-6],2609,legal review,2609,[0-9]*,yes,,$'

  # However they're thinned, the stuck stripes stand for the backlog's stuck letters.
  marked=$(grep -o 'and stuck[^<]*' chart.svg | awk '{ total += NF > 2 ? $5 : 1 } END { print total }')
  [ "$marked" -eq "$(grep -c ',yes,' backlog.csv)" ]
}

small_families_are_dissolved() {
  large_log > log.csv
  "$PROGRAM" list log.csv --families 12 --min-size 15000 | grep ',sent,' > folded.csv
  cut -d, -f2 folded.csv | uniq -c | awk '$1 < 15000 || $2 != NR { bad = 1 } END { exit bad || NR < 2 }'

  # Leaving out the open letters changes no sent letter's row.
  awk -F, 'NR == FNR { sent[$1]; next } FNR == 1 || $1 in sent' folded.csv log.csv > sent.csv
  "$PROGRAM" list sent.csv --families 12 --min-size 15000 | tail -n +2 | cmp - folded.csv
}

thousands_of_families_are_dissolved() {
  "$PROGRAM" sample --letters 30000 | "$PROGRAM" chart - --families 1000000 --min-size 30000 > one.svg
  grep -qF '30,000 letters in 1 family' one.svg
}

# This asks for more families than there are histories.
each_sent_history_can_have_a_family() {
  "$PROGRAM" sample --letters 10000 | "$PROGRAM" list - --families 1000000 > own.csv
  [ "$(grep ',sent,' own.csv | cut -d, -f4 | sort -u)" = 0 ]
}

# Two common histories begin alike, among thousands of different ones.
a_common_history_has_its_own_family() {
  "$PROGRAM" sample --letters 30000 > log.csv
  seq 5000 | while read -r n; do
    printf '%s\n' "quick-$n,2024-03-04,rework" "quick-$n,2024-03-05,signature" "quick-$n,2024-03-05,sent"
    printf '%s\n' "slow-$n,2024-03-04,rework" "slow-$n,2024-03-05,signature" "slow-$n,2024-06-05,sent"
  done >> log.csv
  "$PROGRAM" list log.csv --out list.csv
  grep -q '^slow-1,[0-9]*,slow-[0-9]*,0,' list.csv
}

an_upside_down_log_gives_the_same_answers() {
  large_log > log.csv
  "$PROGRAM" list log.csv --out list.csv
  "$PROGRAM" chart log.csv --align signature --out chart.svg

  # It has no tie, so it needs no --order.
  { head -n 1 log.csv; tail -n +2 log.csv | tac; } > backward.csv
  "$PROGRAM" list backward.csv | cmp - list.csv

  # With a tie whose two rows are far apart, it does.
  echo 'forgotten,2014-07-01,drafting' >> backward.csv
  "$PROGRAM" list backward.csv 2>&1 | grep -qF 'at line 2, and the log runs backward'
  "$PROGRAM" chart backward.csv --align signature --order newest-first > backward.svg
  cmp backward.svg chart.svg
}

mistyped_years_are_refused_quickly() {
  large_log > log.csv
  seq 1000 | sed 's/.*/typo-&,0024-03-01,rework/' >> log.csv
  "$PROGRAM" list log.csv 2>&1 | grep -qF '"typo-1" lasts from 0024-03-01 to 2024-06-28'
}

long_representatives_add_little_time() {
  log_with_long_letters > log.csv
  "$PROGRAM" chart log.csv --families 109 --align signature --out chart.svg
  grep -qF '200,108 letters in 109 families' chart.svg
  [ "$(wc -c < chart.svg)" -lt 1000000 ]
  "$PROGRAM" list log.csv --families 109 --out list.csv
  [ "$(grep -c '^\(long-[0-9-]*\),[0-9]*,\1,0,sent,' list.csv)" -eq 108 ]

  # The same goes if the 200,000 are open, though they're compared with each long one's beginning.
  grep -v '^[0-9]*,2024-06-28,sent$' log.csv > young.csv
  "$PROGRAM" list young.csv --families 109 --out young-list.csv
  [ "$(grep -c '^[0-9]*,1,long-[0-9-]*,25,open,' young-list.csv)" -eq 200000 ]
}

# One letter in 16 of a million takes nearly ten years, or has been open for that long.
many_slow_letters_chart_quickly() {
  awk 'BEGIN { print "letter,date,step"; for (i = 0; i < 1000000; i++) {
    print i ",2017-03-01,drafting"; print i (i % 16 ? ",2017-03-08,sent" : ",2027-01-08,sent") } }' > log.csv
  "$PROGRAM" chart log.csv --out slow.svg
  grep -qF '62,500 sent: half within 2,573 days' slow.svg
  grep -v ',2027-01-08,' log.csv | "$PROGRAM" chart - --as-of 2027-01-08 --out unsent.svg
  grep -qF '1,000,000 letters in 1 family, with 62,500 still open' unsent.svg
}

# The first command that fails ends the script, so the last name printed is the check that failed.
check() {
  echo "checking: $1"
  mkdir "$1"
  (cd "$1"; "$1")
}

check chart_list_and_backlog_agree
check small_families_are_dissolved
check thousands_of_families_are_dissolved
check each_sent_history_can_have_a_family
check a_common_history_has_its_own_family
check an_upside_down_log_gives_the_same_answers
check mistyped_years_are_refused_quickly
check long_representatives_add_little_time
check many_slow_letters_chart_quickly
