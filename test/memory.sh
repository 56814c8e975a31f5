#!/bin/sh
# Checks that the memory of triggers that have gone is used again, even on other counters. It
# compares Stet's count of the heap's bytes, which includes the spare room in lists.
set -e
. test/helpers.sh

# Prints the most memory that the call $2 in the load $1 held. It has to return $3.
peak() {
  measure "test/loads/memory/$1.stet" "$2" "$3"
  echo "$bytes"
}

for kept in 0 1; do
  few=$(peak events "play(4, $kept)" $((4 * kept)))
  many=$(peak events "play(44, $kept)" $((44 * kept)))
  echo "keeping $kept a day: $few bytes for 4 days, and $many for 44"

  # A day leaves just its counter and the triggers that are kept.
  [ "$many" -le $((few + 40 * 1000)) ]
done

for kept in 0 1; do
  few=$(peak canceled "play(4, $kept)" $((4 * kept)))
  many=$(peak canceled "play(365, $kept)" $((365 * kept)))
  echo "open quotas that keep $kept: $few bytes for 4 days, and $many for 365"
  [ "$many" -le $((2 * few)) ]
done

for seed in 1 2 3; do
  few=$(peak turnover "play(4, $seed)" 4)
  many=$(peak turnover "play(104, $seed)" 104)
  echo "random calls with seed $seed: $few bytes for 4 days, and $many for 104"

  # A day leaves just its counter, and its quota with a few members and alerts.
  [ "$many" -le $((few + 100 * 2000)) ]
done

# Checks that job $1, which fires $2 alerts in a period, holds within 1% as much after many as after 3.
compare() {
  few=$(peak periods "$1(3)" $((3 * $2)))
  many=$(peak periods "$1(100)" $((100 * $2)))
  echo "$1: $few bytes for 3 periods, and $many for 100"
  [ "$many" -le $((few + few / 100)) ]
}

compare renew_all 3030
compare replace_all 303
