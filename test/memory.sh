#!/bin/sh
# Checks that the memory of triggers that have gone is used again, even on other counters. It
# compares Stet's count of the heap's bytes, which includes the spare room in lists.
set -e

# Prints the most memory that $2 days of test/loads/memory/$1.stet held, if $3 triggers are kept from each.
peak() {
  report=$(stet eval "test/loads/memory/$1.stet" --for 10m --cost "play($2, $3)")
  case $report in *" => $(($2 * $3))"*) ;; *) echo "$report" >&2; exit 1 ;; esac
  echo "$report" | sed -n 's/.* \([0-9]*\) bytes of heap at most.*/\1/p'
}

for kept in 0 1; do
  few=$(peak events 4 $kept)
  many=$(peak events 44 $kept)
  echo "keeping $kept a day: $few bytes for 4 days, and $many for 44"

  # A day leaves just its counter and the triggers that are kept.
  [ "$many" -le $((few + 40 * 1000)) ]
done

for kept in 0 1; do
  few=$(peak canceled 4 $kept)
  many=$(peak canceled 365 $kept)
  echo "open quotas that keep $kept: $few bytes for 4 days, and $many for 365"
  [ "$many" -le $((2 * few)) ]
done

# Prints the most memory that $1 days of random calls held, with the seed $2.
turnover() {
  report=$(stet eval test/loads/memory/turnover.stet --cost "play($1, $2)")
  case $report in *" => $1"*) ;; *) echo "$report" >&2; exit 1 ;; esac
  echo "$report" | sed -n 's/.* \([0-9]*\) bytes of heap at most.*/\1/p'
}

for seed in 1 2 3; do
  few=$(turnover 4 $seed)
  many=$(turnover 104 $seed)
  echo "random calls with seed $seed: $few bytes for 4 days, and $many for 104"

  # A day leaves just its counter, and its quota with a few members and alerts.
  [ "$many" -le $((few + 100 * 2000)) ]
done

# Prints the most memory that $2 periods of job $1 held, each of which has to fire $3 alerts.
periods() {
  report=$(stet eval test/loads/memory/periods.stet --cost "$1($2)")
  case $report in *" => $(($2 * $3))"*) ;; *) echo "$report" >&2; exit 1 ;; esac
  echo "$report" | sed -n 's/.* \([0-9]*\) bytes of heap at most.*/\1/p'
}

# Checks that job $1, which fires $2 alerts in a period, holds within 1% as much after many as after 3.
compare() {
  few=$(periods "$1" 3 "$2")
  many=$(periods "$1" 100 "$2")
  echo "$1: $few bytes for 3 periods, and $many for 100"
  [ "$many" -le $((few + few / 100)) ]
}

compare renew_all 3030
compare replace_all 303
