#!/bin/sh
# Checks that waiting triggers don't slow an increment that wakes nobody. It compares Stet's count of
# the work, and not times, so a busy machine gives the same answer.
set -e

# Prints the work that registering $2 triggers and making $3 increments takes.
work() {
  report=$(stet eval test/loads/quiet.stet --cost "add_quietly(:$1, $2, $3)")
  case $report in *" => 0"*) ;; *) echo "$report" >&2; exit 1 ;; esac
  echo "$report" | sed -n 's/.*cost: \([0-9]*\) units of work.*/\1/p'
}

# Prints the work of a thousand increments beside $2 triggers.
increments() {
  with=$(work "$1" "$2" 1000)
  without=$(work "$1" "$2" 0)
  echo $((with - without))
}

for crowd in own_line one_pool many_pools many_quotas elsewhere; do
  few=$(increments $crowd 3)
  many=$(increments $crowd 3000)
  echo "$crowd: $few units of work beside 3 triggers, and $many beside 3000"
  [ "$many" -gt 0 ]
  [ "$many" -le "$few" ]
done
