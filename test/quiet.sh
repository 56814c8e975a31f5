#!/bin/sh
# Checks that waiting triggers don't slow an increment that wakes nobody. It compares Stet's count of
# the work, and not times, so a busy machine gives the same answer.
set -e
. test/helpers.sh

# Prints the work of a thousand increments beside $2 triggers in the crowd $1. None may be woken.
increments() {
  measure test/loads/quiet.stet "add_quietly(:$1, $2, 0)" 0
  setup=$work
  measure test/loads/quiet.stet "add_quietly(:$1, $2, 1000)" 0
  echo $((work - setup))
}

for crowd in own_line one_pool many_pools many_quotas elsewhere; do
  few=$(increments $crowd 3)
  many=$(increments $crowd 3000)
  echo "$crowd: $few units of work beside 3 triggers, and $many beside 3000"
  [ "$many" -gt 0 ]
  [ "$many" -le "$few" ]
done
