#!/bin/sh
# Checks that a wake, joining or leaving a line, and the calls on a quota cost little more in a large
# crowd than in a small one. A crowd of 10,000 has twice the logarithm of one of 100, so its steps may
# take twice the work. A renewal has a step for each member.
set -e
. test/helpers.sh

# Prints the work of one step of job $1, in a crowd of $2.
step() {
  measure test/loads/growth.stet "run(:$1, $2, false)"
  setup=$work
  measure test/loads/growth.stet "run(:$1, $2, true)"
  echo $(((work - setup) / answer))
}

for job in crowded_counter long_line wide_trigger quota_calls large_renewal falling_levels; do
  few=$(step $job 100)
  many=$(step $job 10000)
  echo "$job: $few units of work a step in a crowd of 100, and $many in one of 10000"
  [ "$many" -gt 0 ]
  [ "$many" -le $((2 * few)) ]
done
