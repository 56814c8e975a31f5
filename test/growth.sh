#!/bin/sh
# Checks that a wake, joining or leaving a line, and the calls on a quota cost little more in a large
# crowd than in a small one. A crowd of 10,000 has twice the logarithm of one of 100, so its steps may
# take twice the work. A renewal has a step for each member.
set -e

# Prints the steps and the work of `run($1)`.
measure() {
  stet eval test/loads/growth.stet --cost "run($1)" |
    sed -n -e 's/.* => \([0-9]*\)$/\1/p' -e 's/.*cost: \([0-9]*\) units of work.*/\1/p'
}

# Prints the work of one step of job $1, in a crowd of $2.
step() {
  set -- $(measure ":$1, $2, true") $(measure ":$1, $2, false")
  [ $# -eq 4 ]
  echo $((($2 - $4) / $1))
}

for job in crowded_counter long_line wide_trigger quota_calls large_renewal falling_levels; do
  few=$(step $job 100)
  many=$(step $job 10000)
  echo "$job: $few units of work a step in a crowd of 100, and $many in one of 10000"
  [ "$many" -gt 0 ]
  [ "$many" -le $((2 * few)) ]
done
