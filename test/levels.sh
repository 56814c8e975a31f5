#!/bin/sh
# Checks that a quota costs about the same whatever the order of its alerts' levels. It compares Stet's
# counts of the work and of the heap's bytes, so a busy machine gives the same answer.
set -e

# Prints the work and the most memory that 100 alerts on 10,000 members take, in the order and way $1.
measure() {
  report=$(stet eval bench/levels.stet --cost "run(100, $1)")
  case $report in *" => "[0-9]*) ;; *) echo "$report" >&2; exit 1 ;; esac
  echo "$report" | sed -n 's/.*cost: \([0-9]*\) units of work, and \([0-9]*\) bytes of heap.*/\1 \2/p'
}

rising=$(measure ":rising, :registered")
for job in ":falling, :registered" ":falling, :lowered" ":rising, :lowered"; do
  set -- $(measure "$job") $rising
  [ $# -eq 4 ]
  echo "$job: $1 units of work and $2 bytes, against $3 and $4"
  [ "$1" -le $((10 * $3)) ]
  [ "$2" -le $((3 * $4)) ]
done

# This checks the answers and the wakes with 1,000 alerts on 100,000 members.
stet build bench/levels.stet -o tmp/levels
tmp/levels
