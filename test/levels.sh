#!/bin/sh
# Checks that a quota costs about the same whatever the order of its alerts' levels. It compares Stet's
# counts of the work and of the heap's bytes, so a busy machine gives the same answer.
set -e
. test/helpers.sh

# Each run has 100 alerts on 10,000 members.
measure bench/levels.stet "run(100, :rising, :registered)"
rising_work=$work
rising_bytes=$bytes
for job in ":falling, :registered" ":falling, :lowered" ":rising, :lowered"; do
  measure bench/levels.stet "run(100, $job)"
  echo "$job: $work units of work and $bytes bytes, against $rising_work and $rising_bytes"
  [ "$work" -le $((10 * rising_work)) ]
  [ "$bytes" -le $((3 * rising_bytes)) ]
done

# This checks the answers and the wakes with 1,000 alerts on 100,000 members.
stet build bench/levels.stet -o tmp/levels
tmp/levels
