#!/bin/sh
# Runs the benchmark's large loads, each of which checks how many triggers fired.
set -e
stet build bench/main.stet -o tmp/bench
tmp/bench
