#!/bin/sh
# Runs large loads of plain triggers, each of which checks how many triggers fired.
set -e
stet build bench/large_loads.stet -o tmp/large_loads
tmp/large_loads
