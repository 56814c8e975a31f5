#!/bin/sh
# Runs batches of a million increments, and checks what they return.
set -e
stet build bench/large_batches.stet -o tmp/large_batches
tmp/large_batches
