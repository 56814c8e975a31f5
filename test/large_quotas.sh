#!/bin/sh
# Runs the calls on quotas with a million members, alerts or quotas, and checks what they return.
set -e
stet build bench/large_quotas.stet -o tmp/large_quotas
tmp/large_quotas
