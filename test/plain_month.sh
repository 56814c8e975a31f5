#!/bin/sh
# Runs the month of plain triggers, which checks what each still lacks at the end. The digest covers
# which triggers fired, on which increments and in what order.
set -e
stet build bench/plain_month.stet -o tmp/plain_month
answer='693525 registered, 223096 fired, 29125 canceled, digest 14223155933321215330'
[ "$(tmp/plain_month int)" = "int: $answer" ]
[ "$(tmp/plain_month text)" = "text: $answer" ]
