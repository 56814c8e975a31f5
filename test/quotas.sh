#!/bin/sh
# Runs the month of pooled quotas, which checks what each alert still lacks at the end. The digest
# covers which alerts fired, on which increments and in what order.
set -e
stet build bench/quotas/main.stet -o tmp/quotas
answer='693525 registered, 223096 fired, 29125 canceled, digest 14223155933321215330'
[ "$(tmp/quotas int)" = "int: $answer" ]
[ "$(tmp/quotas text)" = "text: $answer" ]
