#!/bin/sh
# Adds the package to a new program, and builds and runs the README's examples as a user would.
set -e
. test/helpers.sh
enter_new_program

# Prints what the README's example number $1 prints.
example() {
  awk -v wanted="$1" '/^```$/ { inside = 0 } inside && seen == wanted; /^```stet$/ { inside = 1; seen++ }' \
    "$package/README.md" > src/main.stet
  stet release >&2 || exit 1
  out/main
}

[ "$(example 1)" = "Monster hunter: 100 slain" ]
message="the team's quota is used up"
[ "$(example 2)" = "$(printf '%s\n' "$message" "January: 120" "$message")" ]
[ "$(example 3)" = "record 1: the team has used 30
record 2 is set aside: a counter can't be given a negative amount
record 3: ann has used 100" ]
