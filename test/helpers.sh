# What the scripts share. This has no #! line, so Stet doesn't run it as a script of its own.

# Makes the call $2 in the file $1, and sets `answer`, `work` and `bytes` to its result, its units of
# work and the most heap that it held. Those are Stet's counts, so a busy machine gives the same ones.
# It ends the script unless the result is a whole number, and is $3 if that's given.
measure() {
  report=$(stet eval "$1" --for 10m --cost "$2")
  answer=$(echo "$report" | sed -n 's/.* => \([0-9][0-9]*\)$/\1/p')
  work=$(echo "$report" | sed -n 's/.*cost: \([0-9][0-9]*\) units of work.*/\1/p')
  bytes=$(echo "$report" | sed -n 's/.* \([0-9][0-9]*\) bytes of heap at most.*/\1/p')
  if [ -z "$answer" ] || [ -z "$work" ] || [ -z "$bytes" ] || [ "$answer" != "${3:-$answer}" ]; then
    echo "$2 in $1 should give ${3:-a number} and its cost, but the report is: $report" >&2
    exit 1
  fi
}

# Moves to a new program that has added the package, whose folder is then `package`. The program is
# removed when the script ends.
enter_new_program() {
  package=$PWD
  scratch=$(mktemp -d)
  trap 'rm -rf "$scratch"' EXIT
  cd "$scratch"
  stet new user tool empty
  cd user
  stet add "$package" you/thresholds
}
