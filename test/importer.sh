#!/bin/sh
# Adds the package to a new program, and builds and runs the README's example as a user would.
set -e
package=$PWD
work=$(mktemp -d)
trap 'rm -rf "$work"' EXIT
cd "$work"
stet new user tool empty
cd user
stet add "$package" you/thresholds
sed -n '/^```stet$/,/^```$/p' "$package/README.md" | grep -v '^```' > src/main.stet
stet release
[ "$(out/main)" = "the team's quota is used up" ]
