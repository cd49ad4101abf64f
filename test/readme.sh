#!/bin/sh
# Checks that each command that README.md shows after a `$` prints what's shown below it.
set -eu

project=$(dirname "$0")/..
mkdir tmp
ln -s "$PROGRAM" tmp/bottleneck
ln -s "$project/examples" examples

awk '/^\$ / { is_shown = 1 } /^```/ { is_shown = 0 } is_shown' "$project/README.md" > shown
[ -s shown ]

sed -n 's/^\$ //p' shown | while IFS= read -r command; do
  echo "\$ $command"
  sh -c "$command" < /dev/null
done > printed
diff shown printed
