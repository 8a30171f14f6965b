#!/bin/sh
# Runs each command that README.md shows after a $, and checks that it prints just what's shown.
set -e
project="$(dirname "$0")/.."
cp -r "$project/examples" .
mkdir tmp
ln -s "$PROGRAM" tmp/main

awk '/^    \$ / { is_shown = 1 } !/^    / { is_shown = 0 } is_shown { print substr($0, 5) }' \
  "$project/README.md" > shown
test -s shown
sed -n 's/^\$ //p' shown | while read -r command; do
  printf '$ %s\n' "$command"
  sh -c "$command"
done > printed
diff shown printed
