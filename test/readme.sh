#!/bin/sh
# Runs the example in README.md, and checks that it prints just what's shown there.
set -eu

project=$(cd "$(dirname "$0")/.." && pwd)
mkdir tmp
ln -s "$PROGRAM" tmp/main
ln -s "$project/example" example

sed -n '/^## An example/,/^## Commands/s/^    //p' "$project/README.md" > shown
grep -q -e '--rates' shown
sed -n 's/^\$ //p' shown | while read -r command; do
  echo "\$ $command"
  $command 2>&1 || echo "exit code $?"
done | diff shown -
