#!/bin/sh
# Runs the README's first example as it's shown, with $PROGRAM in place of a new build.
set -eu
readme=$(dirname "$0")/../README.md

# Prints the README's first block that's fenced with this language.
block() { awk -v fence='```'"$1" '$0 == fence { on = 1; next } on && /^```/ { exit } on' "$readme"; }

mkdir tmp
ln -s "$PROGRAM" tmp/main
block sh | grep -vx 'stet build' | sh -e > report
test -s report
block text | diff - report
