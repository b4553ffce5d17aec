#!/bin/sh
# Runs each of README.md's examples, and compares what it prints with what's shown there.
# An example is an indented block that begins with "$ " and its command.
set -eu

top=$(dirname "$0")/..
mkdir tmp examples
cp "$PROGRAM" tmp/main
cp "$top"/examples/*.json examples

awk '
  /^    \$ / { name = "example" ++count; blanks = ""; print substr($0, 7) > (name ".sh"); next }
  name == "" { next }
  /^$/ { blanks = blanks "\n"; next }
  /^    / { print blanks substr($0, 5) > (name ".txt"); blanks = ""; next }
  { name = "" }
' "$top/README.md"

for example in example*.sh; do
  sh "$example" > out
  diff "${example%.sh}.txt" out
done
