#!/bin/sh
# Runs README.md's examples with the built program, $PROGRAM, and checks that they print as shown.
set -eu

project=$(dirname "$0")/..
mkdir tmp
cp "$PROGRAM" tmp/terrain
ln -s "$project/example" example

# An example is an indented block that starts with "$ ". Blank lines aren't compared.
awk '/^    \$ / { inside = 1 } /^[^ ]/ { inside = 0 } inside && NF { print substr($0, 5) }' \
  "$project/README.md" > shown
grep -q '^\$ tmp/terrain reskin' shown

sed -n 's/^\$ //p' shown | while read -r command; do
  echo "\$ $command"
  sh -c "$command" 2>&1 || true  # One example is of a failure, and each failure prints its reason.
done | grep . | diff shown -
