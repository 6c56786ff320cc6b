#!/bin/sh
# Each program in README.md runs in a new project, and prints the block of text that follows it.
set -eu

package=$(pwd)
work=$(mktemp -d)
trap 'rm -r "$work"' EXIT

cd "$work"
awk '
  /^```stet$/ { count++; file = count ".program"; wants_output = 1; next }
  /^```text$/ && wants_output { file = count ".expected"; wants_output = 0; next }
  /^```/ { file = ""; next }
  file { print > file }
' "$package/README.md"

stet new fire tool empty > /dev/null
cd fire
stet add "$package" local/wildfire > /dev/null

for program in "$work"/*.program; do
  cp "$program" src/main.stet
  if grep -q '^import io$' src/main.stet; then stet needs --fix; fi
  stet run > "$work/actual"
  diff "${program%.program}.expected" "$work/actual"
done

test -s difference.svg
test -s virage.svg
