#!/bin/sh
# Checks the moves that compare suggests in the largest hall.
set -eu

. "$(dirname "$0")/large-hall"

# A hundred guests at the front are all rated, so rows may be moved for them.
sed 's/900 spread/100 front/' hall.room > front.room
"$PROGRAM" compare front.room > compare
grep -q '^  Move row R' compare
if grep -q 'Move row L' compare; then echo 'a fixed row was moved'; exit 1; fi

# Of the fifty loose rows, just the back three are carried.
"$PROGRAM" compare front.room --carry 3 > compare
test "$(awk '/^  Move row/ { printf "%s ", $3 }' compare)" = 'R50 R49 R48 '

# With the bimah, the aisle and a section marked, the loose rows still come forward within it.
{
  cat front.room
  echo 'area bimah from 30 0 to 70 18'
  echo 'area aisle from 47 18 to 53 200 clear'
  echo 'area women from 50 25 to 100 200 guests 48'
} > marked.room
"$PROGRAM" check marked.room | grep -q '^In area women: row R1, row R2,'
"$PROGRAM" compare marked.room > compare
awk '/^  Move row R/ { moved++; if ($10 < 26.4) astray++ } END { exit !moved || astray }' compare
