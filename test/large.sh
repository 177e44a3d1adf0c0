#!/bin/sh
# Runs each command on a hall as large as the largest synagogues: 2,400 seats, in feet.
set -eu

{
  echo 'units feet'
  echo 'floor stone'
  echo 'ceiling plaster at 60'
  echo 'wall front stone from 0 0 to 100 0'
  echo 'wall right glass from 100 0 to 100 200'
  echo 'wall back stone from 100 200 to 0 200'
  echo 'wall left glass from 0 200 to 0 0'
  echo 'desk at 50 10 facing 50 200 mouth 8 fixed'
  echo 'curtain drapes velvet on right from 0 to 200 top 40 open'
  echo 'congregation 900 spread'
  for row in $(seq 1 50); do
    y=$((40 + 3 * row))
    echo "row L$row cushioned from 4 $y to 47 $y seats 24 fixed"
    echo "row R$row cushioned from 53 $y to 96 $y seats 24"
  done
} > hall.room

"$PROGRAM" check hall.room | grep -q 'It has 2,400'
"$PROGRAM" pace hall.room > pace
grep -q '^With 900 guests, reading at up to' pace

# The usual number of rays is too few for the back of so large a hall.
grep -q 'Try more --rays' pace

"$PROGRAM" listen hall.room > listen
awk '/^(empty|900 guests) / { gsub(",", ""); if ($NF + $(NF - 1) == 100000) ended++ }
  END { exit ended != 2 }' listen

"$PROGRAM" compare hall.room > compare
grep -q '^Rows nearer the desk' compare
grep -q '^Moves of the desk, rows or guests are only suggested' compare

# A hundred guests at the front are all rated, so rows may be moved for them.
sed 's/900 spread/100 front/' hall.room > front.room
"$PROGRAM" compare front.room > compare
grep -q '^  Move row R' compare
if grep -q 'Move row L' compare; then echo 'a fixed row was moved'; exit 1; fi

# Of the fifty loose rows, just the back three are carried.
"$PROGRAM" compare front.room --carry 3 > compare
test "$(awk '/^  Move row/ { printf "%s ", $3 }' compare)" = 'R50 R49 R48 '

# With the bimah, the aisle and a section marked, the loose rows still come forward within it.
{
  cat front.room
  echo 'area bimah from 30 0 to 70 18'
  echo 'area aisle from 47 18 to 53 200 clear'
  echo 'area women from 50 25 to 100 200 guests 48'
} > marked.room
"$PROGRAM" check marked.room | grep -q '^In area women: row R1, row R2,'
"$PROGRAM" compare marked.room > compare
awk '/^  Move row R/ { moved++; if ($10 < 26.4) astray++ } END { exit !moved || astray }' compare
