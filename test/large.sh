#!/bin/sh
# Runs each command on a hall as large as the largest synagogues: 2,400 seats, in feet.
set -eu

. "$(dirname "$0")/large-hall"

"$PROGRAM" check hall.room | grep -q 'It has 2,400'
"$PROGRAM" pace hall.room > pace
grep -q '^With 900 guests, reading at up to' pace

# The usual number of rays is too few for the back of so large a hall.
grep -q 'Try more --rays' pace

"$PROGRAM" listen hall.room > listen
awk '/^(empty|900 guests) / { gsub(",", ""); if ($NF + $(NF - 1) == 100000) ended++ }
  END { exit ended != 2 }' listen

"$PROGRAM" compare hall.room > compare
grep -q '^Rows nearer the desk' compare
grep -q '^Moves of the desk, rows or guests are only suggested' compare
