#!/bin/sh
# Tests whole reports of `compare --carry`, from the built program, $PROGRAM.
set -eu

# Runs the program, which has to succeed and print just what's on standard input.
expect_report() {
  "$PROGRAM" "$@" > out < /dev/null
  diff - out || { echo "$*: the report differs"; exit 1; }
}

# Prints a room's file: a hall of 10 m by 20 m, and the lines on standard input.
hall() {
  cat <<'END'
floor wood
ceiling plaster at 5
wall a plaster from 0 0 to 10 0
wall b glass from 10 0 to 10 20
wall c plaster from 10 20 to 0 20
wall d plaster from 0 20 to 0 0
desk at 5 2 facing 5 20 mouth 1.9 fixed
END
  cat
}

# Prints a left and a right row for each name, a metre apart from y = $1 on.
pairs() {
  y=$1
  shift
  for name in "$@"; do
    echo "row $name-left pew from 1 $y to 4.2 $y seats 6"
    echo "row $name-right pew from 5.8 $y to 9 $y seats 6"
    y=$((y + 1))
  done
}

# Of twenty rows, the back four are carried to the front.
{
  pairs 7 A B C D E F G H I J
  echo 'curtain drapes velvet on b from 1 to 19 top 4 open'
} | hall > chairs.room
expect_report compare chairs.room --rays 60000 --carry 4 <<'END'
Followed 60,000 rays from seed 1 for each choice, with 120 guests. The figures
are for the seats that guests are in. Pace is the most syllables a minute that
keeps the overlap within 25% at all that are rated. No choice moves more than 4
rows.

Choice                     Clarity  Gain  Worst    Echo  Pace  Unrated
As it is                       33%     0    28%  1.91 s   170        0
Curtain drapes closed          49%   +16    43%  1.22 s   270        0
Rows nearer the desk           38%    +5    27%  1.90 s   170        0
Those that help, together      54%   +21    43%  1.22 s   280        0

Suggestion:
  Close curtain drapes.
  Move row J-left 12.0 m, to run from 1 4 to 4.2 4.
  Move row J-right 12.0 m, to run from 5.8 4 to 9 4.
  Move row I-left 10.1 m, to run from 1 4.9 to 4.2 4.9.
  Move row I-right 10.1 m, to run from 5.8 4.9 to 9 4.9.

Marked as fixed: the desk.
END

# Of two rows that are equally far, the one with the lower x goes, wherever it is in the file.
hall > pairs.room <<'END'
row B-right pew from 5.8 12 to 9 12 seats 5
row A-right pew from 5.8 10 to 9 10 seats 5
row B-left pew from 1 12 to 4.2 12 seats 5
row A-left pew from 1 10 to 4.2 10 seats 5
END
expect_report compare pairs.room --rays 50000 --carry 1 <<'END'
Followed 50,000 rays from seed 1 for each choice, with 20 guests. The figures
are for the seats that guests are in. Pace is the most syllables a minute that
keeps the overlap within 25% at all that are rated. No choice moves more than 1
row.

Choice                Clarity  Gain  Worst    Echo  Pace  Unrated
As it is                  23%     0    20%  2.99 s   110        0
Rows nearer the desk      27%    +4    20%  2.98 s   110        0

Suggestion:
  Move row B-left 8.0 m, to run from 1 4 to 4.2 4.

Marked as fixed: the desk.
END

# Fewer rows may move than could be carried, since A has no place left.
hall > five.room <<'END'
row A pew from 2 6 to 8 6 seats 10
row B pew from 2 7.5 to 8 7.5 seats 10
row C pew from 2 9 to 8 9 seats 10
row D pew from 2 10.5 to 8 10.5 seats 10
row E pew from 2 12 to 8 12 seats 10
END
expect_report compare five.room --rays 50000 --carry 10 <<'END'
Followed 50,000 rays from seed 1 for each choice, with 50 guests. The figures
are for the seats that guests are in. Pace is the most syllables a minute that
keeps the overlap within 25% at all that are rated. No choice moves more than 10
rows.

Choice                Clarity  Gain  Worst    Echo  Pace  Unrated
As it is                  31%     0    23%  2.48 s   130        0
Rows nearer the desk      40%    +9    29%  2.53 s   140        0

Suggestion:
  Move row E 8.0 m, to run from 2 4 to 8 4.
  Move row D 5.6 m, to run from 2 4.9 to 8 4.9.
  Move row C 0.6 m, to run from 2 8.4 to 8 8.4.
  Move row B 0.6 m, to run from 2 6.9 to 8 6.9.

Marked as fixed: the desk.
END

# W2 and W1 have no place in their area, so M3 is tried.
hall > women.room <<'END'
row M1 pew from 2 7 to 8 7 seats 10
row M2 pew from 2 8.5 to 8 8.5 seats 10
row M3 pew from 2 10 to 8 10 seats 10
row W1 pew from 2 12.5 to 8 12.5 seats 10
row W2 pew from 2 13.5 to 8 13.5 seats 10
row W3 pew from 2 14.5 to 8 14.5 seats 10
area women from 0 11 to 10 20 guests 30
area bimah from 3 0 to 7 3.5
END
expect_report compare women.room --rays 60000 --carry 2 <<'END'
Followed 60,000 rays from seed 1 for each choice, with 60 guests. The figures
are for the seats that guests are in. Pace is the most syllables a minute that
keeps the overlap within 25% at all that are rated. No choice moves more than 2
rows.

Choice                Clarity  Gain  Worst    Echo  Pace  Unrated
As it is                  29%     0    23%  2.37 s   130        0
Rows nearer the desk      33%    +4    22%  2.37 s   130        0

Suggestion:
  Move row W3 3.0 m, to run from 2 11.5 to 8 11.5.
  Move row M3 6.0 m, to run from 2 4 to 8 4.

Marked as fixed: the desk.
END

# The desk doesn't count toward the limit.
cat > loose.room <<'END'
units feet
floor wood
ceiling plaster at 16
wall a plaster from 0 0 to 30 0
wall b glass from 30 0 to 30 60
wall c plaster from 30 60 to 0 60
wall d plaster from 0 60 to 0 0
desk at 15 3 facing 15 60 mouth 6
row A pew from 4 34 to 26 34 seats 10
row B pew from 4 38 to 26 38 seats 10
row C pew from 4 42 to 26 42 seats 10
area bimah from 8 0 to 22 16
END
expect_report compare loose.room --rays 50000 --carry 1 <<'END'
Followed 50,000 rays from seed 1 for each choice, with 30 guests. The figures
are for the seats that guests are in. Pace is the most syllables a minute that
keeps the overlap within 25% at all that are rated. No choice moves more than 1
row.

Choice                     Clarity  Gain  Worst    Echo  Pace  Unrated
As it is                       24%     0    22%  2.54 s   130        0
Rows nearer the desk           28%    +4    23%  2.52 s   130        0
Desk nearer the seats          27%    +3    24%  2.53 s   130        0
Those that help, together      32%    +8    25%  2.53 s   130        0

Suggestion:
  Move row C 24.3 ft, to run from 4 17.723 to 26 17.723.
  Move the desk 7.9 ft, to 15 10.873, facing 15 67.874.

Marked as fixed: nothing.
END

# One row of twenty-six gains too little to be suggested.
pairs 5 A B C D E F G H I J K L M | hall > packed.room
expect_report compare packed.room --rays 60000 --carry 1 <<'END'
Followed 60,000 rays from seed 1 for each choice, with 156 guests. The figures
are for the seats that guests are in. Pace is the most syllables a minute that
keeps the overlap within 25% at all that are rated. No choice moves more than 1
row.

Choice                Clarity  Gain  Worst    Echo  Pace  Unrated
As it is                  39%     0    31%  1.69 s   190        0
Rows nearer the desk      40%    +1    31%  1.68 s   190        0

No choice is clearly better for the guests, so there's no suggestion.

Marked as fixed: the desk.
END
