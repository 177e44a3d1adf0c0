#!/bin/sh
# Tests whole reports of `compare --carry`: which rows are carried, and in what order.
set -eu

. "$(dirname "$0")/helpers"

# Prints a left and a right row for each name, a metre apart from y = $1 on.
pairs() {
  y=$1
  shift
  for name in "$@"; do
    echo "row $name-left pew from 1 $y to 4.2 $y seats 6"
    echo "row $name-right pew from 5.8 $y to 9 $y seats 6"
    y=$((y + 1))
  done
}

# Of twenty rows, the back four are carried to the front.
{
  echo 'desk at 5 2 facing 5 20 mouth 1.9 fixed'
  pairs 7 A B C D E F G H I J
  echo 'curtain drapes velvet on b from 1 to 19 top 4 open'
} | hall 10 20 glass > chairs.room
expect_report compare chairs.room --rays 60000 --carry 4 <<'END'
Followed 60,000 rays from seed 1 for each choice, with 120 guests. The figures
are for the seats that guests are in. Pace is the most syllables a minute that
keeps the overlap within 25% at all that are rated. No choice moves more than 4
rows.

Choice                     Clarity  Gain  Worst    Echo  Pace  Unrated
As it is                       33%     0    28%  1.91 s   170        0
Curtain drapes closed          49%   +16    43%  1.22 s   270        0
Rows nearer the desk           38%    +5    27%  1.90 s   170        0
Those that help, together      54%   +21    43%  1.22 s   280        0

Suggestion:
  Close curtain drapes.
  Move row J-left 12.0 m, to run from 1 4 to 4.2 4.
  Move row J-right 12.0 m, to run from 5.8 4 to 9 4.
  Move row I-left 10.1 m, to run from 1 4.9 to 4.2 4.9.
  Move row I-right 10.1 m, to run from 5.8 4.9 to 9 4.9.

Marked as fixed: the desk.
END

# Of two rows that are equally far, the one with the lower x goes, wherever it is in the file.
hall 10 20 glass > pairs.room <<'END'
desk at 5 2 facing 5 20 mouth 1.9 fixed
row B-right pew from 5.8 12 to 9 12 seats 5
row A-right pew from 5.8 10 to 9 10 seats 5
row B-left pew from 1 12 to 4.2 12 seats 5
row A-left pew from 1 10 to 4.2 10 seats 5
END
expect_report compare pairs.room --rays 50000 --carry 1 <<'END'
Followed 50,000 rays from seed 1 for each choice, with 20 guests. The figures
are for the seats that guests are in. Pace is the most syllables a minute that
keeps the overlap within 25% at all that are rated. No choice moves more than 1
row.

Choice                Clarity  Gain  Worst    Echo  Pace  Unrated
As it is                  23%     0    20%  2.99 s   110        0
Rows nearer the desk      27%    +4    20%  2.98 s   110        0

Suggestion:
  Move row B-left 8.0 m, to run from 1 4 to 4.2 4.

Marked as fixed: the desk.
END

# Fewer rows may move than could be carried, since A has no place left.
hall 10 20 glass > five.room <<'END'
desk at 5 2 facing 5 20 mouth 1.9 fixed
row A pew from 2 6 to 8 6 seats 10
row B pew from 2 7.5 to 8 7.5 seats 10
row C pew from 2 9 to 8 9 seats 10
row D pew from 2 10.5 to 8 10.5 seats 10
row E pew from 2 12 to 8 12 seats 10
END
expect_report compare five.room --rays 50000 --carry 10 <<'END'
Followed 50,000 rays from seed 1 for each choice, with 50 guests. The figures
are for the seats that guests are in. Pace is the most syllables a minute that
keeps the overlap within 25% at all that are rated. No choice moves more than 10
rows.

Choice                Clarity  Gain  Worst    Echo  Pace  Unrated
As it is                  31%     0    23%  2.48 s   130        0
Rows nearer the desk      40%    +9    29%  2.53 s   140        0

Suggestion:
  Move row E 8.0 m, to run from 2 4 to 8 4.
  Move row D 5.6 m, to run from 2 4.9 to 8 4.9.
  Move row C 0.6 m, to run from 2 8.4 to 8 8.4.
  Move row B 0.6 m, to run from 2 6.9 to 8 6.9.

Marked as fixed: the desk.
END

# W2 and W1 have no place in their area, so M3 is tried.
hall 10 20 glass > women.room <<'END'
desk at 5 2 facing 5 20 mouth 1.9 fixed
row M1 pew from 2 7 to 8 7 seats 10
row M2 pew from 2 8.5 to 8 8.5 seats 10
row M3 pew from 2 10 to 8 10 seats 10
row W1 pew from 2 12.5 to 8 12.5 seats 10
row W2 pew from 2 13.5 to 8 13.5 seats 10
row W3 pew from 2 14.5 to 8 14.5 seats 10
area women from 0 11 to 10 20 guests 30
area bimah from 3 0 to 7 3.5
END
expect_report compare women.room --rays 60000 --carry 2 <<'END'
Followed 60,000 rays from seed 1 for each choice, with 60 guests. The figures
are for the seats that guests are in. Pace is the most syllables a minute that
keeps the overlap within 25% at all that are rated. No choice moves more than 2
rows.

Choice                Clarity  Gain  Worst    Echo  Pace  Unrated
As it is                  29%     0    23%  2.37 s   130        0
Rows nearer the desk      33%    +4    22%  2.37 s   130        0

Suggestion:
  Move row W3 3.0 m, to run from 2 11.5 to 8 11.5.
  Move row M3 6.0 m, to run from 2 4 to 8 4.

Marked as fixed: the desk.
END

# The desk doesn't count toward the limit.
cat > loose.room <<'END'
units feet
floor wood
ceiling plaster at 16
wall a plaster from 0 0 to 30 0
wall b glass from 30 0 to 30 60
wall c plaster from 30 60 to 0 60
wall d plaster from 0 60 to 0 0
desk at 15 3 facing 15 60 mouth 6
row A pew from 4 34 to 26 34 seats 10
row B pew from 4 38 to 26 38 seats 10
row C pew from 4 42 to 26 42 seats 10
area bimah from 8 0 to 22 16
END
expect_report compare loose.room --rays 50000 --carry 1 <<'END'
Followed 50,000 rays from seed 1 for each choice, with 30 guests. The figures
are for the seats that guests are in. Pace is the most syllables a minute that
keeps the overlap within 25% at all that are rated. No choice moves more than 1
row.

Choice                     Clarity  Gain  Worst    Echo  Pace  Unrated
As it is                       24%     0    22%  2.54 s   130        0
Rows nearer the desk           28%    +4    23%  2.52 s   130        0
Desk nearer the seats          27%    +3    24%  2.53 s   130        0
Those that help, together      32%    +8    25%  2.53 s   130        0

Suggestion:
  Move row C 24.3 ft, to run from 4 17.723 to 26 17.723.
  Move the desk 7.9 ft, to 15 10.873, facing 15 67.874.

Marked as fixed: nothing.
END

# One row of twenty-six gains too little to be suggested.
{
  echo 'desk at 5 2 facing 5 20 mouth 1.9 fixed'
  pairs 5 A B C D E F G H I J K L M
} | hall 10 20 glass > packed.room
expect_report compare packed.room --rays 60000 --carry 1 <<'END'
Followed 60,000 rays from seed 1 for each choice, with 156 guests. The figures
are for the seats that guests are in. Pace is the most syllables a minute that
keeps the overlap within 25% at all that are rated. No choice moves more than 1
row.

Choice                Clarity  Gain  Worst    Echo  Pace  Unrated
As it is                  39%     0    31%  1.69 s   190        0
Rows nearer the desk      40%    +1    31%  1.68 s   190        0

No choice is clearly better for the guests, so there's no suggestion.

Marked as fixed: the desk.
END

# Nobody sits in row Z, so its move is idle, and row A has its turn.
hall 10 20 plaster > roped-off.room <<'END'
desk at 5 2 facing 5 20 mouth 1.5 fixed
row A pew from 2 12 to 8 12 seats 10
row Z pew from 2 18 to 8 18 seats 10
area roped from 0 15 to 10 20 guests 0
congregation 10 spread
END
expect_report compare roped-off.room --carry 1 <<'END'
Followed 100,000 rays from seed 1 for each choice, with 10 guests. The figures
are for the seats that guests are in. Pace is the most syllables a minute that
keeps the overlap within 25% at all that are rated. No choice moves more than 1
row.

Choice                         Clarity  Gain  Worst    Echo  Pace  Unrated
As it is                           20%     0    19%  3.21 s   100        0
Guests nearest the desk            20%     0    19%  3.21 s   100        0
Guests farthest from the desk      20%     0    19%  3.21 s   100        0
Rows nearer the desk               44%   +24    37%  3.20 s   130        0

Suggestion:
  Move row A 8.0 m, to run from 2 4 to 8 4.

Marked as fixed: the desk.
END

# Sitting nearest is no help alone, but it's the best seating once a row is at the front.
hall 10 20 plaster > back-rows.room <<'END'
desk at 5 2 facing 5 20 mouth 1.5 fixed
row A pew from 2 17 to 8 17 seats 10
row Z pew from 2 18 to 8 18 seats 10
curtain k velvet on b from 0 to 20 top 4 open
curtain l velvet on d from 0 to 20 top 4 open
congregation 10 spread
END
expect_report compare back-rows.room --carry 1 <<'END'
Followed 100,000 rays from seed 1 for each choice, with 10 guests. The figures
are for the seats that guests are in. Pace is the most syllables a minute that
keeps the overlap within 25% at all that are rated. No choice moves more than 1
row.

Choice                         Clarity  Gain  Worst    Echo  Pace  Unrated
As it is                           21%     0    20%  3.21 s   100        0
Curtain k closed                   41%   +20    40%  1.51 s   230        0
Curtain l closed                   42%   +21    40%  1.52 s   230        0
Guests nearest the desk            20%    -1    20%  3.21 s   100        0
Guests farthest from the desk      21%     0    20%  3.21 s   100        0
Rows nearer the desk               29%    +8    19%  3.20 s   100        0
Those that help, together          80%   +59    74%  1.10 s   600        0

Suggestion:
  Close curtain l.
  Close curtain k.
  Move row Z 14.0 m, to run from 2 4 to 8 4.
  Ask the guests to sit nearest the desk.

Marked as fixed: the desk.
END

# Carrying a row is little help alone, but a great help if the guests then sit in it.
cat > sparse.room <<'END'
floor wood
ceiling plaster at 5
wall front wood from 0 0 to 10 0
wall right glass from 10 0 to 10 30
wall back plaster from 10 30 to 0 30
wall left brick from 0 30 to 0 0
desk at 5 1.5 facing 5 30 mouth 1.6 fixed
row R1 cushioned from 1 13 to 9 13 seats 10
row R2 cushioned from 1 14 to 9 14 seats 10
row R3 cushioned from 1 15 to 9 15 seats 10
row R4 cushioned from 1 16 to 9 16 seats 10
row R5 cushioned from 1 17 to 9 17 seats 10
row R6 cushioned from 1 18 to 9 18 seats 10
row R7 cushioned from 1 19 to 9 19 seats 10
row R8 cushioned from 1 20 to 9 20 seats 10
row R9 cushioned from 1 21 to 9 21 seats 10
row R10 cushioned from 1 22 to 9 22 seats 10
row R11 cushioned from 1 23 to 9 23 seats 10
row R12 cushioned from 1 24 to 9 24 seats 10
row R13 cushioned from 1 25 to 9 25 seats 10
row R14 cushioned from 1 26 to 9 26 seats 10
row R15 cushioned from 1 27 to 9 27 seats 10
row R16 cushioned from 1 28 to 9 28 seats 10
congregation 12 spread
END
expect_report compare sparse.room --carry 1 <<'END'
Followed 100,000 rays from seed 1 for each choice, with 12 guests. The figures
are for the seats that guests are in. Pace is the most syllables a minute that
keeps the overlap within 25% at all that are rated. No choice moves more than 1
row.

Choice                         Clarity  Gain  Worst    Echo  Pace  Unrated
As it is                           26%     0    22%  2.28 s   140        0
Guests nearest the desk            33%    +7    31%  2.26 s   150        0
Guests farthest from the desk      27%    +1    25%  2.28 s   140        0
Rows nearer the desk               27%    +1    23%  2.25 s   140        0
Those that help, together          54%   +28    33%  2.21 s   160        0

Suggestion:
  Move row R16 24.5 m, to run from 1 3.5 to 9 3.5.
  Ask the guests to sit nearest the desk.

Marked as fixed: the desk.
END
