#!/bin/sh
# Tests that the built program, $PROGRAM, finds the advice that's there to be found.
set -eu

# Runs the program, which has to succeed and print just what's on standard input.
expect_report() {
  "$PROGRAM" "$@" > out < /dev/null
  diff - out || { echo "$*: the report differs"; exit 1; }
}

# Prints a room's file: a hall of 10 m by 20 m, and the lines on standard input.
hall() {
  cat <<'END'
floor wood
ceiling plaster at 5
wall a plaster from 0 0 to 10 0
wall b plaster from 10 0 to 10 20
wall c plaster from 10 20 to 0 20
wall d plaster from 0 20 to 0 0
END
  cat
}

# Sitting nearest is no help alone, but it's the best seating once a row is at the front.
hall > back-rows.room <<'END'
desk at 5 2 facing 5 20 mouth 1.5 fixed
row A pew from 2 17 to 8 17 seats 10
row Z pew from 2 18 to 8 18 seats 10
curtain k velvet on b from 0 to 20 top 4 open
curtain l velvet on d from 0 to 20 top 4 open
congregation 10 spread
END
expect_report compare back-rows.room --carry 1 <<'END'
Followed 100,000 rays from seed 1 for each choice, with 10 guests. The figures
are for the seats that guests are in. Pace is the most syllables a minute that
keeps the overlap within 25% at all that are rated. No choice moves more than 1
row.

Choice                         Clarity  Gain  Worst    Echo  Pace  Unrated
As it is                           21%     0    20%  3.21 s   100        0
Curtain k closed                   41%   +20    40%  1.51 s   230        0
Curtain l closed                   42%   +21    40%  1.52 s   230        0
Guests nearest the desk            20%    -1    20%  3.21 s   100        0
Guests farthest from the desk      21%     0    20%  3.21 s   100        0
Rows nearer the desk               29%    +8    19%  3.20 s   100        0
Those that help, together          80%   +59    74%  1.10 s   600        0

Suggestion:
  Close curtain l.
  Close curtain k.
  Move row Z 14.0 m, to run from 2 4 to 8 4.
  Ask the guests to sit nearest the desk.

Marked as fixed: the desk.
END

# Carrying a row is little help alone, but a great help if the guests then sit in it.
cat > sparse.room <<'END'
floor wood
ceiling plaster at 5
wall front wood from 0 0 to 10 0
wall right glass from 10 0 to 10 30
wall back plaster from 10 30 to 0 30
wall left brick from 0 30 to 0 0
desk at 5 1.5 facing 5 30 mouth 1.6 fixed
row R1 cushioned from 1 13 to 9 13 seats 10
row R2 cushioned from 1 14 to 9 14 seats 10
row R3 cushioned from 1 15 to 9 15 seats 10
row R4 cushioned from 1 16 to 9 16 seats 10
row R5 cushioned from 1 17 to 9 17 seats 10
row R6 cushioned from 1 18 to 9 18 seats 10
row R7 cushioned from 1 19 to 9 19 seats 10
row R8 cushioned from 1 20 to 9 20 seats 10
row R9 cushioned from 1 21 to 9 21 seats 10
row R10 cushioned from 1 22 to 9 22 seats 10
row R11 cushioned from 1 23 to 9 23 seats 10
row R12 cushioned from 1 24 to 9 24 seats 10
row R13 cushioned from 1 25 to 9 25 seats 10
row R14 cushioned from 1 26 to 9 26 seats 10
row R15 cushioned from 1 27 to 9 27 seats 10
row R16 cushioned from 1 28 to 9 28 seats 10
congregation 12 spread
END
expect_report compare sparse.room --carry 1 <<'END'
Followed 100,000 rays from seed 1 for each choice, with 12 guests. The figures
are for the seats that guests are in. Pace is the most syllables a minute that
keeps the overlap within 25% at all that are rated. No choice moves more than 1
row.

Choice                         Clarity  Gain  Worst    Echo  Pace  Unrated
As it is                           26%     0    22%  2.28 s   140        0
Guests nearest the desk            33%    +7    31%  2.26 s   150        0
Guests farthest from the desk      27%    +1    25%  2.28 s   140        0
Rows nearer the desk               27%    +1    23%  2.25 s   140        0
Those that help, together          54%   +28    33%  2.21 s   160        0

Suggestion:
  Move row R16 24.5 m, to run from 1 3.5 to 9 3.5.
  Ask the guests to sit nearest the desk.

Marked as fixed: the desk.
END

# The left wall is entered in two pieces, as at a door, and the row still slides along it.
cat > pieces.room <<'END'
floor wood
ceiling plaster at 5
wall a plaster from 0 0 to 10 0
wall b plaster from 10 0 to 10 20
wall c plaster from 10 20 to 0 20
wall d plaster from 0 20 to 0 13.5
wall e plaster from 0 13.5 to 0 0
desk at 5 2 facing 5 20 mouth 1.5 fixed
row A pew from 0.3 14 to 6.3 14 seats 10
END
expect_report compare pieces.room <<'END'
Followed 100,000 rays from seed 1 for each choice, with 10 guests. The figures
are for the seats that guests are in. Pace is the most syllables a minute that
keeps the overlap within 25% at all that are rated.

Choice                Clarity  Gain  Worst    Echo  Pace  Unrated
As it is                  19%     0    18%  3.24 s   100        0
Rows nearer the desk      42%   +23    33%  3.23 s   120        0

Suggestion:
  Move row A 10.0 m, to run from 0.3 4 to 6.3 4.

Marked as fixed: the desk.
END

# Nobody sits in row Z, so its move is idle, and row A has its turn.
hall > roped-off.room <<'END'
desk at 5 2 facing 5 20 mouth 1.5 fixed
row A pew from 2 12 to 8 12 seats 10
row Z pew from 2 18 to 8 18 seats 10
area roped from 0 15 to 10 20 guests 0
congregation 10 spread
END
expect_report compare roped-off.room --carry 1 <<'END'
Followed 100,000 rays from seed 1 for each choice, with 10 guests. The figures
are for the seats that guests are in. Pace is the most syllables a minute that
keeps the overlap within 25% at all that are rated. No choice moves more than 1
row.

Choice                         Clarity  Gain  Worst    Echo  Pace  Unrated
As it is                           20%     0    19%  3.21 s   100        0
Guests nearest the desk            20%     0    19%  3.21 s   100        0
Guests farthest from the desk      20%     0    19%  3.21 s   100        0
Rows nearer the desk               44%   +24    37%  3.20 s   130        0

Suggestion:
  Move row A 8.0 m, to run from 2 4 to 8 4.

Marked as fixed: the desk.
END

# The rabbi's chair is 1.8 m behind the desk, which only gets farther from it.
hall > chair.room <<'END'
desk at 5 3 facing 5 20 mouth 1.5
row rabbi pew from 4.7 1.2 to 5.3 1.2 seats 1 fixed
row A pew from 2 14 to 8 14 seats 10 fixed
area chair from 4 0 to 6 2 guests 0
congregation 10 spread
END
expect_report compare chair.room <<'END'
Followed 100,000 rays from seed 1 for each choice, with 10 guests. The figures
are for the seats that guests are in. Pace is the most syllables a minute that
keeps the overlap within 25% at all that are rated.

Choice                         Clarity  Gain  Worst    Echo  Pace  Unrated
As it is                           20%     0    19%  3.23 s   100        0
Guests nearest the desk            20%     0    19%  3.23 s   100        0
Guests farthest from the desk      20%     0    19%  3.23 s   100        0
Desk nearer the seats              42%   +22    34%  3.23 s   120        0

Suggestion:
  Move the desk 9.0 m, to 5 12, facing 5 29.

Marked as fixed: row rabbi, row A.
END

# The desk is on the mechitza's line. The middle of the seats is rounded to a millimetre off it.
hall > mechitza.room <<'END'
desk at 5 2 facing 5 20 mouth 1.5
row M pew from 0.5 16 to 4.5 16 seats 7 fixed
row W pew from 5.5 16 to 9.5 16 seats 7 fixed
area men from 0 0 to 5 20
area women from 5 0 to 10 20
END
expect_report compare mechitza.room <<'END'
Followed 100,000 rays from seed 1 for each choice, with 14 guests. The figures
are for the seats that guests are in. Pace is the most syllables a minute that
keeps the overlap within 25% at all that are rated.

Choice                 Clarity  Gain  Worst    Echo  Pace  Unrated
As it is                   20%     0    19%  3.16 s   100        0
Desk nearer the seats      41%   +21    35%  3.16 s   130        0

Suggestion:
  Move the desk 12.0 m, to 5 14, facing 5 32.

Marked as fixed: row M, row W.
END

# Here the middle of the seats is well over on the men's side.
hall > uneven.room <<'END'
desk at 5 2 facing 5 20 mouth 1.5
row M pew from 0.5 16 to 4.5 16 seats 7 fixed
row W pew from 5.5 16 to 8.5 16 seats 5 fixed
area men from 0 0 to 5 20
area women from 5 0 to 10 20
END
expect_report compare uneven.room <<'END'
Followed 100,000 rays from seed 1 for each choice, with 12 guests. The figures
are for the seats that guests are in. Pace is the most syllables a minute that
keeps the overlap within 25% at all that are rated.

Choice                 Clarity  Gain  Worst    Echo  Pace  Unrated
As it is                   20%     0    19%  3.19 s   100        0
Desk nearer the seats      41%   +21    35%  3.20 s   120        0

Suggestion:
  Move the desk 12.0 m, to 5 14, facing 5 32.

Marked as fixed: row M, row W.
END
