#!/bin/sh
# Tests whole reports of the built program, $PROGRAM, with as many rays as a family would send.
set -eu

# Runs the program, which has to succeed and print just what's on standard input.
expect_report() {
  "$PROGRAM" "$@" > out < /dev/null
  diff - out || { echo "$*: the report differs"; exit 1; }
}

# Moving the desk helps the near row, and leaves the two far ones around a corner. With 1,500,000
# rays, the worst seat's clarity falls from 22% to 2%. The usual number rates only the near row.
cat > corner.room <<'END'
floor carpet
ceiling acoustic_tile at 8
wall a plaster from 0 0 to 30 0
wall b plaster from 30 0 to 30 12
wall c plaster from 30 12 to 12 12
wall d plaster from 12 12 to 12 36
wall e plaster from 12 36 to 0 36
wall f plaster from 0 36 to 0 0
desk at 18 4 facing 6 20 mouth 1.6
row near pew from 8 2 to 11 2 seats 5 fixed
row far pew from 3 32 to 6 32 seats 5 fixed
row farthest pew from 4 35 to 7 35 seats 5 fixed
END
expect_report compare corner.room <<'END'
Followed 100,000 rays from seed 1 for each choice, with 15 guests. The figures
are for the seats that guests are in. Pace is the most syllables a minute that
keeps the overlap within 25% at all that are rated.

Choice                 Clarity  Gain  Worst    Echo  Pace  Unrated
As it is                   64%     0    63%  1.55 s   440       10
Desk nearer the seats      73%    +9    71%  1.58 s   570       10

Moves of the desk, rows or guests are only suggested once every guest is rated.

Marked as fixed: row near, row far, row farthest.

A seat that fewer than 100 rays reached in its first 50 ms is left unrated (-),
and out of every figure. Try more --rays.
END

# While guests are unrated, only the curtains are suggested.
cat > hall.room <<'END'
floor wood
ceiling plaster at 5
wall a plaster from 0 0 to 10 0
wall b glass from 10 0 to 10 18
wall c plaster from 10 18 to 0 18
wall d plaster from 0 18 to 0 0
desk at 5 1 facing 5 18 mouth 1.5 fixed
row A pew from 2 8 to 8 8 seats 10
row B pew from 2 10 to 8 10 seats 10
row C pew from 2 12 to 8 12 seats 10
row D pew from 2 14 to 8 14 seats 10
row E pew from 2 16 to 8 16 seats 10
curtain drapes velvet on b from 1 to 17 top 4 open
curtain rear cotton on c from 0 to 10 top 4 open
congregation 30 spread
END
expect_report compare hall.room --rays 5000 <<'END'
Followed 5,000 rays from seed 1 for each choice, with 30 guests. The figures are
for the seats that guests are in. Pace is the most syllables a minute that keeps
the overlap within 25% at all that are rated.

Choice                         Clarity  Gain  Worst    Echo  Pace  Unrated
As it is                           30%     0    28%  2.65 s   140       28
Curtain drapes closed              49%   +19    47%  1.49 s   280       28
Curtain rear closed                35%    +5    33%  2.21 s   170       28
Guests nearest the desk            29%    -1    28%  2.67 s   140       28
Guests farthest from the desk      32%    +2    32%  2.74 s   140       29
Rows nearer the desk               39%    +9    29%  2.65 s   130        3
Those that help, together          54%   +24    51%  1.25 s   320       28

Suggestion:
  Close curtain drapes.
  Close curtain rear.

It may be worse for the 28 of 30 guests in seats that are now unrated. Try more
--rays before you act on it.

Moves of the desk, rows or guests are only suggested once every guest is rated.

Marked as fixed: the desk.

A seat that fewer than 100 rays reached in its first 50 ms is left unrated (-),
and out of every figure. Try more --rays.
END

# With more rays they're all rated. Thirty guests need only three of the five rows.
expect_report compare hall.room --rays 50000 <<'END'
Followed 50,000 rays from seed 1 for each choice, with 30 guests. The figures
are for the seats that guests are in. Pace is the most syllables a minute that
keeps the overlap within 25% at all that are rated.

Choice                         Clarity  Gain  Worst    Echo  Pace  Unrated
As it is                           25%     0    22%  2.68 s   120        0
Curtain drapes closed              42%   +17    38%  1.47 s   230        0
Curtain rear closed                30%    +5    27%  2.16 s   150        0
Guests nearest the desk            25%     0    22%  2.67 s   120        0
Guests farthest from the desk      24%    -1    22%  2.70 s   120        0
Rows nearer the desk               39%   +14    28%  2.69 s   130        0
Those that help, together          67%   +42    59%  1.24 s   350        0

Suggestion:
  Close curtain drapes.
  Move row A 5.0 m, to run from 2 3 to 8 3.
  Move row B 6.1 m, to run from 2 3.9 to 8 3.9.
  Move row C 7.2 m, to run from 2 4.8 to 8 4.8.
  Close curtain rear.
  Ask the guests to sit nearest the desk.

Marked as fixed: the desk.
END

# The twelve guests sit in rows A and B, so only those need to move.
cat > minyan.room <<'END'
floor wood
ceiling plaster at 5
wall a plaster from 0 0 to 10 0
wall b glass from 10 0 to 10 18
wall c plaster from 10 18 to 0 18
wall d plaster from 0 18 to 0 0
desk at 5 1 facing 5 18 mouth 1.5 fixed
row A pew from 2 8 to 8 8 seats 10
row B pew from 2 10 to 8 10 seats 10
row C pew from 2 12 to 8 12 seats 10
row D pew from 2 14 to 8 14 seats 10
row E pew from 2 16 to 8 16 seats 10
curtain drapes velvet on b from 1 to 17 top 4 open
congregation 12 front
END
expect_report compare minyan.room --rays 50000 <<'END'
Followed 50,000 rays from seed 1 for each choice, with 12 guests. The figures
are for the seats that guests are in. Pace is the most syllables a minute that
keeps the overlap within 25% at all that are rated.

Choice                          Clarity  Gain  Worst    Echo  Pace  Unrated
As it is                            25%     0    23%  2.99 s   110        0
Curtain drapes closed               43%   +18    39%  1.57 s   230        0
Guests spread through the room      22%    -3    21%  3.00 s   110        0
Guests farthest from the desk       22%    -3    21%  3.01 s   110        0
Rows nearer the desk                45%   +20    39%  3.01 s   140        0
Those that help, together           66%   +41    60%  1.56 s   340        0

Suggestion:
  Move row A 5.0 m, to run from 2 3 to 8 3.
  Move row B 6.1 m, to run from 2 3.9 to 8 3.9.
  Close curtain drapes.

Marked as fixed: the desk.
END

# Guests who sit at the back come forward only if the empty rows do too, unless they change seats.
sed 's/12 front/12 back/' minyan.room > back.room
expect_report compare back.room --rays 50000 <<'END'
Followed 50,000 rays from seed 1 for each choice, with 12 guests. The figures
are for the seats that guests are in. Pace is the most syllables a minute that
keeps the overlap within 25% at all that are rated.

Choice                          Clarity  Gain  Worst    Echo  Pace  Unrated
As it is                            22%     0    21%  3.01 s   110        0
Curtain drapes closed               40%   +18    38%  1.56 s   220        0
Guests spread through the room      22%     0    21%  3.00 s   110        0
Guests nearest the desk             25%    +3    23%  2.99 s   110        0
Rows nearer the desk                28%    +6    26%  2.99 s   120        0
Those that help, together           66%   +44    60%  1.56 s   340        0

Suggestion:
  Close curtain drapes.
  Move row A 5.0 m, to run from 2 3 to 8 3.
  Move row B 6.1 m, to run from 2 3.9 to 8 3.9.
  Ask the guests to sit nearest the desk.

Marked as fixed: the desk.
END

# The rows keep off the bimah, the aisle and the way to the exit.
cat > aisles.room <<'END'
floor wood
ceiling plaster at 5
wall a plaster from 0 0 to 10 0
wall b glass from 10 0 to 10 18
wall c plaster from 10 18 to 0 18
wall d plaster from 0 18 to 0 0
desk at 5 2 facing 5 18 mouth 1.9 fixed
row A-left pew from 1 10 to 4.2 10 seats 5
row A-right pew from 5.8 10 to 9 10 seats 5
row B-left pew from 1 12 to 4.2 12 seats 5
row B-right pew from 5.8 12 to 9 12 seats 5
area bimah from 3 0 to 7 3.8
area aisle from 4.2 3.8 to 5.8 18 clear
area exit from 10 4 to 5.8 6.05 clear
END
expect_report compare aisles.room --rays 50000 <<'END'
Followed 50,000 rays from seed 1 for each choice, with 20 guests. The figures
are for the seats that guests are in. Pace is the most syllables a minute that
keeps the overlap within 25% at all that are rated.

Choice                Clarity  Gain  Worst    Echo  Pace  Unrated
As it is                  23%     0    21%  2.90 s   110        0
Rows nearer the desk      33%   +10    27%  2.90 s   120        0

Suggestion:
  Move row A-left 5.7 m, to run from 1 4.3 to 4.2 4.3.
  Move row A-right 3.5 m, to run from 5.8 6.5 to 9 6.5.
  Move row B-left 6.8 m, to run from 1 5.2 to 4.2 5.2.
  Move row B-right 4.6 m, to run from 5.8 7.4 to 9 7.4.

Marked as fixed: the desk.
END

# A row stays out of the way to the ark, and the back row stops short of the bimah.
cat > centre.room <<'END'
floor wood
ceiling plaster at 5
wall a plaster from 0 0 to 12 0
wall b glass from 12 0 to 12 18
wall c plaster from 12 18 to 0 18
wall d plaster from 0 18 to 0 0
desk at 6 9 facing 6 18 mouth 2.1 fixed
row back pew from 3 1 to 9 1 seats 10
row front-left pew from 1 16 to 4.6 16 seats 6
row front-right pew from 6.8 16 to 11 16 seats 6
curtain drapes velvet on b from 1 to 17 top 4 open
area bimah from 4 6.5 to 8 11
area "way to the ark" from 5 11 to 7 19 clear
congregation 22 spread
END
expect_report compare centre.room --rays 50000 <<'END'
Followed 50,000 rays from seed 1 for each choice, with 22 guests. The figures
are for the seats that guests are in. Pace is the most syllables a minute that
keeps the overlap within 25% at all that are rated.

Choice                     Clarity  Gain  Worst    Echo  Pace  Unrated
As it is                       22%     0    13%  3.06 s   100        0
Curtain drapes closed          36%   +14    23%  1.69 s   180        0
Rows nearer the desk           25%    +3    18%  3.05 s   100        0
Those that help, together      40%   +18    30%  1.68 s   200        0

Suggestion:
  Close curtain drapes.
  Move row front-left 4.5 m, to run from 1 11.5 to 4.6 11.5.
  Move row back 5.0 m, to run from 3 6 to 9 6.

Marked as fixed: the desk.
END

# The desk stays on its bimah, and the point that it faces moves with it.
cat > feet.room <<'END'
units feet
floor wood
ceiling plaster at 16
wall a plaster from 0 0 to 30 0
wall b glass from 30 0 to 30 60
wall c plaster from 30 60 to 0 60
wall d plaster from 0 60 to 0 0
desk at 15 3 facing 15 60 mouth 6
row A pew from 4 24 to 26 24 seats 10 fixed
row B pew from 4 28 to 26 28 seats 10 fixed
area bimah from 8 0 to 22 16
END
expect_report compare feet.room --rays 50000 <<'END'
Followed 50,000 rays from seed 1 for each choice, with 20 guests. The figures
are for the seats that guests are in. Pace is the most syllables a minute that
keeps the overlap within 25% at all that are rated.

Choice                 Clarity  Gain  Worst    Echo  Pace  Unrated
As it is                   28%     0    25%  2.76 s   120        0
Desk nearer the seats      32%    +4    28%  2.74 s   130        0

Suggestion:
  Move the desk 11.2 ft, to 15 14.154, facing 15 71.155.

Marked as fixed: row A, row B.
END

# The women's rows stay on their side, and so do their fourteen guests.
cat > shul.room <<'END'
floor wood
ceiling plaster at 5
wall a plaster from 0 0 to 10 0
wall b glass from 10 0 to 10 20
wall c plaster from 10 20 to 0 20
wall d plaster from 0 20 to 0 0
desk at 5 2 facing 5 20 mouth 1.9 fixed
row M1 pew from 2 7 to 8 7 seats 10
row M2 pew from 2 8.5 to 8 8.5 seats 10
row M3 pew from 2 10 to 8 10 seats 10
row W1 pew from 2 15 to 8 15 seats 10
row W2 pew from 2 16.5 to 8 16.5 seats 10
row W3 pew from 2 18 to 8 18 seats 10
curtain drapes velvet on b from 1 to 19 top 4 open
area women from 0 11 to 10 20 guests 14
area bimah from 3 0 to 7 3.5
congregation 30 spread
END
expect_report compare shul.room --rays 60000 <<'END'
Followed 60,000 rays from seed 1 for each choice, with 30 guests. The figures
are for the seats that guests are in. Pace is the most syllables a minute that
keeps the overlap within 25% at all that are rated.

Choice                         Clarity  Gain  Worst    Echo  Pace  Unrated
As it is                           25%     0    21%  2.74 s   120        0
Curtain drapes closed              43%   +18    37%  1.46 s   230        0
Guests nearest the desk            27%    +2    21%  2.73 s   120        0
Guests farthest from the desk      25%     0    22%  2.75 s   120        0
Rows nearer the desk               32%    +7    20%  2.74 s   120        0
Those that help, together          53%   +28    38%  1.47 s   230        0

Suggestion:
  Close curtain drapes.
  Move row M1 3.0 m, to run from 2 4 to 8 4.
  Move row M2 3.6 m, to run from 2 4.9 to 8 4.9.
  Move row W1 3.5 m, to run from 2 11.5 to 8 11.5.
  Move row W2 4.1 m, to run from 2 12.4 to 8 12.4.
  Ask the guests to sit nearest the desk, keeping to their areas.

Marked as fixed: the desk.
END

# Around a corner, a faint trickle comes before the sound. Many rays find it, and few don't.
cat > wing.room <<'END'
floor carpet
ceiling acoustic_tile at 5
wall a plaster from 0 0 to 10 0
wall b plaster from 10 0 to 10 12
wall b2 plaster from 10 12 to 24 12
wall b3 plaster from 24 12 to 24 20
wall c plaster from 24 20 to 0 20
wall d plaster from 0 20 to 0 0
desk at 5 2 facing 5 20 mouth 1.5 fixed
row X pew from 21 13 to 21 19 seats 10
area wing from 18 12 to 24 20
END
expect_report listen wing.room --rays 1000000 <<'END'
Followed 1,000,000 rays from seed 1. Clarity is the share of a sound that
arrives within 50 ms. The rest blurs what comes next. Echo is the time that a
sound takes to fade by 60 dB.

Room       Words are  Clarity  Worst    Echo  Unrated  Rays absorbed  Timed out
empty      blurred        30%    26%  1.13 s        0      1,000,000          0
10 guests  blurred        31%    26%  1.13 s        0      1,000,000          0

When a sound reaches each row, and how its energy is spread over the next ms
Row  Room       First  0-50  50-200  Later   Two seconds' fading
X    empty      77 ms   30%     62%     8%  █▇▆▅▅▄▃▂▁···········
     10 guests  77 ms   31%     62%     8%  █▇▆▅▅▄▃▂▁···········

Clarity by seat
Row  Room         1    2    3    4    5    6    7    8    9   10
X    empty      37%  31%  33%  29%  29%  26%  27%  29%  31%  30%
     10 guests  38%  32%  33%  29%  30%  26%  27%  30%  31%  30%

Echo by seat, in seconds
Row  Room          1     2     3     4     5     6     7     8     9    10
X    empty      1.19  1.12  1.14  1.15  1.12  1.21  1.10  1.08  1.09  1.08
     10 guests  1.19  1.11  1.14  1.15  1.12  1.21  1.10  1.08  1.08  1.08
END
