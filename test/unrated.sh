#!/bin/sh
# Tests whole reports of rooms in which some seats are left unrated.
set -eu

. "$(dirname "$0")/helpers"

# Moving the desk helps the near row, and leaves the two far ones around a corner. With 1,500,000
# rays, the worst seat's clarity falls from 22% to 3%. The usual number rates only the near row.
cat > corner.room <<'END'
floor carpet
ceiling acoustic_tile at 8
wall a plaster from 0 0 to 30 0
wall b plaster from 30 0 to 30 12
wall c plaster from 30 12 to 12 12
wall d plaster from 12 12 to 12 36
wall e plaster from 12 36 to 0 36
wall f plaster from 0 36 to 0 0
desk at 18 4 facing 6 20 mouth 1.6
row near pew from 8 2 to 11 2 seats 5 fixed
row far pew from 3 32 to 6 32 seats 5 fixed
row farthest pew from 4 35 to 7 35 seats 5 fixed
END
expect_report compare corner.room <<'END'
Followed 100,000 rays from seed 1 for each choice, with 15 guests. The figures
are for the seats that guests are in. Pace is the most syllables a minute that
keeps the overlap within 25% at all that are rated.

Choice                 Clarity  Gain  Worst    Echo  Pace  Unrated
As it is                   64%     0    63%  1.55 s   440       10
Desk nearer the seats      73%    +9    71%  1.58 s   570       10

Moves of the desk, rows or guests are only suggested once every guest is rated.

Marked as fixed: row near, row far, row farthest.

A seat that fewer than 100 rays reached in its first 50 ms is left unrated (-),
and out of every figure. Try more --rays.
END

# While guests are unrated, only the curtains are suggested.
hall 10 18 glass > hall.room <<'END'
desk at 5 1 facing 5 18 mouth 1.5 fixed
row A pew from 2 8 to 8 8 seats 10
row B pew from 2 10 to 8 10 seats 10
row C pew from 2 12 to 8 12 seats 10
row D pew from 2 14 to 8 14 seats 10
row E pew from 2 16 to 8 16 seats 10
curtain drapes velvet on b from 1 to 17 top 4 open
curtain rear cotton on c from 0 to 10 top 4 open
congregation 30 spread
END
expect_report compare hall.room --rays 5000 <<'END'
Followed 5,000 rays from seed 1 for each choice, with 30 guests. The figures are
for the seats that guests are in. Pace is the most syllables a minute that keeps
the overlap within 25% at all that are rated.

Choice                         Clarity  Gain  Worst    Echo  Pace  Unrated
As it is                           30%     0    28%  2.65 s   140       28
Curtain drapes closed              49%   +19    47%  1.49 s   280       28
Curtain rear closed                35%    +5    33%  2.21 s   170       28
Guests nearest the desk            29%    -1    28%  2.67 s   140       28
Guests farthest from the desk      32%    +2    32%  2.74 s   140       29
Rows nearer the desk               39%    +9    29%  2.65 s   130        3
Those that help, together          54%   +24    51%  1.25 s   320       28

Suggestion:
  Close curtain drapes.
  Close curtain rear.

It may be worse for the 28 of 30 guests in seats that are now unrated. Try more
--rays before you act on it.

Moves of the desk, rows or guests are only suggested once every guest is rated.

Marked as fixed: the desk.

A seat that fewer than 100 rays reached in its first 50 ms is left unrated (-),
and out of every figure. Try more --rays.
END

# With more rays they're all rated. Thirty guests need only three of the five rows.
expect_report compare hall.room --rays 50000 <<'END'
Followed 50,000 rays from seed 1 for each choice, with 30 guests. The figures
are for the seats that guests are in. Pace is the most syllables a minute that
keeps the overlap within 25% at all that are rated.

Choice                         Clarity  Gain  Worst    Echo  Pace  Unrated
As it is                           25%     0    22%  2.68 s   120        0
Curtain drapes closed              42%   +17    38%  1.47 s   230        0
Curtain rear closed                30%    +5    27%  2.16 s   150        0
Guests nearest the desk            25%     0    22%  2.67 s   120        0
Guests farthest from the desk      24%    -1    22%  2.70 s   120        0
Rows nearer the desk               39%   +14    28%  2.69 s   130        0
Those that help, together          67%   +42    59%  1.24 s   350        0

Suggestion:
  Close curtain drapes.
  Move row A 5.0 m, to run from 2 3 to 8 3.
  Move row B 6.1 m, to run from 2 3.9 to 8 3.9.
  Move row C 7.2 m, to run from 2 4.8 to 8 4.8.
  Close curtain rear.
  Ask the guests to sit nearest the desk.

Marked as fixed: the desk.
END

# Every ray times out while the room still rings, so no seat is rated.
cat > small.room <<'END'
floor carpet
ceiling plaster at 4
wall a plaster from 0 0 to 8 0
wall b plaster from 8 0 to 8 12
wall c plaster from 8 12 to 0 12
wall d plaster from 0 12 to 0 0
desk at 4 1.5 facing 4 12 mouth 1.5 fixed
row A pew from 2 4 to 6 4 seats 5 fixed
row B pew from 2 10.5 to 6 10.5 seats 5 fixed
END
expect_report listen small.room --rays 2000 --limit 50ms <<'END'
Followed 2,000 rays from seed 1. Clarity is the share of a sound that arrives
within 50 ms. The rest blurs what comes next. Echo is the time that a sound
takes to fade by 60 dB.

Room       Words are  Clarity  Worst  Echo  Unrated  Rays absorbed  Timed out
empty      -                -      -     -       10              0      2,000
10 guests  -                -      -     -       10              0      2,000

When a sound reaches each row, and how its energy is spread over the next ms
Row  Room       First  0-50  50-200  Later  Two seconds' fading
A    empty          -
     10 guests      -
B    empty          -
     10 guests      -

Clarity by seat
Row  Room       1  2  3  4  5
A    empty      -  -  -  -  -
     10 guests  -  -  -  -  -
B    empty      -  -  -  -  -
     10 guests  -  -  -  -  -

Echo by seat, in seconds
Row  Room       1  2  3  4  5
A    empty      -  -  -  -  -
     10 guests  -  -  -  -  -
B    empty      -  -  -  -  -
     10 guests  -  -  -  -  -

Where the time ran out before the echo had faded, every seat is left unrated
(-). Try a longer --limit.
END

# Too few rays reach two seats at the back. No guest is in them, so only the empty room counts them.
{ cat small.room; echo 'congregation 5 front'; } > few.room
expect_report listen few.room --rays 3000 <<'END'
Followed 3,000 rays from seed 1. Clarity is the share of a sound that arrives
within 50 ms. The rest blurs what comes next. Echo is the time that a sound
takes to fade by 60 dB.

Room      Words are  Clarity  Worst    Echo  Unrated  Rays absorbed  Timed out
empty     fair           47%    40%  1.43 s        2          3,000          0
5 guests  fair           53%    52%  1.40 s        0          3,000          0

When a sound reaches each row, and how its energy is spread over the next ms
Row  Room      First  0-50  50-200  Later   Two seconds' fading
A    empty      7 ms   51%     37%    11%  █▇▇▆▅▅▄▃▂▂▁·········
     5 guests   7 ms   53%     37%    10%  █▇▇▆▅▄▄▃▂▂▁·········
B    empty     26 ms   40%     47%    12%  █▇▇▆▅▅▄▃▂▂▁·········
     5 guests  26 ms   41%     47%    12%  █▇▇▆▅▄▄▃▂▁▁·········

Clarity by seat
Row  Room        1    2    3    4    5
A    empty     53%  52%  52%  50%  50%
     5 guests  54%  53%  53%  52%  52%
B    empty       -    -  41%  40%  40%
     5 guests    -    -  42%  42%  41%

Echo by seat, in seconds
Row  Room         1     2     3     4     5
A    empty     1.44  1.45  1.44  1.41  1.47
     5 guests  1.39  1.38  1.40  1.38  1.44
B    empty        -     -  1.42  1.43  1.41
     5 guests     -     -  1.38  1.40  1.38

A seat that fewer than 100 rays reached in its first 50 ms is left unrated (-),
and out of every figure. Try more --rays.
END
