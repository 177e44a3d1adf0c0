#!/bin/sh
# Tests whole reports of the figures that are worked out for each seat.
set -eu

. "$(dirname "$0")/helpers"

# Around a corner, a faint trickle comes before the sound. Many rays find it, and few don't.
cat > wing.room <<'END'
floor carpet
ceiling acoustic_tile at 5
wall a plaster from 0 0 to 10 0
wall b plaster from 10 0 to 10 12
wall b2 plaster from 10 12 to 24 12
wall b3 plaster from 24 12 to 24 20
wall c plaster from 24 20 to 0 20
wall d plaster from 0 20 to 0 0
desk at 5 2 facing 5 20 mouth 1.5 fixed
row X pew from 21 13 to 21 19 seats 10
area wing from 18 12 to 24 20
END
expect_report listen wing.room --rays 1000000 <<'END'
Followed 1,000,000 rays from seed 1. Clarity is the share of a sound that
arrives within 50 ms. The rest blurs what comes next. Echo is the time that a
sound takes to fade by 60 dB.

Room       Words are  Clarity  Worst    Echo  Unrated  Rays absorbed  Timed out
empty      blurred        30%    26%  1.13 s        0      1,000,000          0
10 guests  blurred        31%    26%  1.13 s        0      1,000,000          0

When a sound reaches each row, and how its energy is spread over the next ms
Row  Room       First  0-50  50-200  Later   Two seconds' fading
X    empty      77 ms   30%     62%     8%  █▇▆▅▅▄▃▂▁···········
     10 guests  77 ms   31%     62%     8%  █▇▆▅▅▄▃▂▁···········

Clarity by seat
Row  Room         1    2    3    4    5    6    7    8    9   10
X    empty      37%  31%  33%  29%  29%  26%  27%  29%  31%  30%
     10 guests  38%  32%  33%  29%  30%  26%  27%  30%  31%  30%

Echo by seat, in seconds
Row  Room          1     2     3     4     5     6     7     8     9    10
X    empty      1.19  1.12  1.14  1.15  1.12  1.21  1.10  1.08  1.09  1.08
     10 guests  1.19  1.11  1.14  1.15  1.12  1.21  1.10  1.08  1.08  1.08
END

# The room that README.md describes, at the reader's own paces and with another seed.
cat > feet.room <<'END'
units feet
material tapestry absorbs 45
floor carpet
ceiling plaster at 18
wall front wood from 0 0 to 30 0
wall right glass from 30 0 to 30 50
wall back plaster from 30 50 to 0 50
wall left brick from 0 50 to 0 0
desk at 15 6 facing 15 50 mouth 5.5 fixed
row A pew from 4 18 to 26 18 seats 12 fixed
row "Folding chairs" pew from 4 40 to 26 40 seats 12
curtain hanging tapestry on back from 5 to 25 top 12 open
congregation 15 spread
END
expect_report pace feet.room 120 210 --seed 7 <<'END'
Followed 100,000 rays from seed 7. Overlap is the share of a syllable's sound
that arrives after the next one has begun.

Syllables a minute  Each lasts  Empty  Worst seat  15 guests  Worst seat
               120      500 ms    11%         12%        10%         11%
               210      286 ms    26%         28%        24%         26%

In the empty room, reading at up to 190 syllables a minute keeps the overlap
within 25% for every listener.

With 15 guests, reading at up to 200 syllables a minute keeps the overlap within
25% for every listener.
END
