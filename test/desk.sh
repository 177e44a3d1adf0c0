#!/bin/sh
# Tests whole reports of `compare` on where the desk slides to.
set -eu

. "$(dirname "$0")/helpers"

# The desk stays on its bimah, and the point that it faces moves with it.
cat > feet.room <<'END'
units feet
floor wood
ceiling plaster at 16
wall a plaster from 0 0 to 30 0
wall b glass from 30 0 to 30 60
wall c plaster from 30 60 to 0 60
wall d plaster from 0 60 to 0 0
desk at 15 3 facing 15 60 mouth 6
row A pew from 4 24 to 26 24 seats 10 fixed
row B pew from 4 28 to 26 28 seats 10 fixed
area bimah from 8 0 to 22 16
END
expect_report compare feet.room --rays 50000 <<'END'
Followed 50,000 rays from seed 1 for each choice, with 20 guests. The figures
are for the seats that guests are in. Pace is the most syllables a minute that
keeps the overlap within 25% at all that are rated.

Choice                 Clarity  Gain  Worst    Echo  Pace  Unrated
As it is                   28%     0    25%  2.76 s   120        0
Desk nearer the seats      32%    +4    28%  2.74 s   130        0

Suggestion:
  Move the desk 11.2 ft, to 15 14.154, facing 15 71.155.

Marked as fixed: row A, row B.
END

# The rabbi's chair is 1.8 m behind the desk, which only gets farther from it.
hall 10 20 plaster > chair.room <<'END'
desk at 5 3 facing 5 20 mouth 1.5
row rabbi pew from 4.7 1.2 to 5.3 1.2 seats 1 fixed
row A pew from 2 14 to 8 14 seats 10 fixed
area chair from 4 0 to 6 2 guests 0
congregation 10 spread
END
expect_report compare chair.room <<'END'
Followed 100,000 rays from seed 1 for each choice, with 10 guests. The figures
are for the seats that guests are in. Pace is the most syllables a minute that
keeps the overlap within 25% at all that are rated.

Choice                         Clarity  Gain  Worst    Echo  Pace  Unrated
As it is                           20%     0    19%  3.23 s   100        0
Guests nearest the desk            20%     0    19%  3.23 s   100        0
Guests farthest from the desk      20%     0    19%  3.23 s   100        0
Desk nearer the seats              42%   +22    34%  3.23 s   120        0

Suggestion:
  Move the desk 9.0 m, to 5 12, facing 5 29.

Marked as fixed: row rabbi, row A.
END

# The desk is on the mechitza's line. The middle of the seats is rounded to a millimetre off it.
hall 10 20 plaster > mechitza.room <<'END'
desk at 5 2 facing 5 20 mouth 1.5
row M pew from 0.5 16 to 4.5 16 seats 7 fixed
row W pew from 5.5 16 to 9.5 16 seats 7 fixed
area men from 0 0 to 5 20
area women from 5 0 to 10 20
END
expect_report compare mechitza.room <<'END'
Followed 100,000 rays from seed 1 for each choice, with 14 guests. The figures
are for the seats that guests are in. Pace is the most syllables a minute that
keeps the overlap within 25% at all that are rated.

Choice                 Clarity  Gain  Worst    Echo  Pace  Unrated
As it is                   20%     0    19%  3.16 s   100        0
Desk nearer the seats      41%   +21    35%  3.16 s   130        0

Suggestion:
  Move the desk 12.0 m, to 5 14, facing 5 32.

Marked as fixed: row M, row W.
END

# Here the middle of the seats is well over on the men's side.
hall 10 20 plaster > uneven.room <<'END'
desk at 5 2 facing 5 20 mouth 1.5
row M pew from 0.5 16 to 4.5 16 seats 7 fixed
row W pew from 5.5 16 to 8.5 16 seats 5 fixed
area men from 0 0 to 5 20
area women from 5 0 to 10 20
END
expect_report compare uneven.room <<'END'
Followed 100,000 rays from seed 1 for each choice, with 12 guests. The figures
are for the seats that guests are in. Pace is the most syllables a minute that
keeps the overlap within 25% at all that are rated.

Choice                 Clarity  Gain  Worst    Echo  Pace  Unrated
As it is                   20%     0    19%  3.19 s   100        0
Desk nearer the seats      41%   +21    35%  3.20 s   120        0

Suggestion:
  Move the desk 12.0 m, to 5 14, facing 5 32.

Marked as fixed: row M, row W.
END

# The desk is on an area's corner, and takes the longer of the two slides along its edges.
hall 10 20 plaster > corner-desk.room <<'END'
desk at 2 2 facing 2 20 mouth 1.5
row A pew from 3 16 to 8 16 seats 8 fixed
area women from 2 2 to 10 20
END
expect_report compare corner-desk.room --rays 50000 <<'END'
Followed 50,000 rays from seed 1 for each choice, with 8 guests. The figures are
for the seats that guests are in. Pace is the most syllables a minute that keeps
the overlap within 25% at all that are rated.

Choice                 Clarity  Gain  Worst    Echo  Pace  Unrated
As it is                   20%     0    19%  3.28 s   100        0
Desk nearer the seats      36%   +16    29%  3.25 s   110        0

Suggestion:
  Move the desk 12.2 m, to 2 14.2, facing 2 32.2.

Marked as fixed: row A.
END
