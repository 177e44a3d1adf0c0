#!/bin/sh
# Tests whole reports of `compare` on which rows are moved, and where to.
set -eu

. "$(dirname "$0")/helpers"

# The twelve guests sit in rows A and B, so only those need to move.
hall 10 18 glass > minyan.room <<'END'
desk at 5 1 facing 5 18 mouth 1.5 fixed
row A pew from 2 8 to 8 8 seats 10
row B pew from 2 10 to 8 10 seats 10
row C pew from 2 12 to 8 12 seats 10
row D pew from 2 14 to 8 14 seats 10
row E pew from 2 16 to 8 16 seats 10
curtain drapes velvet on b from 1 to 17 top 4 open
congregation 12 front
END
expect_report compare minyan.room --rays 50000 <<'END'
Followed 50,000 rays from seed 1 for each choice, with 12 guests. The figures
are for the seats that guests are in. Pace is the most syllables a minute that
keeps the overlap within 25% at all that are rated.

Choice                          Clarity  Gain  Worst    Echo  Pace  Unrated
As it is                            25%     0    23%  2.99 s   110        0
Curtain drapes closed               43%   +18    39%  1.57 s   230        0
Guests spread through the room      22%    -3    21%  3.00 s   110        0
Guests farthest from the desk       22%    -3    21%  3.01 s   110        0
Rows nearer the desk                45%   +20    39%  3.01 s   140        0
Those that help, together           66%   +41    60%  1.56 s   340        0

Suggestion:
  Move row A 5.0 m, to run from 2 3 to 8 3.
  Move row B 6.1 m, to run from 2 3.9 to 8 3.9.
  Close curtain drapes.

Marked as fixed: the desk.
END

# Guests who sit at the back come forward only if the empty rows do too, unless they change seats.
sed 's/12 front/12 back/' minyan.room > back.room
expect_report compare back.room --rays 50000 <<'END'
Followed 50,000 rays from seed 1 for each choice, with 12 guests. The figures
are for the seats that guests are in. Pace is the most syllables a minute that
keeps the overlap within 25% at all that are rated.

Choice                          Clarity  Gain  Worst    Echo  Pace  Unrated
As it is                            22%     0    21%  3.01 s   110        0
Curtain drapes closed               40%   +18    38%  1.56 s   220        0
Guests spread through the room      22%     0    21%  3.00 s   110        0
Guests nearest the desk             25%    +3    23%  2.99 s   110        0
Rows nearer the desk                28%    +6    26%  2.99 s   120        0
Those that help, together           66%   +44    60%  1.56 s   340        0

Suggestion:
  Close curtain drapes.
  Move row A 5.0 m, to run from 2 3 to 8 3.
  Move row B 6.1 m, to run from 2 3.9 to 8 3.9.
  Ask the guests to sit nearest the desk.

Marked as fixed: the desk.
END

# The left wall is entered in two pieces, as at a door, and the row still slides along it.
cat > pieces.room <<'END'
floor wood
ceiling plaster at 5
wall a plaster from 0 0 to 10 0
wall b plaster from 10 0 to 10 20
wall c plaster from 10 20 to 0 20
wall d plaster from 0 20 to 0 13.5
wall e plaster from 0 13.5 to 0 0
desk at 5 2 facing 5 20 mouth 1.5 fixed
row A pew from 0.3 14 to 6.3 14 seats 10
END
expect_report compare pieces.room <<'END'
Followed 100,000 rays from seed 1 for each choice, with 10 guests. The figures
are for the seats that guests are in. Pace is the most syllables a minute that
keeps the overlap within 25% at all that are rated.

Choice                Clarity  Gain  Worst    Echo  Pace  Unrated
As it is                  19%     0    18%  3.24 s   100        0
Rows nearer the desk      42%   +23    33%  3.23 s   120        0

Suggestion:
  Move row A 10.0 m, to run from 0.3 4 to 6.3 4.

Marked as fixed: the desk.
END

# The rows keep off the bimah, the aisle and the way to the exit.
hall 10 18 glass > aisles.room <<'END'
desk at 5 2 facing 5 18 mouth 1.9 fixed
row A-left pew from 1 10 to 4.2 10 seats 5
row A-right pew from 5.8 10 to 9 10 seats 5
row B-left pew from 1 12 to 4.2 12 seats 5
row B-right pew from 5.8 12 to 9 12 seats 5
area bimah from 3 0 to 7 3.8
area aisle from 4.2 3.8 to 5.8 18 clear
area exit from 10 4 to 5.8 6.05 clear
END
expect_report compare aisles.room --rays 50000 <<'END'
Followed 50,000 rays from seed 1 for each choice, with 20 guests. The figures
are for the seats that guests are in. Pace is the most syllables a minute that
keeps the overlap within 25% at all that are rated.

Choice                Clarity  Gain  Worst    Echo  Pace  Unrated
As it is                  23%     0    21%  2.90 s   110        0
Rows nearer the desk      33%   +10    27%  2.90 s   120        0

Suggestion:
  Move row A-left 5.7 m, to run from 1 4.3 to 4.2 4.3.
  Move row A-right 3.5 m, to run from 5.8 6.5 to 9 6.5.
  Move row B-left 6.8 m, to run from 1 5.2 to 4.2 5.2.
  Move row B-right 4.6 m, to run from 5.8 7.4 to 9 7.4.

Marked as fixed: the desk.
END

# A row stays out of the way to the ark, and the back row stops short of the bimah.
hall 12 18 glass > centre.room <<'END'
desk at 6 9 facing 6 18 mouth 2.1 fixed
row back pew from 3 1 to 9 1 seats 10
row front-left pew from 1 16 to 4.6 16 seats 6
row front-right pew from 6.8 16 to 11 16 seats 6
curtain drapes velvet on b from 1 to 17 top 4 open
area bimah from 4 6.5 to 8 11
area "way to the ark" from 5 11 to 7 19 clear
congregation 22 spread
END
expect_report compare centre.room --rays 50000 <<'END'
Followed 50,000 rays from seed 1 for each choice, with 22 guests. The figures
are for the seats that guests are in. Pace is the most syllables a minute that
keeps the overlap within 25% at all that are rated.

Choice                     Clarity  Gain  Worst    Echo  Pace  Unrated
As it is                       22%     0    13%  3.06 s   100        0
Curtain drapes closed          36%   +14    23%  1.69 s   180        0
Rows nearer the desk           25%    +3    18%  3.05 s   100        0
Those that help, together      40%   +18    30%  1.68 s   200        0

Suggestion:
  Close curtain drapes.
  Move row front-left 4.5 m, to run from 1 11.5 to 4.6 11.5.
  Move row back 5.0 m, to run from 3 6 to 9 6.

Marked as fixed: the desk.
END

# The women's rows stay on their side, and so do their fourteen guests.
hall 10 20 glass > shul.room <<'END'
desk at 5 2 facing 5 20 mouth 1.9 fixed
row M1 pew from 2 7 to 8 7 seats 10
row M2 pew from 2 8.5 to 8 8.5 seats 10
row M3 pew from 2 10 to 8 10 seats 10
row W1 pew from 2 15 to 8 15 seats 10
row W2 pew from 2 16.5 to 8 16.5 seats 10
row W3 pew from 2 18 to 8 18 seats 10
curtain drapes velvet on b from 1 to 19 top 4 open
area women from 0 11 to 10 20 guests 14
area bimah from 3 0 to 7 3.5
congregation 30 spread
END
expect_report compare shul.room --rays 60000 <<'END'
Followed 60,000 rays from seed 1 for each choice, with 30 guests. The figures
are for the seats that guests are in. Pace is the most syllables a minute that
keeps the overlap within 25% at all that are rated.

Choice                         Clarity  Gain  Worst    Echo  Pace  Unrated
As it is                           25%     0    21%  2.74 s   120        0
Curtain drapes closed              43%   +18    37%  1.46 s   230        0
Guests nearest the desk            27%    +2    21%  2.73 s   120        0
Guests farthest from the desk      25%     0    22%  2.75 s   120        0
Rows nearer the desk               32%    +7    20%  2.74 s   120        0
Those that help, together          53%   +28    38%  1.47 s   230        0

Suggestion:
  Close curtain drapes.
  Move row M1 3.0 m, to run from 2 4 to 8 4.
  Move row M2 3.6 m, to run from 2 4.9 to 8 4.9.
  Move row W1 3.5 m, to run from 2 11.5 to 8 11.5.
  Move row W2 4.1 m, to run from 2 12.4 to 8 12.4.
  Ask the guests to sit nearest the desk, keeping to their areas.

Marked as fixed: the desk.
END

# The rows are already as near the desk as they may come.
cat > close.room <<'END'
floor wood
ceiling plaster at 4
wall a plaster from 0 0 to 8 0
wall b plaster from 8 0 to 8 12
wall c plaster from 8 12 to 0 12
wall d plaster from 0 12 to 0 0
desk at 4 1.5 facing 4 12 mouth 1.5
row A pew from 2 3.5 to 6 3.5 seats 6
row B pew from 2 4.4 to 6 4.4 seats 6
END
expect_report compare close.room --rays 50000 <<'END'
Followed 50,000 rays from seed 1 for each choice, with 12 guests. The figures
are for the seats that guests are in. Pace is the most syllables a minute that
keeps the overlap within 25% at all that are rated.

Choice    Clarity  Gain  Worst    Echo  Pace  Unrated
As it is      38%     0    33%  2.25 s   160        0

There's no space to bring the desk and the rows any nearer, so there's no
suggestion.

Marked as fixed: nothing.
END

# Moving the back row and changing seats each do little alone, and a great deal together.
hall 10 20 plaster > empty-back.room <<'END'
desk at 5 2 facing 5 20 mouth 1.5 fixed
row A pew from 2 10 to 8 10 seats 10 fixed
row Z pew from 2 18 to 8 18 seats 10
curtain k velvet on b from 0 to 20 top 4 closed
congregation 10 back
END
expect_report compare empty-back.room --rays 50000 <<'END'
Followed 50,000 rays from seed 1 for each choice, with 10 guests. The figures
are for the seats that guests are in. Pace is the most syllables a minute that
keeps the overlap within 25% at all that are rated.

Choice                          Clarity  Gain  Worst    Echo  Pace  Unrated
As it is                            42%     0    39%  1.54 s   230        0
Curtain k open                      21%   -21    19%  3.21 s   100        0
Guests spread through the room      42%     0    41%  1.53 s   230        0
Guests nearest the desk             43%    +1    41%  1.52 s   240        0
Rows nearer the desk                43%    +1    41%  1.52 s   240        0
Those that help, together           68%   +26    61%  1.53 s   360        0

Suggestion:
  Move row Z 14.0 m, to run from 2 4 to 8 4.
  Ask the guests to sit nearest the desk.

Marked as fixed: the desk, row A.
END
