# A Voice in the Sanctuary

A student who is preparing her bat mitzvah reading finds that her words blur in the empty sanctuary.
This command helps her and a parent to find out why, and what would help. They describe the room's
walls, reading desk, seats and curtains in a short text file. The command then follows rays of sound
around the room as they fade, with and without a congregation. It shows how clearly she is heard at
each seat, what curtains and seating would change, and how fast she can read before her syllables
run together.

## Finding what would help
The main command is `compare`. It tries other ways to arrange the room, which are called choices,
and suggests one. Its table has a line for each choice, with these figures for the seats that guests
are in:

- **Clarity** is the share of a sound that arrives within 50 ms, at the average seat. The rest blurs
  what comes next, so higher is better.
- **Gain** is how many points of clarity the choice adds to the room as it is.
- **Worst** is the clarity at the seat that hears worst.
- **Echo** is the time that a sound takes to fade by 60 dB.
- **Pace** is the most syllables a minute that keeps every rated guest's overlap within 25%. Overlap
  is the share of a syllable's sound that arrives after the next has begun.
- **Unrated** counts the guests whose seats too few rays reached. They're left out of the figures.

From the top of this project, build the program and try it on the example room:

    stet build -o tmp/sanctuary
    tmp/sanctuary compare examples/beth-shalom.room

It prints this report:

    Followed 100,000 rays from seed 1 for each choice, with 50 guests. The figures
    are for the seats that guests are in. Pace is the most syllables a minute that
    keeps the overlap within 25% at all that are rated.

    Choice                         Clarity  Gain  Worst    Echo  Pace  Unrated
    As it is                           27%     0    24%  2.61 s   130        0
    Curtain drapes closed              41%   +14    37%  1.56 s   220        0
    Curtain divider closed             33%    +6    29%  2.13 s   160        0
    Guests nearest the desk            27%     0    23%  2.64 s   120        0
    Guests farthest from the desk      26%    -1    24%  2.60 s   130        0
    Rows nearer the desk               30%    +3    24%  2.63 s   130        0
    Those that help, together          52%   +25    42%  1.35 s   260        0

    Suggestion:
      Close curtain drapes.
      Close curtain divider.
      Move row chairs-left 12.0 m, to run from 1 14 to 5.2 14.
      Move row chairs-right 12.0 m, to run from 6.8 14 to 11 14.
      Ask the guests to sit nearest the desk.

    Marked as fixed: the desk, row A-left, row A-right, row B-left, row B-right, row
    C-left, row C-right, row D-left, row D-right, curtain parochet.

So in this room, closing two curtains, bringing the chairs forward and sitting near the desk would
nearly double the clarity, and let her read twice as fast.

## The other commands, and the options
Run `check` first on a room of your own, to see that you've entered what you meant to.

    tmp/sanctuary check examples/beth-shalom.room      # checks that it's closed, and draws its plan
    tmp/sanctuary listen examples/beth-shalom.room     # gives arrivals by row, and figures by seat
    tmp/sanctuary pace examples/beth-shalom.room       # gives the overlap at several paces
    tmp/sanctuary pace examples/beth-shalom.room 210   # gives it at her own syllables a minute
    tmp/sanctuary materials                            # lists what a room can be made of

`listen`, `pace` and `compare` take three options. `--rays` is how many rays to send, and is 100,000
unless you give it. A large hall needs more. `--seed` picks which rays are sent, and is 1. `--limit`
is how long a ray may fly, and is 10s. `compare` also takes `--carry N`, for a family that only has
time to move N rows.

The exit code is 1 if the room is refused, 2 for a wrong command line or a file that can't be read,
and 3 if the output was lost.

## Describing a room
Pick a corner as `0 0`, and measure everything on the floor plan from there. This is a whole room:

    units feet                        # or metres, which is the default
    material tapestry absorbs 45      # your own, as a percentage
    floor carpet
    ceiling plaster at 18

    wall front wood    from 0 0   to 30 0
    wall right glass   from 30 0  to 30 50
    wall back  plaster from 30 50 to 0 50
    wall left  brick   from 0 50  to 0 0

    desk at 15 6 facing 15 50 mouth 5.5 fixed
    row A pew from 4 18 to 26 18 seats 12 fixed
    row "Folding chairs" pew from 4 40 to 26 40 seats 12
    curtain hanging tapestry on back from 5 to 25 top 12 open
    congregation 15 spread            # or front, or back. Without this, every seat is taken

- Lines may be in any order. Each end of a wall has to meet the end of one other wall. A small ring
  of walls is a pillar. A row that's walled off from the desk is refused. For a sloping roof, give
  its average height.
- A wall may be entered in pieces, as at a door. Pieces in a straight line, to within 2 mm, count as
  one wall for the space that a move leaves.
- Walls are upright and reach the flat ceiling, so a low partition can't be entered. A mechitza
  that's entered as walls would block too much sound.
- A length is a plain number, so write 5.5 for five feet six. Put quotes around a name with spaces.
- The reader faces the second point on the desk's line, so to move the desk without turning it,
  move both points alike, as a suggestion does. Her mouth's height includes any bimah.
- A row's seats are numbered from its first end. A curtain's `from` and `to` are distances along its
  wall from that wall's first end, and it hangs from `top` to the floor.
- End the line of a desk, a row or a curtain with `fixed` if it has to stay as it is. A loose row
  or desk may be sent wherever it fits, and a desk keeps its height. So mark the areas that they
  have to keep to.

## Marking aisles, a bimah and a mechitza's sides
An area is a rectangle on the plan, given by any two opposite corners. It may reach past walls and
overlap other areas, and it doesn't block or absorb sound. For the room above:

    area bimah from 9 0  to 21 10             # the desk stays on it, and the rows off it
    area aisle from 26 10 to 30 50 clear      # nothing may stand here
    area men   from 0 10 to 30 30 guests 9    # the mechitza runs across the room at 30
    area women from 0 30 to 30 50 guests 6

- No choice takes a row or the desk into or out of an area. A moved row covers 0.45 m on each side
  of its line, and all of that has to be inside its own areas and outside the others. So draw an
  area around the whole of its rows, ends and all. The desk keeps from an area's edges as from
  walls. If it starts on an edge, it slides along that edge where its way would lead into the area.
- `guests` says how many of the congregation sit in that area's rows, and 0 ropes them off. The rest
  sit in the rows that are in no such area. Each group sits spread, front or back in its own rows.
- The desk, or a seat's middle, is in an area if it's strictly inside. A room is refused if either
  is in a `clear` area, a row has only some of its seats in an area or is in two with `guests`, or
  the counts don't fit the seats and the congregation.
- `check` lists what's in each area, and shades the `clear` ones with `x`.

## How `compare` chooses
`compare` first tries each idea alone. The ideas are to open or close each curtain, to seat the
guests each other way, to bring the rows nearer the desk, and to slide the desk nearer the seats.
Then it tries the ones that helped, together.

It suggests the clearest line of the table that's **worth suggesting**. Such a choice raises the
average clarity by at least 2.0 points, lowers the Worst figure by less than 2.0, and leaves no more
guests unrated. The table rounds to whole points, so a gain shown as +2 may fall short. Until every
guest is rated, only curtains are suggested.

If every guest is rated, `compare` also tries further **mixes**: the ideas that helped, with each
way to seat the guests, and with the rows brought nearer. A mix that's worth suggesting, and at
least a point clearer than any suggestion so far, becomes the suggestion and the "Those that help,
together" line. The other mixes aren't shown.

A row's move is **idle** if leaving it out would keep the guests at the same spots, and all else
that's moved would still have its space. Moving an empty row that's roped off is usually idle. Idle
moves are left out of every choice.

With `--carry N`, where N is 1 or more, no choice moves more than N rows. The farthest from the desk
goes first, to the free place that's nearest the desk, and then the next farthest. The suggestion
lists them in that order. A row stays and doesn't count if it's fixed, it has no such place or its
move would be idle, so fewer than N may move. Curtains, the desk and asking the guests to change
seats don't count either.

## How far to trust the figures
Clarity is what ISO 3382 calls D50, and the echo is its T20. As in that standard, a seat's sound
begins with the first 5 ms slice that has a hundredth of the energy of its loudest slice. Anything
fainter that comes before it is called a trickle. With a congregation, averages are over the seats
that people are in.

The figures are estimates, and are best used to compare choices. There's one band of pitch, sound
doesn't bend around corners, seats and people are patches on the floor, and there's no noise or
loudspeaker. The program knows of fire exits and custom only what you mark, so ask before you move
furniture.

## What's proved, and what's tested
These rules are proved, for every input on which the program gives an answer. The proofs begin once
the file and the options are read, and end before the report is worded. So reading a length, a
`fixed` mark or an area is only tested, and so is printing the right words and figures.
- **Every ray ends exactly once.** No ray flies forever. Each of the rays asked for is counted once:
  as absorbed if it has faded by 60 dB, and otherwise as timed out, having flown to the time limit.
- **A room with a gap is refused.** Rays are only sent into a room in which each end of a wall meets
  exactly one other. Lengths are rounded to the nearest millimetre first, which never hides a gap of
  a millimetre or more in x or in y. Refusing walls that cross, or a missing floor or ceiling, is
  only tested.
- **A seat with too few rays is unrated.** That's one that counted under 100 rays in its first
  50 ms. Any other seat is rated, unless the time limit cut the echo short. Counting the rays that
  pass a seat, and judging whether the echo was cut short, are only tested.
- **A trickle never starts a seat's 50 ms.** They begin at the first 5 ms slice with a hundredth of
  the energy of the loudest, and no energy that came earlier counts toward the seat's figures.
  Working the figures out from there is only tested.
- **An unrated seat counts toward nothing** in the average clarity, echo and overlap, the worst seat
  or the advised pace. If no listener is rated, there's no such figure. Leaving such seats out of a
  row's arrivals is only tested.
- **An area with `guests` seats exactly that many** whenever the congregation is present, and the
  whole congregation is seated, provided that no seat is in two such areas. Refusing a room where
  one is, or where the counts don't fit, is only tested, and so is which seats the guests take.
- **Reading more slowly never adds overlap,** at any seat, or in the percentages that are printed
  for the average seat and the worst.
- **The advised pace is the fastest within 25%,** in steps of 10 from 30 to 600 a minute. At that
  pace and every slower one, no rated listener's overlap is above 25.0%. Unless the advice is 600,
  someone's is at 10 more. If any listener is rated, advice is only withheld when no pace would do.

These are proved of every choice that `compare` tries or suggests:
- **Nothing fixed is moved.** Each fixed desk, row and curtain stays exactly as it was.
- **Nothing goes into or out of an area.** The desk and each seat's middle are in just the areas
  that they were in. That the floor around a moved row keeps to them too is only tested.
- **With `--carry N`, no choice moves more than N rows.** How many of the N are used, which rows
  they are and their order are only tested.
- **A choice's figures are its own.** They're what the room gives, with the same rays, once that
  choice's changes and no others are made. The first choice changes nothing.
- **A move leaves space.** When a row's new place is picked, it's at least 0.5 m from the old one,
  2 m from the desk, 0.9 m from the other rows and 0.5 m from each wall. If a wall was nearer
  before, the row comes at most 2 mm nearer to it. The desk's new place is at least 0.5 m from its
  old one, and 2 m from every row. Measuring those distances, joining a straight wall's pieces into
  one, the desk's space from walls and areas, and that all this still holds once every move is made,
  are only tested.
- **No choice has a move that the program judges idle.** Judging that rightly, and dropping nothing
  else, are only tested. A move that isn't idle may still do no good: a row can be carried and then
  left empty.

These are proved of the suggestion:
- **No move is suggested unless every guest is rated,** both before and after. That goes for the
  desk, the rows and the guests. Curtains may still be suggested, and may be worse for the guests
  who are unrated.
- **The suggestion is the clearest line of the table that's worth suggesting,** and there's one
  whenever any is. If any guest is unrated to begin with, that goes for just the lines that only
  open or close curtains.
- **No mix that's tried and worth suggesting beats the suggestion by a point or more,** even if it
  has no line, and there's a suggestion whenever any such mix is worth suggesting. That's proved for
  a room whose guests are all rated, which is when the further mixes are tried. Which those are is
  only tested.

Two things are checked as the program runs, so that a fault stops it and gives no report. A ray has
a wall ahead of it on every flight, and each share of a seat's sound is from 0 to 1.

The compiler checks that a report uses no clock, file or fresh random numbers. That a seed repeats
its report, on one core or many, is tested. So is that reordering a file's lines changes no figure.

The rest is only tested. The acoustics are tested against the inverse square law, the mean free
path, and Eyring's and Barron's formulas. Other tests check that the furniture fits and no row is
walled off, before a choice and after it. Random rooms test that rays stay inside, that entering a
wall in pieces changes no move, that the desk stops only where something is in its way, and that an
idle move gives up its turn to be carried. Suggestions are tested by editing a room's file as they
say and running it again. Nothing has been compared with measurements of a real room.

`stet prove --thorough` checks the proofs, and `stet test --thorough --scripts` runs the tests.

## Limits
- The suggestion may not be the best that could be done, since only some mixes and places are tried.
- Only the average and the worst seat are judged. So a suggestion can nearly halve the clarity of
  guests who heard well, such as those whom the desk leaves behind it, with no warning.
- With few rays, chance alone can make a suggestion. Try another `--seed`, or more `--rays`.
- A seat within about 0.1 m of a wall needs many more rays to be rated, and until every guest is, no
  move is suggested.
- A row may lie across a `clear` aisle, if no seat's middle is in it.

Three bugs remain. Each example is for a hall from `0 0` to `10 20`, with the desk at `5 2`.
- A pew whose end is even a millimetre into a wall, as rounding can leave it at a slanted one, may
  be said to have no space to move. That happens to a row `from -0.001 14 to 6 14`. Enter that end
  2 mm short of the wall.
- Of two rows that are equally far from the desk, the one with the lower x ought to move first. The
  other can, if the room is in feet or the rows slant. Without `--carry`, a row `from 7 6 to 9 4`
  moves before one `from 1 4 to 3.1 6.1`.
- Where two rows share a line of `check`'s plan, one's empty seats can hide the other's guests. That
  happens to guests in a row at y = 4.6, if an empty row at y = 5.4 comes after it in the file.
