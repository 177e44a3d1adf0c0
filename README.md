# A Voice in the Sanctuary

Describe your sanctuary in a short text file, and this command sends seeded rays of sound around it,
with and without a congregation. It shows how clearly the reader is heard at each seat, what
curtains and seating would change, and how fast she can read before her syllables run together.

Build it with `stet build -o tmp/sanctuary`, and try the example room:

    tmp/sanctuary check examples/beth-shalom.room      # is the room closed? Draws its plan
    tmp/sanctuary listen examples/beth-shalom.room     # arrivals by row, clarity and echo by seat
    tmp/sanctuary pace examples/beth-shalom.room       # overlap of syllables at several paces
    tmp/sanctuary pace examples/beth-shalom.room 210   # or at her own syllables a minute
    tmp/sanctuary compare examples/beth-shalom.room    # curtain and seating choices
    tmp/sanctuary compare examples/beth-shalom.room --carry 1   # moving one row at most
    tmp/sanctuary materials

For that room, `compare` finds:

    Choice                         Clarity  Gain  Worst    Echo  Pace  Unrated
    As it is                           27%     0    24%  2.61 s   130        0
    Curtain drapes closed              41%   +14    37%  1.56 s   220        0
    Curtain divider closed             33%    +6    29%  2.13 s   160        0
    Guests nearest the desk            27%     0    23%  2.64 s   120        0
    Guests farthest from the desk      26%    -1    24%  2.60 s   130        0
    Rows nearer the desk               30%    +3    24%  2.63 s   130        0
    Those that help, together          52%   +25    42%  1.35 s   260        0

    Suggestion:
      Close curtain drapes.
      Close curtain divider.
      Move row chairs-left 12.0 m, to run from 1 14 to 5.2 14.
      Move row chairs-right 12.0 m, to run from 6.8 14 to 11 14.
      Ask the guests to sit nearest the desk.

`listen`, `pace` and `compare` take `--rays` (100,000), `--seed` (1) and `--limit` (10s), which is
how long a ray may fly. A large hall needs more rays, and until every guest is rated, `compare`
suggests only curtains. The exit code is 1 if the room is refused, 2 for a wrong command line or a
file that can't be read, and 3 if the output was lost.

If there's only time to move a few rows, give `compare` the option `--carry N`, where N is 1 or more.
Then no choice moves more than N rows. The farthest from the desk goes first, to the nearest free
place, and then the next farthest, and the suggestion lists them in that order. A row that's fixed or
has no such place stays and doesn't count, so fewer than N may move. Curtains, the desk and asking
the guests to change seats don't count either.

## Describing a room
Pick a corner as `0 0`, and measure everything on the floor plan from there. This is a whole room:

    units feet                        # or metres, which is the default
    material tapestry absorbs 45      # your own, as a percentage
    floor carpet
    ceiling plaster at 18

    wall front wood    from 0 0   to 30 0
    wall right glass   from 30 0  to 30 50
    wall back  plaster from 30 50 to 0 50
    wall left  brick   from 0 50  to 0 0

    desk at 15 6 facing 15 50 mouth 5.5 fixed
    row A pew from 4 18 to 26 18 seats 12 fixed
    row "Folding chairs" pew from 4 40 to 26 40 seats 12
    curtain hanging tapestry on back from 5 to 25 top 12 open
    congregation 15 spread            # or front, or back. Without this, every seat is taken

- Lines may be in any order. Each end of a wall has to meet the end of one other wall. A small ring
  of walls is a pillar. A row that's walled off from the desk is refused. For a sloping roof, give
  its average height.
- Walls are upright and reach the flat ceiling, so a low partition can't be entered. A mechitza
  that's entered as walls would block too much sound.
- A length is a plain number, so write 5.5 for five feet six. Put quotes around a name with spaces.
- The reader faces the second point on the desk's line, so to move the desk without turning it,
  move both points alike, as a suggestion does. Her mouth's height includes any bimah.
- A row's seats are numbered from its first end. A curtain's `from` and `to` are distances along its
  wall from that wall's first end, and it hangs from `top` to the floor.
- End the line of a desk, a row or a curtain with `fixed` if it has to stay as it is. A loose row
  or desk may be sent wherever it fits, and a desk keeps its height. So mark the areas that they
  have to keep to.

## Marking aisles, a bimah and a mechitza's sides
An area is a rectangle on the plan, given by any two opposite corners. It may reach past walls and
overlap other areas, and it doesn't block or absorb sound. For the room above:

    area bimah from 9 0  to 21 10             # the desk stays on it, and the rows off it
    area aisle from 26 10 to 30 50 clear      # nothing may stand here
    area men   from 0 10 to 30 30 guests 9    # the mechitza runs across the room at 30
    area women from 0 30 to 30 50 guests 6

- No choice takes a row or the desk into or out of an area. A moved row covers 0.45 m on each side of
  its line, and all of that has to be inside its own areas and outside the others. So draw an area
  around the whole of its rows, ends and all. The desk keeps from an area's edges as from walls.
- `guests` says how many of the congregation sit in that area's rows, and 0 ropes them off. The rest
  sit in the rows that are in no such area. Each group sits spread, front or back in its own rows.
- The desk, or a seat's middle, is in an area if it's strictly inside. A room is refused if either is
  in a `clear` area, a row has only some of its seats in an area or is in two with `guests`, or the
  counts don't fit the seats and the congregation.
- `check` lists what's in each area, and shades the `clear` ones with `x`.

## What the figures mean
**Clarity** is the share of a sound that arrives within 50 ms (D50). **Echo** is the time to fade by
60 dB (T20). **Overlap** is the share of a syllable's sound that arrives after the next has begun.
With a congregation, averages are over the seats that people are in.

They're estimates, best used to compare choices. There's one band of pitch, sound doesn't bend
around corners, seats and people are patches on the floor, and there's no noise or loudspeaker.
The program knows of fire exits and custom only what you mark, so ask before you move furniture.

## What's proved, and what's tested
Proved, for every input on which the program gives an answer:
- **Every ray ends exactly once.** No ray flies forever. Each of the rays asked for is counted once:
  as absorbed if it has faded by 60 dB, and otherwise as timed out, having flown to the time limit.
- **A room with a gap is refused.** Rays are only sent through walls in which each end meets exactly
  one other. Lengths are rounded to the nearest millimetre first, and that never makes two lengths
  equal that differ by a millimetre or more, in metres or in feet. Reading the digits, and refusing
  walls that cross or a missing floor or ceiling, are only tested.
- **Nothing fixed is moved.** Every choice that's tried or suggested leaves each fixed desk, row and
  curtain exactly as it was. Reading the `fixed` marks is only tested.
- **Nothing goes into or out of an area.** In every choice that's tried or suggested, the desk and
  each seat's middle are in just the areas that they were in. That all the floor a moved row covers
  keeps to them too, and the desk's space from their edges, are only tested, on random rooms.
- **An area with `guests` seats exactly that many** whenever the congregation is present, and the
  whole congregation is seated, provided that no seat is in two such areas. Refusing a room where
  one is, or where the counts don't fit, is only tested, and so is reading the areas.
- **A choice's figures are its own.** They're what the room gives, with the same rays, once that
  choice's changes and no others are made. The first choice changes nothing. Wording the changes is
  only tested, by editing a room's file as the suggestion says and running it again.
- **No move is suggested unless every guest is rated,** both before and after. That goes for the
  desk, the rows and the guests.
- **No choice has an idle move:** a row's move that could be left out, with the guests at the same
  spots and all else that's moved still having its space. What's proved is that none is left that
  the program judges idle. That judgement, and that no other change is left out, are only tested, on
  random rooms.
- **With `--carry N`, no choice moves more than N rows.** None that's tried or suggested lists more
  moves of rows than that, or has more out of their places. How many of the N are used, which rows
  they are and their order are only tested, by examples and against a plain model on random rooms.
- **The suggestion is the clearest choice tried** of those with at least 2.0 points more clarity, no
  more guests unrated, and under 2.0 points lost at the worst rated seat. While any guest is unrated,
  only choices of curtains alone count. There's one whenever a choice does all that. The table rounds
  to whole points, so a gain shown as +2 may fall short. A curtain may be worse for guests who are
  unrated. The warning that says so is only tested, and so is which choices are tried.
- **A seat with too few rays is unrated:** one whose recording counts under 100 rays in its first
  50 ms. Any other seat is rated, unless the time ran out too soon. Judging that is only tested, and
  so is counting the rays that pass a seat.
- **An unrated seat counts toward nothing** in the average clarity, echo and overlap, the worst seat
  or the advised pace. If no listener is rated, there's no such figure. Leaving such seats out of a
  row's arrivals, and which seats the guests take, are only tested.
- **Reading more slowly never adds overlap,** at any seat, or in the percentages that are printed for
  the average seat and the worst.
- **The advised pace is the fastest within 25%,** in steps of 10. At that pace and every slower one,
  no rated listener's overlap is above 25.0%, to a tenth of a point. At 10 more, or faster still,
  someone's is. With a listener rated, advice is only withheld if no pace would do.
- **A move leaves space.** The place that's found for a row is at least 0.5 m away, 2 m from the desk,
  0.9 m from the other rows and 0.5 m from each wall. If a wall was nearer before, at most 2 mm is
  lost. The desk's is at least 0.5 m away and 2 m from every row. Measuring those distances, the
  desk's space from the walls, and that all this holds once every move is made, are only tested, on
  random rooms.

Checked as it runs, so that a fault stops the program and gives no report: that a ray has a wall
ahead of it on every flight, and that each share of a seat's sound is from 0 to 1.

The compiler checks that a report uses no clock, file or fresh random numbers. That a seed repeats
its report, on one core or many, is tested. So is that reordering a file's lines changes no figure.

Only tested: the acoustics, against the inverse square law, the mean free path, and Eyring's and
Barron's formulas; that rays stay inside random rooms; that the furniture fits and no row is walled
off, before a choice and after it; reading the file and the options; and the reports' text, including
which figure goes in which line and column. Nothing has been compared with measurements of a real
room.
