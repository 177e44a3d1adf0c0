# A Voice in the Sanctuary

Describe your sanctuary in a short text file, and this command sends seeded rays of sound around it,
with and without a congregation. It shows how clearly the reader is heard at each seat, what
curtains and seating would change, and how fast she can read before her syllables run together.

Build it with `stet build -o tmp/sanctuary`, and try the example room:

    tmp/sanctuary check examples/beth-shalom.room      # is the room closed? Draws its plan
    tmp/sanctuary listen examples/beth-shalom.room     # arrivals by row, clarity and echo by seat
    tmp/sanctuary pace examples/beth-shalom.room       # overlap of syllables at several paces
    tmp/sanctuary pace examples/beth-shalom.room 210   # or at her own syllables a minute
    tmp/sanctuary compare examples/beth-shalom.room    # curtain and seating choices
    tmp/sanctuary materials

For that room, `compare` finds:

    Choice                         Clarity  Gain  Worst    Echo  Pace  Unrated
    As it is                           27%     0    24%  2.61 s   130        0
    Curtain drapes closed              41%   +14    37%  1.56 s   210        0
    Curtain divider closed             33%    +6    29%  2.13 s   160        0
    Guests nearest the desk            27%     0    23%  2.64 s   120        0
    Guests farthest from the desk      26%    -1    24%  2.60 s   130        0
    Rows nearer the desk               31%    +4    24%  2.61 s   130        0
    Those that help, together          52%   +25    42%  1.35 s   260        0

    Suggestion:
      Close curtain drapes.
      Close curtain divider.
      Move row chairs-left 12.0 m, to run from 1 14 to 5.2 14.
      Move row chairs-right 12.0 m, to run from 6.8 14 to 11 14.
      Ask the guests to sit nearest the desk.

`listen`, `pace` and `compare` take `--rays` (100,000), `--seed` (1) and `--limit` (10s), which is
how long a ray may fly. A large hall needs more rays. The exit code is 1 if the room is refused, 2
for a wrong command line or a file that can't be read, and 3 if the output was lost.

## Describing a room
Pick a corner as `0 0`, and measure everything on the floor plan from there. This is a whole room:

    units feet                        # or metres, which is the default
    material tapestry absorbs 45      # your own, as a percentage
    floor carpet
    ceiling plaster at 18

    wall front wood    from 0 0   to 30 0
    wall right glass   from 30 0  to 30 50
    wall back  plaster from 30 50 to 0 50
    wall left  brick   from 0 50  to 0 0

    desk at 15 6 facing 15 50 mouth 5.5 fixed
    row A pew from 4 18 to 26 18 seats 12 fixed
    row "Folding chairs" pew from 4 40 to 26 40 seats 12
    curtain hanging tapestry on back from 5 to 25 top 12 open
    congregation 15 spread            # or front, or back. Without this, every seat is taken

- Lines may be in any order. Each end of a wall has to meet the end of one other wall. A small ring
  of walls is a pillar. For a sloping roof, give its average height.
- The reader faces the second point on the desk's line, so to move the desk without turning it,
  move both points alike. Her mouth's height includes any bimah.
- A row's seats are numbered from its first end. A curtain's `from` and `to` are distances along its
  wall from that wall's first end, and it hangs from `top` to the floor.
- End the line of a desk, a row or a curtain with `fixed` if it has to stay as it is.

## What the figures mean
**Clarity** is the share of a sound that arrives within 50 ms (D50). **Echo** is the time to fade by
60 dB (T20). **Overlap** is the share of a syllable's sound that arrives after the next has begun.
With a congregation, averages are over the seats that people are in.

They're estimates, best used to compare choices. There's one band of pitch, sound doesn't bend
around corners, seats and people are patches on the floor, and there's no noise or loudspeaker.
The program knows nothing of fire exits or custom, so ask before you move furniture.

## What's proved, and what's tested
Proved, for every input:
- **Every ray ends exactly once.** No ray flies forever, and the counts of those absorbed and timed
  out add up to the number sent. That a ray is still inside the walls is checked on every flight,
  and tested on random rooms.
- **A room with a gap is refused.** Rays are only sent through walls in which each end meets exactly
  one other. Refusing walls that cross, or a missing floor or ceiling, is only tested.
- **Nothing fixed is moved.** Every choice that's tried or suggested leaves each fixed desk, row and
  curtain exactly as it was. Reading the `fixed` marks and wording the suggestion are only tested.
- **A seat with too few rays is unrated:** one whose recording counts under 100 rays in its first
  50 ms. Counting them, and leaving the seat out of the averages, are only tested.
- **A choice is only picked** if its figures show at least two points more clarity, no more guests
  unrated, and less than two points lost at the worst seat. That it's the clearest of those, and
  the one that's printed, is only tested.
- **Reading more slowly never makes an echo spill further** into the next syllable. That a seat's
  whole overlap never grows is only tested.

Only tested: the acoustics, against the inverse square law, the mean free path, and Eyring's and
Barron's formulas; that a seed repeats its report, on one core or many; that moved furniture still
fits; and the reports' text. Nothing has been compared with measurements of a real room.
