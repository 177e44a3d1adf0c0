# Reviews

## 2027-01-09, at 1c42d6d

### What was tried
- About 1,400 random rooms, in metres and feet, with slants, pillars, areas and `--carry`. Shuffling
  a file changed no figure and no move. Each of the 928 suggestions, when obeyed, gave a room that
  was accepted, with figures from its table. None moved a fixed thing or more than N rows.
- Odd options and numbers, Hebrew and quoted names, CR LF, UTF-16, a file given twice over, a link, a
  pipe and a full disk. A gap of 1 mm, short time limits, and seats around a corner. No fault.
- Size: `compare` took 27 s on 500 separate chairs, 6 s on a round room of 360 walls, and 1 s on a
  hall a kilometre wide. `listen` took 39 s on 2,000 separate chairs. Nothing panicked.

Each case below adds its lines to this hall, unless it says otherwise, and uses the usual rays.

    floor wood
    ceiling plaster at 5
    wall a plaster from 0 0 to 10 0
    wall b plaster from 10 0 to 10 20
    wall c plaster from 10 20 to 0 20
    wall d plaster from 0 20 to 0 0

### Bugs, worst first

**1. The family is told to carry a row to the front, and then to seat everyone at the back.**

    desk at 5 2 facing 5 20 mouth 1.5 fixed
    row A pew from 2 17 to 8 17 seats 10
    row Z pew from 2 18 to 8 18 seats 10
    curtain k velvet on b from 0 to 20 top 4 open
    curtain l velvet on d from 0 to 20 top 4 open
    congregation 10 spread

- `compare --carry 1` suggests closing both curtains, `Move row Z 14.0 m, to run from 2 4 to 8 4.`
  and `Ask the guests to sit farthest from the desk.`, for 54%. Nobody then sits in row Z. Seeds 2
  to 5 and a million rays give the same advice.
- The right answer doesn't have them carry a row to make things worse. Leaving out the carrying
  gives 56%, and so do the curtains alone. Leaving out the last step gives 64%, and asking the guests
  to sit nearest gives 80%. The advice keeps to the letter of NOTES.md, but no owner would want it.
- Without curtain l, the "together" line is 40%, under the one curtain's 41%, and no row is suggested.
- It isn't only `--carry`. Add `area men from 0 0 to 10 17.5` and `area women from 0 17.5 to 10 20`,
  and plain `compare` suggests the curtains and sitting farthest, for 56%. The curtains and moving
  row A to y = 4, as its own "Rows nearer" line does, give 65%.

**2. A row near a side wall can't come forward if that wall is entered in two pieces,** as it is
wherever there's a door or a window.

    desk at 5 2 facing 5 20 mouth 1.5 fixed
    row A pew from 0.3 14 to 6.3 14 seats 10

- With the hall as above, `compare` suggests moving row A 10.0 m, from 19% to 42%. Now put these in
  place of wall d: `wall d plaster from 0 20 to 0 13.5` and `wall e plaster from 0 13.5 to 0 0`.
- It's the same room, so the right answer is the same. The row would be 0.3 m from the side, "as
  much as there was".
- The program says `There's no space to bring the desk and the rows any nearer`, with 12 m of bare
  floor between them. So it does for a pew that touches the wall (`from 0 14 to 6 14`).

**3. A chair behind the desk stops the desk from moving away from it.**

    desk at 5 3 facing 5 20 mouth 1.5
    row rabbi pew from 4.7 1.2 to 5.3 1.2 seats 1 fixed
    row A pew from 2 14 to 8 14 seats 10 fixed
    area chair from 4 0 to 6 2 guests 0
    congregation 10 spread

- The right answer is `Move the desk 9.0 m, to 5 12, facing 5 29.`, from 20% to 42%. That leaves 2 m
  to every row, and the desk only gets farther from the chair. It's what the program suggests if the
  chair is 0.1 m farther back, at y = 1.1.
- The table has no line for the desk, and the report says `No choice is clearly better`. Without the
  last two lines, it says `There's no space to bring the desk and the rows any nearer`.

**4. Of two rows that are equally far, the one with the higher x can go first.** The ticket and
NOTES.md both say that the lower x does. This is minor.
- In feet, with `--carry 1`. Add `units feet`, make the hall 28 by 50 with its ceiling at 16, and add
  `desk at 14 5 facing 14 50 mouth 5 fixed`, `row left pew from 2 40 to 12 40 seats 5` and
  `row right pew from 16 40 to 26 40 seats 5`. The rows mirror each other, so `left` should move.
  The program moves `right`. With the same numbers in metres, and enough rays, it moves `left`.
- With slanted rows, and no `--carry`. Add the desk of bug 1, `row L pew from 1 4 to 3.1 6.1 seats 4`
  and `row R pew from 7 6 to 9 4 seats 4`. L should go first and move 2.2 m, as it does with
  `--carry 2`. The program moves R first, and L only 2.0 m. Mending this one would change a report
  that the `--carry` ticket says to keep.

### For the owner to decide
These follow README.md or NOTES.md, but could hurt a user.
- **An idle move uses up `--carry`** (the open question in NOTES.md). Add the desk of bug 1,
  `row A pew from 2 12 to 8 12 seats 10`, `row Z pew from 2 18 to 8 18 seats 10`,
  `area roped from 0 15 to 10 20 guests 0` and `congregation 10 spread`. `--carry 1` says that no
  choice is clearly better. `--carry 2` moves just one row, A, for 24 points.
- **A row may lie across an aisle that has to stay clear.** `row A pew from 1 12 to 9 12 seats 8` is
  accepted with `area aisle from 4.5 3 to 5.5 20 clear`, and `check` says `In area aisle: nothing.`
- **With few rays, chance can make a suggestion.** Add the desk of bug 1, fixed rows of 12 seats from
  x = 1 to 9 at y = 15 and 16, and `congregation 2 spread`. At `--rays 15000`, one seed in eight (5)
  asks the guests to sit farthest from the desk, with no warning. A million rays suggest nothing.

## 2027-01-09, a second review, at 0a27fa2

### What was tried
This looked where the review above didn't. The code is the same, so its four bugs still stand.
- About 120 random rooms, each also mirrored, with x and y swapped, and turned at a slant. Bug 3
  came of that. The other differences seem to come from rounding, from where spread guests sit, or
  from the one mix that `compare` tries.
- The same L-shaped rooms with 100,000 to 50 million rays (bug 1), a desk on the line between two
  areas (bug 2), and the plan that `check` draws (bug 4).
- Fourteen odd spaces, line ends and direction marks, at seven places in a line. None lost a `fixed`
  mark or panicked. A room with no echo, and time limits just short of the echo. No fault.
- Size: with 2,016 seats, 20 curtains and an echo of 7 s, `listen` took 5 s and 0.7 GB, and `compare`
  took 56 s and 0.9 GB.

Each case adds its lines to the hall of the review above, unless it gives a whole room.

### Bugs, worst first

**1. Seats around a corner are rated far too clear, and fall steadily as more rays are sent.**

    floor carpet
    ceiling acoustic_tile at 5
    wall a plaster from 0 0 to 10 0
    wall b plaster from 10 0 to 10 12
    wall b2 plaster from 10 12 to 24 12
    wall b3 plaster from 24 12 to 24 20
    wall c plaster from 24 20 to 0 20
    wall d plaster from 0 20 to 0 0
    desk at 5 2 facing 5 20 mouth 1.5 fixed
    row X pew from 21 13 to 21 19 seats 10
    area wing from 18 12 to 24 20

| `listen --rays`     | Clarity | Worst | Seat 7 | Unrated |
|---------------------|---------|-------|--------|---------|
| 100,000, the usual  | 31%     | 19%   | 43%    | 0       |
| 1,000,000           | 24%     | 18%   | 18%    | 0       |
| 10,000,000          | 19%     | 14%   | 19%    | 0       |
| 50,000,000          | 17%     | 11%   | 18%    | 0       |

- A room has one clarity. More rays should only narrow the chance around it, and a seat with too few
  should be unrated. A row in sight of this desk, `from 2 19 to 8 19`, does so: 73%, 73% and 72%.
- Here every seat is rated at the usual rays, with no warning, and the average is nearly double what
  the most rays give. It isn't chance: seeds 1 to 5 give 27% to 31%, and at ten million rays seeds 1
  to 3 all give 19%.
- It changes the advice. `compare` says `No choice is clearly better`. With a million rays or ten
  million, it suggests moving row X 2.5 m, for 3 to 5 points.

**2. A desk on the line between two areas stops part of the way along it,** as where a mechitza runs
down the middle of the room.

    desk at 5 2 facing 5 20 mouth 1.5
    row M pew from 0.5 16 to 4.5 16 seats 7 fixed
    row W pew from 5.5 16 to 9.5 16 seats 7 fixed
    area men from 0 0 to 5 20
    area women from 5 0 to 10 20

- The right answer is `Move the desk 12.0 m, to 5 14`, from 20% to 41%. The rows mirror each other,
  so the middle of the seats is on the line, and NOTES.md says that the desk may slide along an edge.
  It's what the program suggests if row W is written `from 9.5 16 to 5.5 16`, or both have 8 seats.
- The program suggests `Move the desk 7.0 m, to 5 9`, for 26%. Nothing is in the desk's way there.

**3. A pew that's set against a slanted wall may be unable to move at all.** This is a plain hall of
8 by 20 m, turned by 30 degrees, with a pew from wall to wall. Each point is to the nearest millimetre.

    floor wood
    ceiling plaster at 5
    wall a plaster from 0 0 to 6.928 4
    wall b plaster from 6.928 4 to -3.072 21.321
    wall c plaster from -3.072 21.321 to -10 17.321
    wall d plaster from -10 17.321 to 0 0
    desk at 2.464 3.732 facing -6.536 19.321 mouth 1.5 fixed
    row A pew from -7.5 12.99 to -0.572 16.99 seats 12

- The right answer is to move row A about 11 m, from 21% to 42%. It would have as much space from
  the walls as it had, and NOTES.md allows 2 mm for rounding. That's what the program suggests if the
  pew is 2 mm shorter at each end: `from -7.498 12.991 to -0.574 16.989`.
- The program says `There's no space to bring the desk and the rows any nearer`. Unlike bug 2 of the
  review above, each wall is in one piece.
- So it does in the square hall, with `desk at 5 2 facing 5 20 mouth 1.5 fixed` and
  `row A pew from -0.001 14 to 6 14 seats 10`. From `0 14`, the row is moved 10 m, for 22 points.

**4. The plan can show no guests, and draw their seats as empty.** This is minor.

    desk at 5 2 facing 5 20 mouth 1.5
    row A pew from 2 4.6 to 8 4.6 seats 10
    row B pew from 2 5.4 to 8 5.4 seats 10
    congregation 6 front

- The plan is how a family checks what they entered, so it should show guests in row A. It does if
  the two rows' lines are swapped in the file: `..o oo oo o..`.
- `check` draws `... .. .. ...`, and no `o` anywhere. In a hall 30 m long, rows 1 m apart do the same.

### For the owner to decide
These follow README.md or NOTES.md, but could hurt a user.
- **A suggestion can halve some guests' clarity without a word.** README.md names this gap. Add
  `desk at 5 2 facing 5 20 mouth 1.5`, `row elders pew from 2.5 2 to 2.5 3.8 seats 3 fixed`, fixed
  rows of 10 seats from x = 2 to 8 at y = 9 and 15, and
  `curtain k velvet on b from 0 to 10 top 4 closed fixed`. `compare` suggests moving the desk 5.0 m,
  for 6 points, and Worst rises by 1. The elders are then behind the reader, and fall from 56–58% to
  30–32%. The advised pace falls too, from 170 to 160.
- **A bench along a wall can stop all advice on moves, even in a small hall.** Add that desk,
  `row bench pew from 0.1 10 to 0.1 16 seats 10 fixed` and `row A pew from 2 16 to 8 16 seats 10`.
  The whole bench is unrated at the usual rays. A million rays rate it, and so does entering it at
  x = 0.2, but neither the report nor README.md says that nearness to a wall matters.
