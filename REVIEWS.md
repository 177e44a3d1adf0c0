# Reviews

## 2027-01-09, at 1c42d6d

### What was tried
- About 1,400 random rooms, in metres and feet, with slants, pillars, areas and `--carry`. Shuffling
  a file changed no figure and no move. Each of the 928 suggestions, when obeyed, gave a room that
  was accepted, with figures from its table. None moved a fixed thing or more than N rows.
- Odd options and numbers, Hebrew and quoted names, CR LF, UTF-16, a file given twice over, a link, a
  pipe and a full disk. A gap of 1 mm, short time limits, and seats around a corner. No fault.
- Size: `compare` took 27 s on 500 separate chairs, 6 s on a round room of 360 walls, and 1 s on a
  hall a kilometre wide. `listen` took 39 s on 2,000 separate chairs. Nothing panicked.

Each case below adds its lines to this hall, unless it says otherwise, and uses the usual rays.

    floor wood
    ceiling plaster at 5
    wall a plaster from 0 0 to 10 0
    wall b plaster from 10 0 to 10 20
    wall c plaster from 10 20 to 0 20
    wall d plaster from 0 20 to 0 0

### Bugs, worst first

**1. The family is told to carry a row to the front, and then to seat everyone at the back.**

    desk at 5 2 facing 5 20 mouth 1.5 fixed
    row A pew from 2 17 to 8 17 seats 10
    row Z pew from 2 18 to 8 18 seats 10
    curtain k velvet on b from 0 to 20 top 4 open
    curtain l velvet on d from 0 to 20 top 4 open
    congregation 10 spread

- `compare --carry 1` suggests closing both curtains, `Move row Z 14.0 m, to run from 2 4 to 8 4.`
  and `Ask the guests to sit farthest from the desk.`, for 54%. Nobody then sits in row Z. Seeds 2
  to 5 and a million rays give the same advice.
- The right answer doesn't have them carry a row to make things worse. Leaving out the carrying
  gives 56%, and so do the curtains alone. Leaving out the last step gives 64%, and asking the guests
  to sit nearest gives 80%. The advice keeps to the letter of NOTES.md, but no owner would want it.
- Without curtain l, the "together" line is 40%, under the one curtain's 41%, and no row is suggested.
- It isn't only `--carry`. Add `area men from 0 0 to 10 17.5` and `area women from 0 17.5 to 10 20`,
  and plain `compare` suggests the curtains and sitting farthest, for 56%. The curtains and moving
  row A to y = 4, as its own "Rows nearer" line does, give 65%.

**2. A row near a side wall can't come forward if that wall is entered in two pieces,** as it is
wherever there's a door or a window.

    desk at 5 2 facing 5 20 mouth 1.5 fixed
    row A pew from 0.3 14 to 6.3 14 seats 10

- With the hall as above, `compare` suggests moving row A 10.0 m, from 19% to 42%. Now put these in
  place of wall d: `wall d plaster from 0 20 to 0 13.5` and `wall e plaster from 0 13.5 to 0 0`.
- It's the same room, so the right answer is the same. The row would be 0.3 m from the side, "as
  much as there was".
- The program says `There's no space to bring the desk and the rows any nearer`, with 12 m of bare
  floor between them. So it does for a pew that touches the wall (`from 0 14 to 6 14`).

**3. A chair behind the desk stops the desk from moving away from it.**

    desk at 5 3 facing 5 20 mouth 1.5
    row rabbi pew from 4.7 1.2 to 5.3 1.2 seats 1 fixed
    row A pew from 2 14 to 8 14 seats 10 fixed
    area chair from 4 0 to 6 2 guests 0
    congregation 10 spread

- The right answer is `Move the desk 9.0 m, to 5 12, facing 5 29.`, from 20% to 42%. That leaves 2 m
  to every row, and the desk only gets farther from the chair. It's what the program suggests if the
  chair is 0.1 m farther back, at y = 1.1.
- The table has no line for the desk, and the report says `No choice is clearly better`. Without the
  last two lines, it says `There's no space to bring the desk and the rows any nearer`.

**4. Of two rows that are equally far, the one with the higher x can go first.** The ticket and
NOTES.md both say that the lower x does. This is minor.
- In feet, with `--carry 1`. Add `units feet`, make the hall 28 by 50 with its ceiling at 16, and add
  `desk at 14 5 facing 14 50 mouth 5 fixed`, `row left pew from 2 40 to 12 40 seats 5` and
  `row right pew from 16 40 to 26 40 seats 5`. The rows mirror each other, so `left` should move.
  The program moves `right`. With the same numbers in metres, and enough rays, it moves `left`.
- With slanted rows, and no `--carry`. Add the desk of bug 1, `row L pew from 1 4 to 3.1 6.1 seats 4`
  and `row R pew from 7 6 to 9 4 seats 4`. L should go first and move 2.2 m, as it does with
  `--carry 2`. The program moves R first, and L only 2.0 m. Mending this one would change a report
  that the `--carry` ticket says to keep.

### For the owner to decide
These follow README.md or NOTES.md, but could hurt a user.
- **An idle move uses up `--carry`** (the open question in NOTES.md). Add the desk of bug 1,
  `row A pew from 2 12 to 8 12 seats 10`, `row Z pew from 2 18 to 8 18 seats 10`,
  `area roped from 0 15 to 10 20 guests 0` and `congregation 10 spread`. `--carry 1` says that no
  choice is clearly better. `--carry 2` moves just one row, A, for 24 points.
- **A row may lie across an aisle that has to stay clear.** `row A pew from 1 12 to 9 12 seats 8` is
  accepted with `area aisle from 4.5 3 to 5.5 20 clear`, and `check` says `In area aisle: nothing.`
- **With few rays, chance can make a suggestion.** Add the desk of bug 1, fixed rows of 12 seats from
  x = 1 to 9 at y = 15 and 16, and `congregation 2 spread`. At `--rays 15000`, one seed in eight (5)
  asks the guests to sit farthest from the desk, with no warning. A million rays suggest nothing.
