# Notes

## Rules that must always hold
1. Every ray ends exactly once, as absorbed or as timed out. None is lost or counted twice.
2. A room with a gap is refused. Lengths are rounded to the nearest millimetre, in feet as in
   metres, and two walls meet only if their ends round alike. So ends that are a millimetre or more
   apart in x or in y never meet. Nearer ones may: 12.0004 m meets 12 m, though not 12.0006 m.
3. A suggestion never moves anything that the congregation has marked as fixed.
4. A seat that too few rays reached is left unrated, and counts toward no average.
5. The same room and seed always give the same report. Reordering a file's lines changes no figure.
6. Reading more slowly is never said to make the syllables overlap more.
7. A family that carries out the suggestion gets a room that's accepted, with the figures on its
   line of the table. That's exact, in feet as in metres.
8. No move of the desk, a row or the guests is suggested unless every guest is rated, both before
   and after.
9. No line of the table has an idle move: a row's move that could be struck out, with the guests at
   the same spots on the plan, and all else that's moved still having the space that a move leaves.
10. No choice takes a row or the desk into or out of an area.
11. Whenever the congregation is present, an area with `guests` seats exactly that many.
12. With `--carry N`, no line of the table, and no suggestion, moves more than N rows.
13. No mix that's tried and worth suggesting beats the suggestion by a point or more.
14. A trickle, with under a hundredth of the energy of a seat's loudest 5 ms, never starts its
    50 ms.
15. Entering a straight wall in pieces never changes where furniture may go.

## Other rules
These are the ones that neither SPEC.md nor README.md gives.

### The room
- Lengths are read to nine decimal places, and may be up to a kilometre. Half a millimetre is
  rounded away from 0. The point that the desk faces may be up to 2 km from the desk, in x and in y,
  since it moves with it.
- A material that the file defines replaces a built-in one of the same name.
- A room is refused if its desk or a seat is outside it, a seat is under 0.3 m wide, within 0.3 m of
  another row's or within 0.6 m of the desk, the ceiling isn't above the mouth and the ears, or an
  area has no width or no depth. Rows that are walled off from the desk are reported only if nothing
  else is wrong, and the first in the file is named.
- Whether a seat's middle is in an area is judged to the millimetre. A row goes by its seats, so it
  may lie across any narrow area that has none of their middles.
- The plan shades a `clear` area, however narrow, beneath every other mark, and only as far as the
  walls reach in x and in y.

### The guests
- Guests who are `spread` each sit in the middle of a like share of the seats, as those stand on the
  plan.
- Of two seats or rows that are equally far from the desk, the one with the lower x comes first, and
  then the one with the lower y. A row goes by its first seat. README.md lists a bug in this.
- With no `congregation` line, an area's `guests` has to be all of its seats. The empty room of
  `listen` and `pace` has nobody in any area.
- `compare` always has the congregation present, and in each choice the guests take their seats
  after the furniture has moved. They may be asked to sit in, or away from, a fixed row. If any area
  has `guests`, even 0, they're asked to change seats "keeping to their areas".

### The sound
- Ears are 1.2 m up, and hear rays within 0.5 m, or less where a wall or the ceiling is nearer.
- Any row covers the floor for 0.45 m on each side, and none past its ends. Where two overlap, the
  nearer seat has it.
- The time limit cuts the echo short if it comes before the room's sound has faded by 40 dB. Every
  seat is then left unrated, since the missing echo would flatter it.
- A seat's sound is recorded in slices of 5 ms, from when it would arrive in a straight line. The
  "First" column, the 50 ms and the 100 rays all go from the slice in which the sound begins. A ray
  counts toward those 100 only on its first pass of the seat.
- Words are called blurred below 40% clarity, fair below 60%, and otherwise clear.
- A syllable sounds for three quarters of its beat.

### Choices
- **Mixes.** The ideas that helped go together best first, with only the best way to seat the
  guests. A curtain or a seating has helped if it gains a tenth of a point, and a move of furniture
  if it gains a point, so long as it does the Worst figure and the unrated count no more harm than a
  suggestion may. The further mixes take those ideas, less any change of seats, with the file's
  seating and then with each other way as the last change: spread, nearest, farthest. If bringing
  rows nearer wasn't among them, those are tried again with it just before the seating. Each is
  judged in that order, so one that takes the last line is the one for the later ones to beat.
- **Unrated guests.** While any guest is unrated in the room as it is, only curtains are tried
  together. They're judged by the rated guests alone, with a warning that they may be worse for the
  others. If the table has a move, the report says why it isn't suggested, unless no guest is rated.
- **A row's move.** A row moves at right angles to its length, toward the desk. It may be carried
  past other rows and across an area, and the floor that it covers may touch an area's edge.
- **Turns to move.** Each row has one turn. Without `--carry`, the nearest to the desk goes first.
  With it or without, the distance is to a row's nearest part, from where the desk stands by then in
  that choice.
- **Idle moves** are struck out once a choice's changes are all settled, from the last to the first,
  and again until none is left. Without `--carry`, the other rows keep the places that they were
  given. With it, the rows that were struck out stay put, as if fixed, and the choice is worked out
  afresh, until none is struck out. A choice with nothing left has no line.
- **The desk's slide.** The desk slides toward the middle of the seats, and ends at the last step
  that's 2 m from every row. A row that's under 2 m from it at the start stops it only if the desk
  would come over 2 mm nearer to that row than it began. A desk that starts on an area's edge is
  outside the area, and may slide along that edge or away from it. If its way leads in, it heads for
  the edge's nearest point to the middle of the seats. At a corner it takes the slide that moves it
  farther, or of two alike the one that ends at the lower x, and then the lower y.
- **A move's space.** The desk keeps from walls as a row does, and neither is taken to a place
  that's walled off from the other. Pieces count as one wall if every joint is within 2 mm of the
  line between their far ends. Where a piece could join either of two such runs, as on a curve, the
  straighter has it. Whether a seat or the desk is inside the room still goes by the pieces
  themselves, so that the room is still accepted (rule 7).
