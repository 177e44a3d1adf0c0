# Notes

## Open questions
None.

## Rules that must always hold
1. Every ray ends exactly once, as absorbed or as timed out. None is lost or counted twice.
2. A room with a gap is refused. Lengths are rounded to the nearest millimetre, in feet as in metres,
   and two walls meet only if their ends round alike. So ends that are a millimetre or more apart in
   x or in y never meet. Nearer ones may: 12.0004 m meets 12 m, though not 12.0006 m.
3. A suggestion never moves anything that the congregation has marked as fixed.
4. A seat that too few rays reached is left unrated, and counts toward no average.
5. The same room and seed always give the same report. Reordering a file's lines changes no figure.
6. Reading more slowly is never said to make the syllables overlap more.
7. A family that carries out the suggestion gets a room that's accepted, with the figures on its
   line of the table. That's exact, in feet as in metres.
8. No move of the desk, a row or the guests is suggested unless every guest is rated, both before
   and after.
9. No line of the table has an idle move: a row's move that could be struck out, with the guests at
   the same spots on the plan, and all else that's moved still having the space that a move leaves.
10. No choice takes a row or the desk into or out of an area.
11. Whenever the congregation is present, an area with `guests` seats exactly that many.
12. With `--carry N`, no line of the table, and no suggestion, moves more than N rows.
13. Without `--carry`, no report is changed by there being such an option.
14. No mix that's tried and worth suggesting beats the suggestion by a point or more.
15. A trickle under a hundredth of a seat's loudest step never starts its 50 ms.
16. Entering a straight wall in pieces never changes where furniture may go.

## Other rules
- Lengths are read to nine decimal places, and may be up to a kilometre. Half a millimetre is
  rounded away from 0.
- The point that the desk faces may be up to 2 km from the desk, in x and in y, since it moves with it.
- A room is refused if its desk or a seat is outside it, a seat is under 0.3 m wide, within 0.3 m of
  another row's or within 0.6 m of the desk, or the ceiling isn't above the mouth and the ears.
- If nothing else is wrong with a room, it's refused if walls wholly part a row's seats from the desk,
  and the first such row in the file is named. No choice takes a row or the desk to such a place.
- Guests who are `spread` each sit in the middle of a like share of the seats, as those stand on the
  plan. In each choice of `compare`, the guests take their seats after the furniture has moved.
- A fixed curtain is never opened or closed. Guests may be asked to sit in, or away from, a fixed row.
- Ears are 1.2 m up, and hear rays within 0.5 m, or less where a wall or the ceiling is nearer.
- A row covers the floor for 0.45 m on each side. Where two overlap, the nearer seat has it.
- Of two seats or rows that are equally near the desk, the one with the lower x comes first, and then
  the one with the lower y. A row goes by its first seat.
- A material that the file defines replaces a built-in one of the same name.
- A ray is absorbed once it has faded by 60 dB. If the time runs out before the room's sound has
  faded by 40 dB, every seat is left unrated, since the missing echo would flatter it.
- A seat's sound is recorded in steps of 5 ms, from when it would arrive in a straight line. It
  begins with the first step that has at least a hundredth of the energy of the loudest, and
  anything earlier counts toward no figure. "First", the 50 ms and the 100 rays all go from there. A
  ray counts toward those 100 only on its first pass of the seat.
- Words are called blurred below 40% clarity, fair below 60%, and otherwise clear.
- A syllable sounds for three quarters of its beat. The advised pace is the fastest, in steps of 10
  from 30 to 600 a minute, at which no rated listener's overlap is above 25%.
- `compare` always has the congregation present. It tries each curtain, each other way to seat the
  guests, the rows moved nearer and the desk moved nearer, and then those that helped, together. A
  curtain or a way to seat the guests may join those for a gain of a tenth of a point.
- If every guest is rated as the room is, more mixes follow. The ideas that helped, best first and
  less any change of seats, are tried with the file's seating, and then with each other way as the
  last step: spread, nearest, farthest. If bringing rows nearer wasn't among them, those are tried
  again with it just before the seating.
- Each of those mixes in its turn becomes the "Those that help, together" line if it's worth
  suggesting, and at least 1.0 point clearer than any suggestion so far. Otherwise it isn't shown.
- While any guest is unrated in the room as it is, only curtains are suggested or tried together.
  They're judged by the rated guests alone, with a warning that they may be worse for the others. If
  the table has a move, the report says why it isn't suggested, unless no guest is rated at all.
- A row moves at right angles to its length, toward the desk, and may be carried past other rows. The
  desk slides toward the middle of the seats, and keeps its height and direction. Its move gives the
  point to face, which is the file's second point, moved just as the first is.
- Rows take their turns to move from the nearest to the desk, or with `--carry` from the farthest.
  That's measured to a row's nearest part, from where the desk stands by then in that choice. Of two
  that are equally far, the lower x still goes first, and then the lower y.
- With `--carry`, a row that's fixed or has no place doesn't count toward N. Each row has one turn.
- Idle moves are struck out once a choice's changes are all settled, from the last to the first, and
  again until none is left. Without `--carry`, the other rows keep the places that they were given.
  With it, the rows that were struck out stay put, as if fixed, and the choice is worked out afresh,
  until none is struck out. A choice with nothing left has no line.
- A move is at least 0.5 m. It leaves 2 m between the desk and a row, 0.9 m between rows, and 0.5 m
  to each wall, or as much as there was. Where that was under 0.5 m, rounding may take 2 mm of it.
- A row that's under 2 m from the desk stops its slide only if the desk would come nearer to it than
  it began, by over 2 mm. The desk ends at the last step of its slide that's 2 m from every row.
- For a move's space, pieces count as one wall if every joint is within 2 mm of the line between
  their far ends. Where a piece could join either of two such runs, as on a curve, the straighter
  has it. Whether a seat or the desk is inside the room still goes by the pieces themselves (rule
  7).
- Whether a seat's middle is in an area is judged to the millimetre. A row goes by its seats, so it
  may lie across a narrow area that has none of their middles.
- An area with no width or no depth is refused. With no `congregation` line every seat has to be
  taken, so an area's `guests` then has to be all of its seats.
- If any area has `guests`, even 0, the guests are asked to change seats "keeping to their areas".
  The empty room of `listen` and `pace` has nobody in any area.
- A moved row covers no floor past its ends. It may touch an area's edge, and be carried across one.
- A desk that starts on an area's edge is outside it, and may slide along that edge or away from it.
  If its way leads into the area, it slides along the edge instead, toward the edge's nearest point
  to the middle of the seats. At a corner it takes the slide that moves it farther, or of two alike
  the one that ends at the lower x, and then the lower y.
- The plan shades a `clear` area, however narrow, beneath every other mark, and only as far as the
  walls reach in x and in y.
