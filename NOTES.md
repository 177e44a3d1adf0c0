# Notes

## Open questions
- **Should a move of the desk give the point to face?** It says "facing the same way". In feet, moving
  both of the desk's points alike can turn it by a millimetre's rounding, and now and then that
  changes the last digit of a figure (rule 7). Mending it would change the reports' words or figures.

## Rules that must always hold
1. Every ray ends exactly once, as absorbed or as timed out. None is lost or counted twice.
2. A room with a gap is refused. Lengths are rounded to the nearest millimetre, in feet as in metres,
   and two walls meet only if their ends round alike. So ends that are a millimetre or more apart in
   x or in y never meet. Nearer ones may: 12.0004 m meets 12 m, though not 12.0006 m.
3. A suggestion never moves anything that the congregation has marked as fixed.
4. A seat that too few rays reached is left unrated, and counts toward no average.
5. The same room and seed always give the same report. Reordering a file's lines changes no figure.
6. Reading more slowly is never said to make the syllables overlap more.
7. A family that carries out the suggestion gets a room that's accepted, with the figures on its
   line of the table.
8. No move of the desk, a row or the guests is suggested unless every guest is rated, both before
   and after.
9. No line of the table has an idle move: a row's move that could be struck out, with the guests at
   the same spots on the plan, and all else that's moved still having the space that a move leaves.

## Other rules
- Lengths are read to nine decimal places, and may be up to a kilometre. Half a millimetre is rounded
  away from 0.
- A room is refused if its desk or a seat is outside it, a seat is under 0.3 m wide, within 0.3 m of
  another row's or within 0.6 m of the desk, or the ceiling isn't above the mouth and the ears.
- If nothing else is wrong with a room, it's refused if walls wholly part a row's seats from the desk,
  and the first such row in the file is named. No choice takes a row or the desk to such a place.
- Guests who are `spread` each sit in the middle of a like share of the seats, as those stand on the
  plan. In each choice of `compare`, the guests take their seats after the furniture has moved.
- A fixed curtain is never opened or closed. Guests may be asked to sit in, or away from, a fixed row.
- Ears are 1.2 m up, and hear rays within 0.5 m, or less where a wall or the ceiling is nearer.
- A row covers the floor for 0.45 m on each side. Where two overlap, the nearer seat has it.
- Of two seats or rows that are equally near the desk, the one with the lower x comes first, and then
  the one with the lower y. A row goes by its first seat.
- A material that the file defines replaces a built-in one of the same name.
- A ray is absorbed once it has faded by 60 dB. If the time runs out before the room's sound has
  faded by 40 dB, every seat is left unrated, since the missing echo would flatter it.
- Words are called blurred below 40% clarity, fair below 60%, and otherwise clear.
- A syllable sounds for three quarters of its beat. The advised pace is the fastest, in steps of 10
  from 30 to 600 a minute, at which no rated listener's overlap is above 25%.
- `compare` always has the congregation present. It tries each curtain, each other way to seat the
  guests, the rows moved nearer and the desk moved nearer, and then those that helped, together. A
  curtain or a way to seat the guests may join those for a gain of a tenth of a point.
- While any guest is unrated in the room as it is, only curtains are suggested or tried together.
  They're judged by the rated guests alone, with a warning that they may be worse for the others. If
  the table has a move, the report says why it isn't suggested, unless no guest is rated at all.
- A row moves at right angles to its length, toward the desk, and may be carried past other rows. The
  desk slides toward the middle of the seats, and keeps its height and direction.
- Idle moves are struck out once a choice's changes are all settled, from the last to the first, and
  again until none is left. The other rows keep the places that they were given. A choice with
  nothing left has no line.
- A move is at least 0.5 m. It leaves 2 m between the desk and a row, 0.9 m between rows, and 0.5 m
  to each wall, or as much as there was. Where that was under 0.5 m, rounding may take 2 mm of it.
