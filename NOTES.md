# Notes

## Open questions
- **How much of a room's shape matters?** SPEC.md speaks of walls. A room is a floor plan of upright
  walls between a level floor and a flat ceiling. Pitched roofs, domes and balconies can't be entered.
- **How few rays are too few?** SPEC.md gives no number. A seat needs 100 different rays within the
  first 50 ms of the sound that it hears, since its clarity rests on those.
- **Does "fixed" cover more than furniture?** A fixed curtain is never opened or closed. Guests may
  still be asked to sit in, or away from, a fixed row.

## Rules that must always hold
1. Every ray ends exactly once, as absorbed or as timed out. None is lost or counted twice.
2. A room with a gap is refused, however small the gap is.
3. A suggestion never moves anything that the congregation has marked as fixed.
4. A seat that too few rays reached is left unrated, and counts toward no average.
5. The same room and seed always give the same report.
6. Reading more slowly is never said to make the syllables overlap more.
