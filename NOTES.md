# Notes

## Open questions
- **What are the coordinates?** SPEC.md doesn't say. They're whole numbers on a flat map, in one unit of the user's choice, which makes every test of a border exact. Latitude and longitude have to be projected first.
- **What if a remembered position is no longer allowed,** say because a new lake covers it? SPEC.md asks both for the same position and for an allowed one. The site is withheld, since a second position could be averaged with the first.

## Rules that must always hold
1. A released point lies within its ring, so it's never at the true place, nor nearer or farther than I allowed.
2. A released point lies in its original district, and outside every excluded area.
3. A released point's ring has as many background sites within reach as I asked for.
4. A remembered site is never released at a second position.
5. A point that can't be placed is withheld, and the report says why. One that can be placed isn't.
6. The points that I publish carry only their ids and their new positions.
7. Nobody can predict a draw, and it favors no permitted position over another.
