# Notes
README.md explains the terms that are used here. No question about the spec is open.

## Rules that must always hold
1. A released point lies within its ring, so it's never at the true place, nor nearer or farther than the policy allows. That ring has `neighbors` background sites within reach, and its outer radius is at least twice its inner one.
2. A released point lies in its original district and outside every excluded area, and is never on a true border or shore.
3. Under a floor, every released point, new or remembered, has at least `min_candidates` candidates on today's map and under today's policy. Each of them, given as a new site, could have been drawn to that very position.
4. With a grid, both coordinates of every released point, new or remembered, are multiples of it. A grid of 1 is the same as none.
5. A site is withheld exactly when it can't be placed, and the report says why. So a new site is withheld for the floor only if no permitted point of its ring meets it. A ring never grows for the floor or the grid.
6. Cutting a district into parts, or an excluded area's hole into holes, without changing the land that they cover, withholds no more sites. The exception is a slit that one outline draws across its own land, which is a border. So is one in a hole's outline.
7. Nobody can predict a draw, and it favors none of the permitted positions that meet any floor.
8. A remembered site is never released at a second position, even when a floor or a grid is set, changed or removed. Nor is a position ever drawn for an id that has been given at a remembered place.
9. Through any series of releases with one memory, all unflagged entries at one place have the first position that was released for it, whatever their ids are. An entry can only have another if its id has been given at another place too, so a new id that's given at just one place gets that first position or is withheld. In a release, remembered ids count as coming first, wherever they're listed.
10. The points that are published carry only their ids and their new positions, and the report describes each one exactly as it's published.
11. A saved memory reads back the same, and one whose contents were damaged afterward is refused.
12. README.md's example and the demo never start a memory unasked, and never publish a flagged release.

## Other rules
**Borders and overlaps**
- A site on a district's border belongs to that district.
- Where districts touch or overlap, the first in the list has the land. So list a town before the county around it, or give the county a hole.
- Where a hole of a district's part meets another hole, or runs along the outline, that line is still the district's border, and no later district has it.
- A site in an excluded area is moved out of it like any other. A background site in one still counts.
- An outline that crosses itself has everything that it winds around. One with fewer than three corners can't be made.

**Repeated ids and remembered sites**
- An id that's given twice in a release is one site. Each time, it's released at that site's position or withheld.
- A new id at a remembered place is that site from then on, with its position and first outer radius, even if it's withheld.
- A remembered site's ring is sized on today's map, but keeps its first outer radius if that's larger, up to `max_distance`. So without a floor, a denser background withholds nothing, unless a corrected place has put the position beyond that first radius. A thinner one can, if the position is now inside the inner radius. Under a floor, either can, since it changes the other places' rings.
- A remembered position that's below the floor is treated like one that's ruled out, for shared places, new ids and flags. So it isn't brought to a new place, where a new id may then be drawn.
- A site that really has moved away is withheld under its old id, and needs a new one.

**Files**
- A version from before there were checksums refuses a memory that has one.
- A saved memory whose checksum is lost or changed is refused. One whose entries are only in another order opens.
- A memory that was made under a narrower policy than is now accepted opens, and its sites are judged like any other remembered ones.
- A report without `place_has_other_position` can be read, and has no entry flagged.
- Without a floor, `min_candidates` and `candidates` are left out of the JSON. So is `grid` without a grid, though a grid of 1 is written. One that's missing or null is read as having no value.
- When a release is flagged, the demo still writes its private report and map, but prints no summary.
