# Notes

## Open questions
- **Should a slit in one outline count as a seam?** If a cut leaves a ring-shaped part that's drawn as a single outline, with a slit to its middle, only that part is at the slit. Rule 19 would permit it. But it's no place where parts meet, and permitting it would change what a memory draws on maps where none do. So it stays a border, and the same goes for a hole's outline. Giving that part a hole avoids it.

## Rules that must always hold
1. A released point lies within its ring, so it's never at the true place, nor nearer or farther than I allowed.
2. A released point lies in its original district, and outside every excluded area.
3. A released point's ring has as many background sites within reach as I asked for.
4. A remembered site is never released at a second position. Nor is a position ever drawn for an id that has been given at a remembered place.
5. A point that can't be placed is withheld, and the report says why. One that can be placed isn't.
6. The points that I publish carry only their ids and their new positions.
7. Nobody can predict a draw, and it favors no permitted position over another. With a grid or a floor, it favors none of those that are on the grid and meet the floor.
8. Sites at one place share a position, unless one of their ids has been given at another place too. A new id that's given at just one place gets the first position released for that place, or is withheld. In a release, remembered ids count as coming first, wherever they're listed.
9. No ring's outer radius is less than twice its inner radius.
10. A memory that I save reads back the same, and one whose contents were damaged afterward is refused.
11. Through any series of releases with one memory, all unflagged entries at one place have one position, whatever their ids are and wherever else those ids are given.
12. Under a floor (`min_candidates`), every released point, new or remembered, has at least that many candidates. Those are the different background places of its district that have it in their own ring, on today's map and under today's policy. Each of them, given as a new site, could have been drawn to that very position.
13. A new site is withheld for the floor only if no permitted point of its ring, on the grid if there is one, meets it. Its ring never grows for the floor or the grid.
14. Setting, changing or removing a floor or a grid never gives a remembered site a second position.
15. With a `grid`, both coordinates of every released point, new or remembered, are multiples of it.
16. The report describes each point exactly as it's published.
17. A grid of 1 is the same as none. With either, a given memory releases the same sites at the same positions as it did before there were grids.
18. README.md's example and the demo never start a memory unasked, and never publish a flagged release.
19. Cutting a district into parts, or an excluded area's hole into holes, without changing the land that they cover, withholds no more sites. No point is released on a true border or shore.

## Other rules
- Coordinates are whole numbers on a flat map, in one unit of the user's choice.
- A site on a district's border belongs to that district.
- Where a hole of a district's part meets another hole, or runs along the outline, that line is still the district's border, and no later district has it.
- Where districts touch or overlap, the first in the list has the land. So list a town before the county around it, or give the county a hole.
- A site in an excluded area is moved out of it like any other. A background site in one still counts.
- Background sites at one place count once, and one at the site's own place doesn't count.
- An outline that crosses itself has everything that it winds around. One with fewer than three corners can't be made.
- A shared position shows that its sites are together. On a coarse grid, sites at different places often share one too, and aren't flagged for it.
- An id that's given twice in a release is one site. Each time, it's released at that site's position or withheld.
- A new id at a remembered place is that site from then on, with its position and first outer radius, even if it's withheld. If it's given at several, the first that's listed counts.
- A remembered position that's ruled out, say by a new lake, is withheld and never drawn again.
- A remembered site's ring is sized on today's map, but keeps its first outer radius if that's larger, up to `max_distance`. So without a floor, a denser background withholds nothing, unless a corrected place has put the position beyond that first radius. A thinner one can, if the position is now inside the inner radius. Under a floor, either can, since it changes the other places' rings.
- A remembered position that's below the floor is treated like one that's ruled out, for shared places, new ids and flags. So it isn't brought to a new place, where a new id may then be drawn. It comes back when the floor or the map allows.
- A point that's off the grid is treated like one that isn't permitted. So a new site with no permitted point on the grid is withheld as `no_room`, and a remembered position that's off it is ruled out, until a release has a grid that it's on, or none.
- The floor's reasons come last. They're given only if no other reason is true.
- A candidate's ring is the one that a new site there would get, even if a site there is remembered with a wider one.
- A memory that was made under a narrower policy than is now accepted still opens, and its sites are judged like any other remembered ones.
- A site that really has moved away is withheld under its old id, and needs a new one.
- A site that's corrected while it's withheld, and then renamed, is a new one, and gets a second position. Giving the new id at the old place too avoids that.
- A withheld site is tried again in the next release. Its place isn't added to the memory.
- A saved memory with a field that this version doesn't know is refused. So a version from before there were checksums refuses one that has a checksum.
- A saved memory whose checksum is lost or changed is refused. One whose entries are only in another order opens.
- A report that was written before there was `place_has_other_position` can still be read, and has no entry flagged.
- Without a floor, `min_candidates` and `candidates` are left out of the JSON. So is `grid` without a grid, though a grid of 1 is written. One that's missing or null is read as having no value.
- When a release is flagged, the demo still draws its private map, but prints no summary.
- The points are sorted by id, and the report is in the order of the sites.
