# Reviews

## 2027-01-09, at bcc5649
I found one bug. It withholds sites that could be released, and leaks nothing.

The small cases below use one district, the square from (-1000, -1000) to (1000, 1000). The background is (110, 100), (140, 100), (-110, -100) and (-140, -100), the policy is 1 neighbor from 15 to 200, and site "a" is at (101, 98).

### Bug: land where two parts of one district meet counts as no room
- **Input.** Exclude the whole square apart from a hole from (116, 96) to (124, 104), and set a grid of 10. Give the district as two parts that meet at x = 120: from (-1000, -1000) to (120, 1000), and from (120, -1000) to (1000, 1000).
- **Right answer.** "a" is released at (120, 100), as it is when the same land is one part. That point is in the ring, on the grid, off every shore and 880 from the district's border. NOTES.md's rule 5 says that a point that can be placed isn't withheld. It rules out borders, but this line has the same district on both sides.
- **What it did.** It withheld "a" as `no_room`, explained as "no point of its ring is in its district, outside the excluded areas and on the grid", which is false. If "a" was first released with the district in one part, it's withheld as `remembered_position_ruled_out`.
- **At a user's size.** Take a wood 5 km square, given as 2,500 parts of 100 m, as from a habitat raster. It has 2,000 random background sites, 200 of them to release, 20 neighbors from 100 to 1,000, and a grid of 100. All 200 were withheld as `no_room`. With the wood in one part, all 200 were released.

### For the owner to decide
These follow from README.md or NOTES.md as they stand. I saw each happen, and each could hurt a user.
1. **A site can get a second position, with no flag, when its place and its id both change.** "a" was released at (85, 122), and then as "b" at (102, 98) it went to (80, 99). Listing the old id beside the new one only helps if the old position is still allowed, and a new grid rules out nearly all of them. With "a" released at (120, 116), and then "a" and "b" both given at (102, 98) under a grid of 10, "a" was withheld and "b" went to (120, 110). Should "b" be withheld or flagged there?
2. **README.md's example and the demo start a new memory whenever the file isn't found.** I made the demo's memory.json a link into another folder, and then emptied that folder, as when a drive isn't mounted. The demo published new positions for the same sites, and the only sign was "(new)" on each one's line. Should a first release have to be asked for?
3. **A flagged entry is still in `release.points`,** and the example and the demo publish those without looking at the flags. Two remembered ids that met at (101, 98) came out at (72, 95) and (118, 80).
4. **A grid that's set later withholds nearly every remembered site:** 200 of 200 under a grid of 10. This is NOTES.md's open question. One slip has the same effect. `json.decode` skipped a misspelled `"Grid"`, so "a" was released at (87, 106), and was withheld once the spelling was mended. A misspelled floor is skipped too.
5. **A point can be released with nothing to hide it,** unless there's a floor. A farm 1 km from a village of 100 homes, with 20 neighbors, had 0 `as_near` and 0 `lookalikes`. A coarse grid can also leave nothing to chance: with a grid of 80, "a" has only (80, 80) to go to, whatever the key is.
6. **Who drops out between releases can show how far a site moved.** No page mentions this. After a release with 1 neighbor and a `min_distance` of 200, I raised that to 300 and then to 310. Seven of 200 ids were in the second release but not the third, which tells someone who knows the policies that each moved 300 to 310. The policy itself refuses a ring that narrow.

### What else I tried, and found right
All of it was through a separate program that added the package.
- README.md's example, with its trial of floors.
- 40,000 releases, in series of four with the memory saved between them, against a model of my own in Python. Every reason, ring, count, flag and memory entry agreed, and every position was one that the model allows. They had changing grids, floors and maps, crossed outlines, holes, repeated districts and ids, odd text in ids, and the corners of the coordinate range.
- 12,000 releases with a grid of 1, against the version before grids. The points, reports and memories were identical.
- 20,000 new memories for each of five draws on a grid: on open land, on islets and under three floors. All were even.
- Odd JSON for `grid`, the largest `neighbors` and floor, empty maps, and a memory that was empty, doubled, nested, reordered or reached through a link.
- Times: the large survey (5.6 s with no grid, 5.5 s with 10), a million sites, lattices full of ties, a coast of 260,000 corners, villages under 5 km rings, and floors that are barely missed. None was much slower than README.md says.
