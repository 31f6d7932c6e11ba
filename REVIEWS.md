# Reviews

## 2027-01-09, at bcc5649
I found one bug. It withholds sites that could be released, and leaks nothing.

The small cases below use one district, the square from (-1000, -1000) to (1000, 1000). The background is (110, 100), (140, 100), (-110, -100) and (-140, -100), the policy is 1 neighbor from 15 to 200, and site "a" is at (101, 98).

### Bug: land where two parts of one district meet counts as no room
- **Input.** Exclude the whole square apart from a hole from (116, 96) to (124, 104), and set a grid of 10. Give the district as two parts that meet at x = 120: from (-1000, -1000) to (120, 1000), and from (120, -1000) to (1000, 1000).
- **Right answer.** "a" is released at (120, 100), as it is when the same land is one part. That point is in the ring, on the grid, off every shore and 880 from the district's border. NOTES.md's rule 5 says that a point that can be placed isn't withheld. It rules out borders, but this line has the same district on both sides.
- **What it did.** It withheld "a" as `no_room`, explained as "no point of its ring is in its district, outside the excluded areas and on the grid", which is false. If "a" was first released with the district in one part, it's withheld as `remembered_position_ruled_out`.
- **At a user's size.** Take a wood 5 km square, given as 2,500 parts of 100 m, as from a habitat raster. It has 2,000 random background sites, 200 of them to release, 20 neighbors from 100 to 1,000, and a grid of 100. All 200 were withheld as `no_room`. With the wood in one part, all 200 were released.

### For the owner to decide
These follow from README.md or NOTES.md as they stand. I saw each happen, and each could hurt a user.
1. **A site can get a second position, with no flag, when its place and its id both change.** "a" was released at (85, 122), and then as "b" at (102, 98) it went to (80, 99). Listing the old id beside the new one only helps if the old position is still allowed, and a new grid rules out nearly all of them. With "a" released at (120, 116), and then "a" and "b" both given at (102, 98) under a grid of 10, "a" was withheld and "b" went to (120, 110). Should "b" be withheld or flagged there?
2. **README.md's example and the demo start a new memory whenever the file isn't found.** I made the demo's memory.json a link into another folder, and then emptied that folder, as when a drive isn't mounted. The demo published new positions for the same sites, and the only sign was "(new)" on each one's line. Should a first release have to be asked for?
3. **A flagged entry is still in `release.points`,** and the example and the demo publish those without looking at the flags. Two remembered ids that met at (101, 98) came out at (72, 95) and (118, 80).
4. **A grid that's set later withholds nearly every remembered site:** 200 of 200 under a grid of 10. This is NOTES.md's open question. One slip has the same effect. `json.decode` skipped a misspelled `"Grid"`, so "a" was released at (87, 106), and was withheld once the spelling was mended. A misspelled floor is skipped too.
5. **A point can be released with nothing to hide it,** unless there's a floor. A farm 1 km from a village of 100 homes, with 20 neighbors, had 0 `as_near` and 0 `lookalikes`. A coarse grid can also leave nothing to chance: with a grid of 80, "a" has only (80, 80) to go to, whatever the key is.
6. **Who drops out between releases can show how far a site moved.** No page mentions this. After a release with 1 neighbor and a `min_distance` of 200, I raised that to 300 and then to 310. Seven of 200 ids were in the second release but not the third, which tells someone who knows the policies that each moved 300 to 310. The policy itself refuses a ring that narrow.

### What else I tried, and found right
All of it was through a separate program that added the package.
- README.md's example, with its trial of floors.
- 40,000 releases, in series of four with the memory saved between them, against a model of my own in Python. Every reason, ring, count, flag and memory entry agreed, and every position was one that the model allows. They had changing grids, floors and maps, crossed outlines, holes, repeated districts and ids, odd text in ids, and the corners of the coordinate range.
- 12,000 releases with a grid of 1, against the version before grids. The points, reports and memories were identical.
- 20,000 new memories for each of five draws on a grid: on open land, on islets and under three floors. All were even.
- Odd JSON for `grid`, the largest `neighbors` and floor, empty maps, and a memory that was empty, doubled, nested, reordered or reached through a link.
- Times: the large survey (5.6 s with no grid, 5.5 s with 10), a million sites, lattices full of ties, a coast of 260,000 corners, villages under 5 km rings, and floors that are barely missed. None was much slower than README.md says.

## 2027-01-09, second review, at 6fcb2cb
I found four bugs. Three take minutes where seconds would do, and one is a second form of the bug above, which is still open. None of them leaks a place or loses a memory. The times are from an optimized build, with nothing else running.

### Bug: an atlas takes minutes when districts have scattered parts
- **Input.** Cut a square 100 km wide into 40,000 parcels of 500 m, with a million random background sites. Deal the parcels out at random to 2,000 districts, 20 to each, as with landowners' holdings. Call `Atlas`.
- **Right answer.** A few seconds. The same parcels take 1.4 s when each district's 20 are in a row, and 2.2 s when each is a district of its own. README.md gives 3 s for five times as many corners, and lists nothing that slows an atlas.
- **What it did.** It took 138 s. With 400 such districts it took 46 s.

### Bug: one site near a city takes far longer than README.md says
- **Input.** Use one large district, with a million random background sites in the square from (0, 0) to (10000, 10000). Release one farm at (-10000, 5000), from 25 to 30,000, with no floor or grid.
- **Right answer.** README.md says that one site takes 0.15 s with 1,000 `neighbors`, and 4 s with 5,000. A site in the middle of this city takes 0.06 s and 1.9 s, and the farm takes 0.4 s with 50.
- **What it did.** It took 6 to 18 s with 1,000, and 36 to 106 s with 5,000, depending on the draw. The farm had 0 `lookalikes` every time.

### Bug: a branching outline inside an excluded area costs seconds for each site there
- **Input.** The district is the square from (0, 0) to (20000, 20000), with 4,000 random background sites. Exclude a reserve, the square from (2000, 2000) to (18000, 18000). Also exclude its drains, as one outline of 802 corners: 200 ditches, 10 wide and 50 apart from x = 5000, that run from y = 5000 to 15000 and join a canal from y = 4000 to 5000. Release 20 sites at (10000 + 100i, 10000), with 20 neighbors from 2,500 to 10,000.
- **Right answer.** All are `no_room`, in seconds at most. The drains exclude nothing more, and without them the release takes 1 ms. README.md gives 2 s for a site among 100,000 excluded areas, and here there are two.
- **What it did.** It gave that answer after 104 s. With ditches that bend, and a corner every 50 m, one site took about 48 s on a busy machine.

### Bug: land where two holes of an excluded area meet counts as no room
- **Input.** Take the first review's small case, with the district in one part and a grid of 10. Give the island as two holes that meet at x = 120: from (116, 96) to (120, 104), and from (120, 96) to (124, 104). Habitat cells that are cut out of an excluded area meet like that.
- **Right answer.** "a" is released at (120, 100), as it is when the island is one hole. The nearest excluded land is 4 away (NOTES.md's rule 5).
- **What it did.** It withheld "a" as `no_room`. README.md warns of this only for a district's parts.

### More for the owner to decide
These follow from README.md or NOTES.md as they stand. I saw each happen, and each could hurt a user.

7. **A point can be published exactly on another sensitive site.** I took 500 nests that were recorded to 100 m, on a fifth of the grid points of a 5 km square, and were their own background. With 5 neighbors from 100 to 1,000 and a grid of 100, 86 were published at another nest's true place, with no flag. Without the grid, none was. Should a site's true place be ruled out for the others?
8. **Records of one nest that differ by a few meters can be averaged, in a single release.** 50 sightings within 5 m of it in each coordinate, under their own ids, each got a position of their own, about 150 to 300 m away. Their mean was typically 28 m from the nest, though `min_distance` was 100 and the floor 10. Nothing was flagged. README.md doesn't tell users to merge such records first.
9. **Under a floor, some sites are always the best guess for their points.** I released all 300 homes of a village and its farms 20 times, with 20 neighbors and a grid of 10, and guessed the candidate with the fewest positions to be drawn from. That was right every time for 2 homes under a floor of 1, for 3 under 10, and for 16 under 25, though it was right less often overall. The report doesn't single them out.
10. **Places in an excluded area can make up the whole floor.** The only house beside a village that's now under a reservoir was released under a floor of 5, with 5 `candidates`. The other four were under water.
11. **An older copy of the memory opens with no warning.** I saved a copy, released "a" at (110, 116), and put the copy back. Under the same policy "a" got the same position, but with a `min_distance` of 16 in place of 15 it went to (80, 95). A memory from before there were checksums also opens with a digit changed, and the demo then published the changed position as "(remembered)".

### What else I tried, and found right
All of it was through the demo, or a separate program that added the package.
- A memory that grew to nine million sites and 1.3 GB over nine releases, and was read back after each. Releasing one site at a time stayed quick with it.
- A memory with a byte-order mark, CR LF and sorted fields opens. One in UTF-16, padded with zeros, or with a repeated id or place, a short key, a null or a number out of range is refused, and no message showed a coordinate or the key. Saving through a link keeps the link. `json.encode(memory)`, which would skip the checksum, doesn't compile.
- About 30,000 entries under five floors, against a count of my own. Their `candidates`, and which sites were withheld, agreed.
- `Point.nearest` on halves, NaN, infinity and the ends of the range, and a report read back from JSON.
- Times with backgrounds on powers of two, on diagonals and all at three places, with a lake given as 285,000 squares, and with floors from 25 to 1,000 in a town among farms. None took more than 2 s.
