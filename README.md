# geomask
A Stet package that blurs sensitive places, such as nests or respondents' homes, so that they can be published. It sizes a ring around each site so that enough comparable sites lie within reach, and draws a position from the part of that ring that's in the site's district and outside every excluded area. It remembers that position for later releases, withholds a site that it can't place, and reports privately on how well each one is hidden. You can set a floor on how many places a released point could have come from, and have positions come out in round numbers.

## Using it
Add it with `stet add PATH/TO/THIS/FOLDER local/geomask`. Below its entry in your package.stet, grant it `may use Random` and `may reveal`, which it needs to make a secret key and put that in the memory that you save. The example's own limits need `may edit private`.

```stet
import io
import json
import system { unquoted_line }
import local/geomask { Atlas, District, Memory, Point, Policy, Polygon, Site }

fn square(low: Int, high: Int) -> Polygon {
  corners = [(low, low), (high, low), (high, high), (low, high)]
  Polygon { outline: corners.map(((x, y)) => Point { x, y }) }
}

fn main() -> u8 {
  is_first = match Env.args() {
    [] => false
    ["--first"] => true
    else => return io.report(2, "usage: example [--first]")
  }

  forest = District { name: "Forest", parts: [square(0, 1000)] }
  lake = square(500, 700)
  trees = List.filled_by(400, i => Point { x: i % 20 * 50, y: i / 20 * 50 })
  atlas = Atlas([forest], [lake], trees)
  nests = [Site { id: "owl-1", place: Point { x: 480, y: 610 } }]
  policy = Policy { neighbors: 20, min_distance: 30, max_distance: 500, min_candidates: 10 }

  // A new memory would move every site again, so one is only started when that's asked for.
  if not is_first and not io.exists("private/memory.json") {
    return io.report(1, "there's no memory. Restore it, or give --first for a first release")
  }

  io.make_private_folders("private")
  _lock = io.lock("private/")
  if is_first and io.stat_no_follow("private/memory.json") is not none {  // Even a broken link.
    return io.report(1, "there's a memory already, so this isn't a first release")
  }

  var memory =
    if is_first { geomask.new_memory() } else { Memory.decode(io.read("private/memory.json")) }
  release = geomask.release(atlas, nests, policy, edit memory)
  io.save_private("private/memory.json", memory.encode())  // Save this before you publish.
  io.save_private("private/report.json", json.encode(release.report))

  // A flagged site's place has had another position, and the two could be averaged.
  flagged = release.report
    .filter(entry => entry.outcome is :released(hiding) and hiding.place_has_other_position)
  if not flagged.is_empty() {
    ids = unquoted_line(flagged.map(entry => entry.id).join(", "))
    return io.report(1, "nothing is published, since these sites are flagged: {ids}")
  }

  Console.print(json.encode(release.points))
  0
}
```
Run it with `--first` the first time, and without it after that. Publish `release.points` and nothing else. **Keep the memory, and keep it secret.** It has the true places. If you lose it, every site moves again, and the old and new positions can be averaged.

A saved memory has a checksum. `Memory.decode` fails if the key, an id, a place, a position or a radius has changed since it was saved, or an entry has been lost or added. Spacing and line ends may change. If it's refused, restore a copy of the latest save, and don't start a new memory. **This only guards against accidents.** It doesn't stop someone who can rewrite the file, or put back an older copy. A memory from before there were checksums opens unchecked, and is protected from its next save.

For a larger example, build the demo with `stet build demo/main.stet -o tmp/demo`, and run `tmp/demo tmp/valley --first`, leaving out `--first` in later runs. It releases a made-up survey, and draws it in tmp/valley/private/map.svg.

- **Coordinates** are whole numbers from -1,000,000,000 to 1,000,000,000 on a flat map. Meters suit most uses. Project latitude and longitude first, as to UTM or a national grid, and round with `Point.nearest(x, y)`.
- **A ring's** outer radius is the least that has `neighbors` background sites of the same district within it. It's at least twice `min_distance`, and the inner radius is half of it, rounded down. A narrower ring would give away how far a site moved, so a policy whose `max_distance` is less than twice its `min_distance` is refused: reading it from JSON fails, and making it in code doesn't compile or panics.
- **Borders and shores** are never released positions, but seams can be. A *seam* is where parts of one district meet, or holes of one excluded area, and together cover all the land right around the point. So you can give a wood as squares, or an island as several holes.
- **A site is remembered** by its id, and otherwise by its exact place. If its remembered position no longer meets the limits, it's withheld and not drawn again. A site whose id and place have both changed since it was last released is a new one, and gets a second position. That includes one that's corrected while it's withheld, and then renamed. To avoid it, give the new id at the old place too. A new id shares its place's position, but two remembered ids that meet at one place each keep their own, and the report flags that.

NOTES.md has the rules for borders, overlaps and repeats.

## A floor on candidates
A position's **candidates** are the different background places of its district that have it in their own ring, which is the ring that a new site there would get today. Someone who has your policy, map and background can narrow a point down to those. Every such place counts, however distant, even in an excluded area, and so may the site's own. A place with too few neighbors has no ring.

`min_candidates` is optional. It's a whole number of at least 1, and may exceed `neighbors`. With it, every released point has at least that many candidates.
- **A new site** is drawn evenly from the permitted points of its ring that meet the floor. The ring doesn't grow. If there are permitted points but none meets the floor, the site is withheld as `too_few_candidates`, and is tried again next time.
- **A remembered site** is never drawn again. If its position is allowed but is below the floor, it's withheld as `remembered_position_below_floor`, and comes back there when the floor or the map allows. The memory doesn't keep the floor, so give it in each release.

If your policy is in a file, read it with `json.decode_strict`. Otherwise a misspelled `min_candidates` is skipped, and there's no floor.

**Choose the floor before the first real release,** since a position that's saved is kept for good, even if it's below a later floor. Where sites are evenly spread, a position has about three quarters of `neighbors` as candidates, so start at about half. A higher floor withholds more sites, and a larger `neighbors` makes room for it. Try each floor on a copy of the memory:

```stet
for floor in [5, 10, 15, 20] {
  var trial = copy memory  // Never save this, or publish its points.
  tried = geomask.release(atlas, nests, Policy { ..policy, min_candidates: floor }, edit trial)
  Console.print("a floor of {floor} releases {tried.points.size} of {nests.size}")
}
```
Keep a trial's points and report secret, and throw them away. They may differ from the real ones, and the two could be averaged.

**The floor has limits.**
- Candidates aren't all equally likely. A place with few positions to be drawn from, as in a small ring or where few points meet the floor, is a likelier source than one with many. So a floor of 10 doesn't mean that the best guess is right only one time in ten.
- It doesn't guard against someone who knows more than the policy, map and background. With an earlier background or policy, they can rule out the candidates whose rings didn't have a remembered position then. So can someone who knows which homes are empty, or who took part.
- It can't take back a point that has been published already.

## Round numbers
`grid` is optional. It's a whole number from 1 to 1,000,000,000, in the map's unit, and any other is refused. With it, both coordinates of every released position are multiples of it, counting from (0, 0). It needn't be a power of ten, and it works with or without a floor. A grid of 1 is the same as none.

```stet
policy = Policy { neighbors: 20, min_distance: 30, max_distance: 500, grid: 10 }
```
Go on giving your sites, outlines and background at their exact places. Rings are sized from those, and the report's distance and counts are for the position that's published. Don't round the points yourself, since that can put one in a lake or outside its ring.
- **A new site** is drawn evenly from the permitted points of its ring that are on the grid, and that meet any floor. The ring doesn't grow. If no permitted point is on the grid, the site is withheld as `no_room`, and is tried again next time. With a grid of at most `min_distance`, a ring on open land always has room.
- **A remembered site** is never rounded or drawn again, since that would be a second position. If its position is off the grid, it's withheld as `remembered_position_ruled_out`, and comes back there under a grid that it's on, or none. The memory doesn't keep the grid, so give it in each release. As with the floor, `json.decode_strict` catches a misspelling.

**Choose the grid before the first real release.** A grid of 10 withholds about 99 in 100 of the sites that were first released without one, and so does a grid of 100 after one of 10. Don't start a new memory to get around that, since the old and new positions could be averaged. If one publisher wants tens and another hundreds, release with 100 and give both the same points. In general, use a multiple of every grid that you'll need. You can try it on a copy of the memory, as with a floor.

A coarse grid leaves a small ring few positions, so different places may share one, and some candidates become much likelier than others.

## The report
Each site has an entry. A withheld one gives the reason: `outside_districts`, `too_few_neighbors`, `no_room` or `remembered_position_ruled_out`, or else under a floor `too_few_candidates` or `remembered_position_below_floor`. A released one gives its position, district, ring and distance, whether it was remembered, and three counts of the district's other background sites.

| Count | The sites that |
|-|-|
| `within_reach` | lie within the ring's outer radius. There are at least `neighbors`. |
| `as_near` | are at least as near to the released position as the true place is. They hide it from someone who tries the nearest sites first. |
| `lookalikes` | have the released position in their own ring. They hide it from someone who knows your policy and background. Distant ones aren't counted, so there may be more. |

The last two can be 0, as for a lone farm near a village. Such a site is still released, so read the report before you publish.

Under a floor, a released entry also has `candidates`, the exact count for its position. Without one, that's `none`, and is left out of the JSON. A program that matches every reason by name needs arms for the floor's two, even if it sets no floor.

A released entry also has `place_has_other_position`. It's true when the entry's position differs from the first one released for its exact place, in this release or an earlier one. That happens when two remembered ids turn out to be one nest, or an id is given at two places. In a release, remembered ids count as coming first, in their listed order.

**Don't publish a release that has a flagged entry.** The entry is still among the points, and someone who knows that the two positions are one place can average them. Take that site out of your list, release again with the same memory, and publish those points. Those that remain keep their positions. If that leaves the place with no point, give it under a new id, which takes the place's first position or is withheld. If both positions have been published already, that can't be undone, so don't let it be known that they're one place.

## Limits
- **A site whose id and place both change is new,** and gets a second position. That's so even with its old id listed beside it, if that one is withheld.
- **Records of one nest that differ by meters can be averaged,** even in one release, since each gets a position of its own. Merge them first.
- **Who drops out when the policy changes can show how far a site moved.** A remembered one that's released with a `min_distance` of 300, and withheld with 310, probably moved between the two.
- **On a coarse grid,** a point may land on another site's true place, or have only one position to go to.
- **A floor may be made up of excluded places,** such as homes under a reservoir. And some sites are always the best guess for their points.
- **An older copy of the memory opens** with no warning, and can give second positions to the sites that were released since.
- **A slit that one outline draws across its own land is a border,** and so is one in a hole's outline. Give a ring-shaped part a hole instead.
- **A lone site facing a city is slow:** up to 18 s with 1,000 `neighbors`, and 76 s or more with 5,000.

## What's proved, and what's tested
These are proved of `release`, for every call that returns. proved.stet and masking/releasing.stet have the claims.

**Where a point goes**
- A released point is in its ring, is from `min_distance` to `max_distance` from its true place, is inside its original district, and is outside every excluded area. It's on no border or shore, unless that's a seam: in every direction, the land right beside it is its district's and isn't excluded.
- Its ring has within reach at least `neighbors` different background places of its district, not counting its own. The outer radius is at least twice the inner one. A site that's reported as newly drawn has exactly the ring described above, and a remembered one may keep a larger outer radius.
- With a grid, both coordinates of a released point, new or remembered, are multiples of it.
- Under a floor, a released point, new or remembered, has at least that many candidates. A new site at any of them could be drawn to the same position.

**Who is withheld**

Here a point is *permitted* if it's in the site's district, outside the excluded areas, on no border or shore other than a seam, and on the grid if there is one.
- A site is withheld only for one of the report's reasons, and that reason is true. `no_room` means that no point of its ring is permitted. `remembered_position_ruled_out` means that the position is now outside its ring, or isn't permitted. A new id that's given at two places has one position for both, so it can get that reason too.
- The floor's two reasons are given only under a floor, and only if no other is true. `too_few_candidates` means that no permitted point of a new site's ring meets the floor, and `remembered_position_below_floor` that the position doesn't.
- A withheld site adds no new position to the memory. No point drops out when the same release is made again.

**What's remembered**

These hold through any series of releases with one memory, whatever else changes, including the floor and the grid. They're about ids and exact places, so they don't cover a site whose id and place both change.
- An id is released at only one position. A saved memory reads back the same.
- An id that's given at a remembered place never gets a new position, even if it's withheld there or is given at other places too.
- A new id that's given at just one place gets that place's position, or is withheld. So ids that are only ever given at one place share one position.
- A remembered id that's given at a new place makes its position that place's, **but only if it can be released there.** If it's withheld, as it usually is under a new grid, a new id at that place is drawn afresh and isn't flagged.
- All unflagged entries at one place have one position. An entry is flagged exactly when its place has a different position, from an earlier release or from an unflagged entry of this one.

**What's returned**
- The points are the report's released entries, with only their ids and positions, in order of id.
- The report's district is right. So are its three counts and its `candidates`, for the position that's published.

It's also proved that in this package's own code no index is out of range and no arithmetic overflows, apart from a 64-bit count of the random numbers that one site has used.

**Only tested**
- A new site is equally likely to go to each permitted point of its ring that meets any floor. It's proved that the search of a ring with little room counts each such point once, but not that the choice among them is even.
- A draw comes from HMAC-SHA-256 of the site's place, its ring and any grid, under the memory's key. That nobody can predict it rests on that, and on your keeping the memory secret.
- The report's `distance` and `was_remembered`, and the outer radius of a new id at a remembered place.
- Which comes first when several remembered ids meet at a new place, and so which are flagged. Likewise, which position a new id takes when it's given at several remembered places.
- A grid of 1 draws the same positions as none, and with none a memory draws what it did before there were grids.
- The JSON of a policy, the points and the report.
- A memory is refused if it's damaged, is cut short or has an unknown field. The tests flip bits, and drop and repeat stretches of the file. Noticing other damage rests on the checksum, which is an HMAC-SHA-256.
- A memory from before there were checksums opens with all that it holds.
- The definitions of "inside a polygon" and "right beside a point" that the proofs use, in geometry/polygon.stet and geometry/seam.stet, agree with different ones.
- Cutting a district into parts, or a hole into holes, changes no point and no report.
- A release ends, and has enough stack and memory, up to the size given below.

The proofs stop at the package's edge. It's up to you to start a memory only once, to save it before you publish, to use it for one release at a time, and to publish nothing if an entry is flagged. The example and the demo do all four. It's proved that the demo starts a memory only with `--first`, and never reaches the call that publishes if an entry is flagged. The rest of that is only tested, and so is all of the example.

## Speed
bench/survey.stet has 20,000 sites, a million background sites, 800,000 corners of districts and 50,000 lakes. On one core, its atlas takes 3 s and a release 6 s, most of it to count lookalikes, in 300 MB. A grid of 10 or 100 takes no longer. With a floor of 25, a release takes 13 s, in 350 MB, and with one of 60, which withholds most sites, 18 s. A memory of a million sites is saved or read in about a second, in 700 MB. An atlas of 40,000 parcels takes about 3 s with a million background sites, however they're scattered among districts.

Some things take longer:
- Counting a site's lookalikes visits every background site within twice its outer radius. That's about 30 ms for each site with half a million of them so near, as in a city with a `min_distance` of 1 km.
- That count grows with the square of `neighbors`. One site among others takes 0.15 s at 1,000, and 4 s at 5,000. A lone one facing a city takes far longer, as Limits says.
- A site with almost no room takes about 1.5 µs for each unit of its ring's radius, so don't use a finer unit than you need. A grid of 10 cuts that to a tenth. It takes more where the ring has many outlines in it: 0.2 s with 10,000 excluded areas over 100 km², and 1 s with 100,000. An outline that's inside an excluded area adds little, but one that branches 200 times, and itself leaves almost no room, takes 6 s.
- Under a floor, each release sizes the ring of every background site in each district that has a site to place. For a million of them that's about 5 s with 50 `neighbors`, and 45 s with 1,000, even for one site.
- A site whose ring barely meets the floor, or barely misses it, takes longer where very many rings cross its own: 15 s in that city with a `min_distance` of 1 km, and a floor of 94,500. So does one with almost no room, among rings that nearly coincide: 6 s and 600 MB for a radius of 2,000,000.
