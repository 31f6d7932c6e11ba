# geomask
A Stet package that blurs sensitive places, such as nests or respondents' homes, so that they can be published. It sizes a ring around each site so that enough comparable sites lie within reach, and draws a position from the part of that ring that's in the site's district and outside every excluded area. It remembers that position for later releases, withholds a site that it can't place, and reports privately on how well each one is hidden.

## Using it
Add it with `stet add PATH/TO/THIS/FOLDER local/geomask`. Below its entry in your package.stet, grant it `may use Random` and `may reveal`, which it needs to make a secret key and put that in the memory that you save. The example's own limits need `may edit private`.

```stet
import io
import json
import local/geomask { Atlas, District, Memory, Point, Policy, Polygon, Site }

fn square(low: Int, high: Int) -> Polygon {
  corners = [(low, low), (high, low), (high, high), (low, high)]
  Polygon { outline: corners.map(((x, y)) => Point { x, y }) }
}

fn main() {
  forest = District { name: "Forest", parts: [square(0, 1000)] }
  lake = square(500, 700)
  trees = List.filled_by(400, i => Point { x: i % 20 * 50, y: i / 20 * 50 })
  atlas = Atlas([forest], [lake], trees)
  nests = [Site { id: "owl-1", place: Point { x: 480, y: 610 } }]
  policy = Policy { neighbors: 20, min_distance: 30, max_distance: 500 }

  io.make_private_folders("private")
  _lock = io.lock("private/")
  var memory = Memory.decode(io.read("private/memory.json"))
    catch io.Error { reason: :missing, .. } { geomask.new_memory() }

  release = geomask.release(atlas, nests, policy, edit memory)
  io.save_private("private/memory.json", memory.encode())  // Save this before you publish.
  io.save_private("private/report.json", json.encode(release.report))
  Console.print(json.encode(release.points))
}
```
Publish `release.points` and nothing else. **Keep the memory, and keep it secret.** It has the true places. If you lose it, every site moves again, and the old and new positions can be averaged.

For a larger example, build the demo with `stet build demo/main.stet -o tmp/demo`, and run `tmp/demo tmp/valley`. It releases a made-up survey, and draws it in tmp/valley/private/map.svg.

- **Coordinates** are whole numbers from -1,000,000,000 to 1,000,000,000 on a flat map. Meters suit most uses. Project latitude and longitude first, as to UTM or a national grid, and round with `Point.nearest(x, y)`.
- **A ring's** outer radius is the least that has `neighbors` background sites of the same district within it. It's at least twice `min_distance`, if `max_distance` allows. The inner radius is half of that, and at least `min_distance`.
- **A site is remembered** by its id, and otherwise by its exact place. If its remembered position no longer meets the limits, it's withheld and not drawn again. A site whose id and place have both changed is a new one.

NOTES.md has the rules for borders, overlaps and repeats.

## The report
Each site has an entry. A withheld one gives the reason: `outside_districts`, `too_few_neighbors`, `no_room` or `remembered_position_ruled_out`. A released one gives its position, district, ring and distance, whether it was remembered, and three counts of the district's other background sites.

| Count | The sites that |
|-|-|
| `within_reach` | lie within the ring's outer radius. There are at least `neighbors`. |
| `as_near` | are at least as near to the released position as the true place is. They hide it from someone who tries the nearest sites first. |
| `lookalikes` | have the released position in their own ring. They hide it from someone who knows your policy and background. Distant ones aren't counted, so there may be more. |

The last two can be 0, as for a lone farm near a village. Such a site is still released, so read the report before you publish.

## What's proved, and what's tested
Proved, for every call that returns:
- A released point lies within its ring, is from `min_distance` to `max_distance` from its true place, is inside its original district, and touches no excluded area. When a ring has so little room that it's searched row by row, the position found is checked against those limits on every call.
- A released point's ring has at least `neighbors` different background places of its district within reach.
- Through any series of releases with one memory, whatever else changes, an id is released at only one position. A saved memory reads back the same.
- The step that places one site gives a new id at a remembered place that place's position, or withholds it.

Only tested, mostly against a slow model on small random maps:
- A site is withheld only when it has to be, and the report's reasons and measures are right.
- The points are the report's released entries, with only their ids and positions.
- Each permitted position is equally likely. The draws come from HMAC-SHA-256 under the memory's key, and that nobody can predict them rests on that.
- The definition of "inside a polygon" that the proofs use, in geometry/polygon.stet, agrees with a different one.
- No input makes it panic.

## Speed
bench/survey.stet has 20,000 sites, a million background sites, 800,000 corners of districts and 50,000 lakes. On one core, its atlas takes 3 s and a release 12 s, most of it to count lookalikes, in 300 MB. A site with almost no room also takes about 1.5 µs for each unit of its ring's radius, so don't use a finer unit than you need.
