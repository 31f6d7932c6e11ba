# geomask
This Stet package blurs sensitive places, such as nests or respondents' homes, so that they can be published. It moves each one by a random distance, which is short where there are many places like it and long where there are few. It keeps each one in its district and out of lakes and other impossible places.

## How it works
A **site** is something that you want to hide. It has an **id**, which is published, and a true **place**, which isn't. You give the package your sites, an atlas and a policy.
- The **atlas** is your map. It has **districts**, **excluded areas** such as lakes, and a **background** of comparable places, such as every address or every tree that could hold a nest.
- The **policy** says how many background places should be near a site (`neighbors`), and how far the site may move (`min_distance` and `max_distance`).

The package sizes a **ring** around each site. Its outer radius is the least that takes in `neighbors` different background places of the site's district, not counting the site's own, but is at least twice `min_distance`. Its inner radius is half of that, rounded down. The site's **position** is drawn at random from the ring's **permitted** points, which are those inside its district and outside every excluded area. A site that can't be given a position is **withheld**.

Doing that for a list of sites is a **release**. It returns the **points** to publish, which have only ids and positions, and a private **report** on how well each site is hidden.

If a site had several positions, someone could average them and close in on its place. So every release uses a **memory**, which you save. It knows a site by its id, or else by its exact place, and never draws a position for that site again. If a place ends up with a second position all the same, the report **flags** the site that has it.

A policy has two optional settings.
- A **floor** (`min_candidates`) is the fewest candidates that a position may have. Its **candidates** are the different background places of its district that have it in their own ring. Someone who has your policy and atlas can narrow a point down to those.
- A **grid** (`grid`) makes positions come out in round numbers. Only points whose coordinates are both multiples of it are permitted.

## What can expose a site
**Your files**
- **Publish the points and nothing else.** The memory has the true places and the key that the draws come from, and the report would help to find the sites. Keep both out of version control too.
- **Start a memory once, and keep it.** With a new one every site moves again, so never start one to replace a lost or damaged memory, or to bring back withheld sites. Use it for one release at a time, and save it before you publish.
- **Only ever restore the latest save.** An older copy opens with no warning, and can give second positions to the sites that were released since. A memory's checksum guards against accidents, but not against someone who can rewrite the file. A memory from before there were checksums opens unchecked, and is protected from its next save.

**Your sites**
- **Don't publish a release that has a flagged site.** That happens when two remembered ids turn out to be one nest, or an id is given at two places, and the site is still among the points. Take it out of your list, and release again with the same memory. If that leaves its place with no point, give it a new id, which takes the place's first position or is withheld. If both positions are public already, don't let it be known that they're one place.
- **A site whose id and place have both changed since its last release is new,** and gets a second position with no flag. That includes one that's corrected while it's withheld and then renamed. Listing the old id beside the new one doesn't help if the old one is withheld, as it usually is under a new grid. Give the new id at the old place too.
- **Merge records of one nest that differ by a few meters.** Each would get a position of its own, and those could be averaged, even in one release.
- **Sites at one place share a position,** which shows that they're together.
- **Without a floor, a site can be released with nothing to hide it,** as a lone farm near a village can. Read the report's counts before you publish.

**Your policy**
- **Who drops out when the policy changes can show how far a site moved.** A remembered one that's released with a `min_distance` of 300, and withheld with 310, probably moved between the two.
- **Give the floor and the grid in every release,** since the memory keeps neither. If your policy is in a file, read it with `json.decode_strict`, or a misspelled setting is skipped.
- **If you try a policy on a copy of the memory, throw away its points and report.** They may differ from the real ones, and the two could be averaged.
- **A floor of 10 doesn't mean that the best guess is right only one time in ten.** A candidate with few positions to be drawn from is likelier than one with many, and some sites are always the best guess for their points. The candidates may even be excluded places, such as homes under a reservoir.
- **A floor doesn't stop someone who knows more than your policy and atlas.** They can rule out candidates if they have an earlier background or policy, or know which homes are empty or who took part. Nor can a floor take back a point that has been published.
- **A coarse grid leaves a small ring few positions, or just one,** so some candidates become much likelier than others. A point may land on another site's true place, and sites at different places may share a position. Neither is flagged.
- **Don't round the points yourself,** since that can put one in a lake or outside its ring.

## A first release
Make a program, and add this package to it.

```sh
stet new owls tool empty
cd owls
stet add PATH/TO/THIS/FOLDER local/geomask
```

The last command ends by asking for grants. The package needs two, to make a secret key and to put it in the memory that you save, and the program needs its folder private/. So edit package.stet to read as follows, keeping the two hashes that are there.

```text
stet 55 sha384:...

limits src/main.stet
  may edit private

package local/geomask sha384:...
  may use Random
  may reveal
```

Then put this in src/main.stet. It hides an owl's nest among the trees of a forest that has a lake.

```stet
import io
import json
import system { unquoted_line }
import local/geomask { Atlas, District, Memory, Point, Policy, Polygon, Site }

fn square(low: Int, high: Int) -> Polygon {
  corners = [(low, low), (high, low), (high, high), (low, high)]
  Polygon { outline: corners.map(((x, y)) => Point { x, y }) }
}

fn main() -> u8 {
  is_first = match Env.args() {
    [] => false
    ["--first"] => true
    else => return io.report(2, "usage: example [--first]")
  }

  forest = District { name: "Forest", parts: [square(0, 1000)] }
  lake = square(500, 700)
  trees = List.filled_by(400, i => Point { x: i % 20 * 50, y: i / 20 * 50 })
  atlas = Atlas([forest], [lake], trees)
  nests = [Site { id: "owl-1", place: Point { x: 480, y: 610 } }]
  policy = Policy { neighbors: 20, min_distance: 30, max_distance: 500, min_candidates: 10 }

  // A new memory would move every site again, so one is only started when that's asked for.
  if not is_first and not io.exists("private/memory.json") {
    return io.report(1, "there's no memory. Restore it, or give --first for a first release")
  }

  io.make_private_folders("private")
  _lock = io.lock("private/")
  if is_first and io.stat_no_follow("private/memory.json") is not none {  // Even a broken link.
    return io.report(1, "there's a memory already, so this isn't a first release")
  }

  var memory =
    if is_first { geomask.new_memory() } else { Memory.decode(io.read("private/memory.json")) }
  release = geomask.release(atlas, nests, policy, edit memory)
  io.save_private("private/memory.json", memory.encode())  // Save this before you publish.
  io.save_private("private/report.json", json.encode(release.report))

  // A flagged site's place has had another position, and the two could be averaged.
  flagged = release.report
    .filter(entry => entry.outcome is :released(hiding) and hiding.place_has_other_position)
  if not flagged.is_empty() {
    ids = unquoted_line(flagged.map(entry => entry.id).join(", "))
    return io.report(1, "nothing is published, since these sites are flagged: {ids}")
  }

  Console.print(json.encode(release.points))
  0
}
```

Run it with `stet run -- --first`. It saves the memory and the report in private/, and prints the points. Your numbers will differ, since each memory has its own key.

```json
[{"id":"owl-1","position":{"x":410,"y":587}}]
```

## A later release
Run it again with plain `stet run`. It reads the memory, and prints the same position. You can add sites, or change the atlas or the policy, between releases.

A remembered site is judged on today's atlas and policy. If its position is no longer allowed, say because of a new lake, it's withheld, and comes back at that same position once it's allowed again. A new site that's withheld isn't remembered, so it's tried afresh next time.

`Memory.decode` refuses a memory whose key, ids, places, positions or radii have changed since it was saved, or that has lost or gained an entry. Its spacing and line ends may change.

For a larger example, build the demo with `stet build demo/main.stet -o tmp/demo`. Run `tmp/demo tmp/valley --first`, and leave out `--first` after that. It releases a made-up survey, and draws it in tmp/valley/private/map.svg.

## Drawing your map
Coordinates are whole numbers from -1,000,000,000 to 1,000,000,000 on a flat map, in any one unit. Meters suit most uses. Project latitude and longitude first, as to UTM, and round with `Point.nearest(x, y)`.

A district is made of polygons, which are its **parts**, and each excluded area is a polygon. A polygon has an outline, and may have holes. No site is put on a district's **border** or an excluded area's **shore**, but one can be put on a **seam**. That's where parts of one district meet, or holes of one excluded area, and together cover all the land right around the point. So you can give a wood as squares, or an island as several holes.

Seams have one limit. A slit that a single outline draws across its own land is a border, and so is one in a hole's outline. So give a doughnut-shaped part a hole, and not a slit. NOTES.md has the finer rules for borders, overlaps and repeated ids.

## Choosing a policy
`max_distance` has to be at least twice `min_distance`, since a narrower ring would give away how far a site moved. A floor is a whole number of at least 1, and may exceed `neighbors`. A grid is a whole number from 1 to 1,000,000,000, counting from (0, 0), and needn't be a power of ten. A policy that breaks these limits can't be read from JSON, and in code it doesn't compile or panics.

**Choose the floor and the grid before the first real release,** since a position is kept for good, even if it's below a later floor or off a later grid. A new site is drawn evenly from the permitted points of its ring that meet the floor, and the ring doesn't grow for either setting.

Where sites are evenly spread, a position has about three quarters of `neighbors` as candidates, so start with a floor of about half. A higher floor withholds more sites, and a larger `neighbors` makes room for it. A candidate can be any distance away, and can be the site's own place. Its ring is the one that a new site there would get today, so a place with too few neighbors is never one. You can try each setting on a copy of the memory:

```stet
for floor in [5, 10, 15, 20] {
  var trial = copy memory  // Never save this, or publish its points.
  tried = geomask.release(atlas, nests, Policy { ..policy, min_candidates: floor }, edit trial)
  Console.print("a floor of {floor} releases {tried.points.size} of {nests.size}")
}
```

With a grid, go on giving your sites and your map at their exact places, since rings are sized from those. If the grid is at most `min_distance`, a ring on open land always has room. A grid of 10 withholds about 99 in 100 of the sites that were first released without one, and so does a grid of 100 after one of 10. So use a multiple of every grid that you'll need. If one publisher wants tens and another hundreds, release with 100 and give both the same points.

## Reading the report
The report has an entry for each site, in the order that you gave them, while the points are sorted by id. A withheld site's entry has the first of these reasons that's true. The last two are only given under a floor, but a program that matches every reason by name needs arms for them too.

| Reason | Meaning |
|-|-|
| `outside_districts` | The site is in no district. |
| `too_few_neighbors` | Its district has fewer than `neighbors` other background places within `max_distance`. |
| `no_room` | The site is new, and no point of its ring is permitted. |
| `remembered_position_ruled_out` | Its remembered position is now outside its ring, or isn't permitted. A new id that's given at two places has one position for both, so it can get this too. |
| `too_few_candidates` | The site is new, and no permitted point of its ring meets the floor. |
| `remembered_position_below_floor` | Its remembered position doesn't meet the floor. |

A released site's entry has its position, district, ring and distance, and says whether it was remembered. Its flag is `place_has_other_position`, which is true if the position differs from the first one that was released for its exact place. The entry also counts background places of its district, and only `candidates` can include the site's own.

| Count | Meaning |
|-|-|
| `within_reach` | These lie within the ring's outer radius. There are at least `neighbors`. |
| `as_near` | These are at least as near to the position as the true place is. They hide the site from someone who tries the nearest places first. |
| `lookalikes` | These are the nearby candidates. Distant ones aren't counted, so there may be more. |
| `candidates` | This is the exact number of candidates. Without a floor it's `none`. |

## What's proved
Stet's prover has checked these for every call of `release` that returns. The claims are in proved.stet and masking/releasing.stet.

**Where a point goes**
- A released point is in its ring, is from `min_distance` to `max_distance` from its true place, is inside its original district, and is outside every excluded area. It's on no border or shore, so in every direction the land right beside it is its district's and isn't excluded.
- Its ring has at least `neighbors` other background places of its district within reach, and the outer radius is at least twice the inner one. A site that's reported as newly drawn has exactly the ring described above, and a remembered one may keep a larger outer radius.
- Every released point, new or remembered, is on any grid and meets any floor. Under a floor, a new site at any of its candidates could be drawn to the same position.

**Who is withheld**
- A site is withheld only for one of the report's reasons, and that reason is true. The floor's two are given only if no other is.
- A withheld site adds no new position to the memory. No point drops out when the same release is made again.

**What's remembered**

These hold through any series of releases with one memory, whatever else changes. They're about ids and exact places, so they don't cover a site whose id and place both change.
- An id is released at only one position. A saved memory reads back the same.
- An id that's given at a remembered place never gets a new position, even if it's withheld there or is given at other places too.
- A new id that's given at just one place gets that place's position, or is withheld. So ids that are only ever given at one place share one position.
- A remembered id that's given at a new place makes its position that place's, but only if it can be released there.
- All unflagged entries at one place have one position. An entry is flagged exactly when its place has a different position, from an earlier release or from an unflagged entry of this one.

**What's returned**
- The points are the report's released entries, with only their ids and positions, in order of id.
- The report's district and its four counts are right for the position that's published.

It's also proved that in this package's own code no index is out of range and no arithmetic overflows, apart from a 64-bit count of the random numbers that one site has used.

The proofs don't cover how your program treats the memory and the flags. For the demo, it's proved that it starts a memory only with `--first`, and never reaches the call that publishes if a site is flagged.

## What's only tested
- A new site is equally likely to go to each permitted point of its ring that meets any floor. It's proved that the search of a ring with little room counts each such point once, but not that the choice among them is even.
- A draw comes from HMAC-SHA-256 of the site's place, its ring and any grid, under the memory's key. Its secrecy rests on that function and that key.
- A grid of 1 draws the same positions as none, and a memory draws what it did in earlier versions.
- The report's `distance` and `was_remembered` are right, and so is the outer radius of a new id at a remembered place.
- When several remembered ids meet at a new place, the first that's listed gives it its position, and so decides which are flagged. A new id that's given at several remembered places takes the first one's position.
- A policy, the points and the report have the right JSON.
- A memory is refused if it's damaged, is cut short or has an unknown field. The tests flip bits, and drop and repeat stretches of the file. Noticing other damage rests on the checksum, which is an HMAC-SHA-256.
- A memory from before there were checksums opens with all that it holds.
- The proofs' definitions of "inside a polygon" and "right beside a point", in geometry/polygon.stet and geometry/seam.stet, agree with independent ones.
- Cutting a district into parts, or a hole into holes, changes no point and no report, unless the cut leaves a slit.
- A release ends, and has enough stack and memory, up to the sizes given below.
- The example starts a memory only with `--first`, and publishes nothing if a site is flagged. It and the demo both save the memory before they publish, and the demo's runs take turns with it.

## Speed
These times are for one core. bench/survey.stet has 20,000 sites, a million background places, 800,000 corners of districts and 50,000 lakes. Its atlas takes 3 s and a release 6 s, most of it to count lookalikes, in 300 MB. A grid of 10 or 100 takes no longer. With a floor of 25 a release takes 13 s, in 350 MB, and with one of 60, which withholds most sites, it takes 18 s.

A memory of a million sites is saved or read in about a second, in 700 MB. An atlas of 40,000 parts and a million background places takes about 3 s, however the parts are scattered among districts.

Some things take longer:
- **Counting lookalikes** visits every background place within twice a site's outer radius. That's about 30 ms for each site with half a million places so near, as in a city with a `min_distance` of 1 km.
- **That count grows with the square of `neighbors`.** One site among others takes 0.15 s with 1,000, and 4 s with 5,000. A lone site facing a city takes 3 to 52 s with 1,000, depending on the draw, and over 200 s with 5,000.
- **A site with almost no room** takes about 1.5 µs for each unit of its ring's radius, so don't use a finer unit than you need. A grid of 10 cuts that to a tenth. It takes longer where the ring has many outlines in it: 0.2 s with 10,000 excluded areas over 100 km², and 1 s with 100,000. An outline that's inside an excluded area adds little, but one that branches 200 times, and itself leaves almost no room, takes 6 s.
- **Under a floor,** each release sizes the ring of every background place in each district that has a site to place. For a million places that's about 5 s with 50 `neighbors`, and 45 s with 1,000, even for one site.
- **A site whose ring barely meets the floor,** or barely misses it, is slow where very many rings cross its own. It takes 15 s in a city with a `min_distance` of 1 km and a floor of 94,500. So is one with almost no room among rings that nearly coincide, which takes 6 s and 600 MB for a radius of 2,000,000.
