// Which sites share a position. Two positions for one place could be averaged.

import geomask { Memory, Point, Policy, Polygon, Site, new_memory, release }
import json
import ./maps { at, forest_atlas, rectangle }
import ./memories { two_apart }

const policy = Policy { neighbors: 8, min_distance: 5, max_distance: 400 }

fn site(id: Str, place: Point) -> Site { Site { id, place } }

// Releases the sites in the forest, and returns each one's position.
fn positions(sites: [Site], edit memory: Memory, lakes: [Polygon] = []) -> List<Point?> {
  points = release(forest_atlas(lakes: lakes), sites, policy, edit memory).points
  sites.map(each_site => points.first_where(point => point.id == each_site.id)?.position)
}

// Where `two_apart` has its sites.
const position_a = Point { x: 500, y: 600 }
const position_b = Point { x: 503, y: 400 }

test "new ids at one place share a position, in one release and in the next" {
  var memory = new_memory()
  first = positions([site("a", at(500, 500)), site("b", at(500, 500))], edit memory)
  expect first[0] is not none and first[1] == first[0]
  expect positions([site("c", at(500, 500))], edit memory) == [first[0]]
}

test "two ids that meet at one place keep their positions, and a new id there gets the place's" {
  var memory = Memory.decode(two_apart)
  place = at(503, 500)
  expect positions([site("a", place), site("b", place)], edit memory) == [position_a, position_b]
  expect positions([site("a", place), site("c", place)], edit memory) == [position_a, position_b]
}

test "a new id shares the position of a site whose place was corrected, whichever is listed first" {
  var memory = Memory.decode(two_apart)
  sites = [site("a", at(501, 501)), site("c", at(501, 501))]
  expect positions(each(sites[..], sites.reversed()[..]), edit memory) == [position_a, position_a]
}

test "a remembered site that's withheld at its new place doesn't keep a new id from being placed" {
  var memory = Memory.decode(two_apart)
  found = positions([site("c", at(200, 200)), site("a", at(200, 200))], edit memory)
  expect found[0] is not none and found[1] is none
}

test "a renamed site that's given at a second place too keeps its position, in either order" {
  var memory = Memory.decode(two_apart)
  sites = [site("c", at(500, 500)), site("c", at(501, 501))]
  expect positions(each(sites[..], sites.reversed()[..]), edit memory) == [position_a, position_a]
}

test "a site that's renamed while it's withheld isn't drawn again when its place is corrected" {
  var memory = Memory.decode(two_apart)
  pond = [rectangle(499, 599, 501, 601)]
  expect positions([site("c", at(500, 500))], edit memory, pond) == [none]
  expect positions([site("c", at(501, 501))], edit memory, pond) == [none]
  expect positions([site("c", at(501, 501))], edit memory) == [position_a]
}

test "a site that's corrected and renamed keeps its position if its old place is given too" {
  var memory = Memory.decode(two_apart)
  pond = [rectangle(499, 599, 501, 601)]
  corrected = site("c", at(501, 501))
  expect positions([site("a", corrected.place)], edit memory, pond) == [none]
  expect positions([corrected, site("c", at(500, 500))], edit memory, pond) == [none, none]
  expect positions([corrected], edit memory) == [position_a]
}

// Releases the sites in the forest, and returns each one's position and flag, from the report's
// JSON.
fn flagged(sites: [Site], edit memory: Memory) -> List<(Point, Bool)> {
  release(forest_atlas(), sites, policy, edit memory).report.map(entry => {
    doc = json.parse(json.encode(entry))
    hiding = doc.at("outcome").at("released")
    position = at(hiding.at("position").at("x").int(), hiding.at("position").at("y").int())
    (position, hiding.at("place_has_other_position").bool())
  })
}

test "a remembered site at its own place isn't flagged" {
  var memory = Memory.decode(two_apart)
  expect flagged([site("a", at(500, 500))], edit memory) == [(position_a, false)]
}

test "an id that comes to another's place is flagged, in either order or alone" {
  var memory = Memory.decode(two_apart)
  (a, b) = (site("a", at(503, 500)), site("b", at(503, 500)))
  match each(0..3) {
    0 => expect flagged([a, b], edit memory) == [(position_a, true), (position_b, false)]
    1 => expect flagged([b, a], edit memory) == [(position_b, false), (position_a, true)]
    else => expect flagged([a], edit memory) == [(position_a, true)]
  }
}

test "of remembered ids that meet at a new place, the later is flagged, in later releases too" {
  var memory = Memory.decode(two_apart)
  place = at(501, 501)
  (first, kept, second, other) =
    each(("a", position_a, "b", position_b), ("b", position_b, "a", position_a))
  expect flagged([site("c", place), site(first, place), site(second, place)], edit memory)
    == [(kept, false), (kept, false), (other, true)]
  expect flagged([site(second, place), site(first, place)], edit memory)
    == [(other, true), (kept, false)]
}

test "an id that's given at two places is judged at each by that place" {
  var memory = Memory.decode(two_apart)
  expect flagged([site("c", at(500, 500)), site("c", at(503, 500))], edit memory)
    == [(position_a, false), (position_a, true)]
}

test "a flagged site's place can be released under a new id, as README.md advises" {
  var memory = Memory.decode(two_apart)
  expect flagged([site("a", at(503, 500))], edit memory) == [(position_a, true)]
  expect flagged([site("c", at(503, 500))], edit memory) == [(position_b, false)]
}
