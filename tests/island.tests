// A square district, and an island that has just one point in round tens, at (120, 100).

import geomask { Atlas, District, Point, Policy, Polygon, Site }
import ./maps { at, rectangle }

pub const square = rectangle(-1000, -1000, 1000, 1000)
pub const island = rectangle(116, 96, 124, 104)
pub const background: List<Point> = [at(110, 100), at(140, 100), at(-110, -100), at(-140, -100)]

// Under either policy, its ring is from 15 to 30, and has the whole island.
pub const a = Site { id: "a", place: at(101, 98) }
pub const no_grid = Policy { neighbors: 1, min_distance: 15, max_distance: 200 }
pub const tens = Policy { ..no_grid, grid: 10 }

// All of the square, apart from these islands.
pub fn sea_around(islands: [Polygon]) -> Polygon {
  Polygon { ..square, holes: islands.map(hole => hole.outline) }
}

// One district with these parts, where only these islands aren't excluded.
pub fn island_atlas(parts: [Polygon], islands: [Polygon]) -> Atlas {
  Atlas([District { name: "square", parts }], [sea_around(islands)], background)
}
