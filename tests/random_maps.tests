// Small random maps and policies, to try the package against the models on.

import random
import ../geometry/grid { Grid }
import ../geometry/plane { Point }
import ../geometry/polygon { Outline, Polygon }
import ../masking/atlas { Atlas }
import ../masking/land { District }
import ../masking/ring { Floor, Policy }
import ./maps { at, rectangle }
import ./model { model_side }

// The corners are in no order, so the line often crosses itself, doubles back or repeats a corner.
pub fn random_outline(edit rng: random.Rng, size: Int) -> Outline {
  List.filled_by(rng.between(3, 12), _ => at(rng.below(size), rng.below(size)))
}

pub fn random_polygons(edit rng: random.Rng, count: Size, size: Int) -> List<Polygon> {
  List.filled_by(count, _ => Polygon {
    outline: random_outline(edit rng, size),
    holes: List.filled_by(rng.below(3), _ => random_outline(edit rng, size / 2)),
  })
}

pub fn random_districts(edit rng: random.Rng, size: Int) -> List<District> {
  List.filled_by(rng.between(1, 3), i => District {
    name: "district {i}",
    parts: random_polygons(edit rng, rng.between(1, 2), size),
  })
}

// Triangles that cover a rectangle. They meet at any slant, and some have a corner in the middle of
// another's side.
pub fn random_pieces(edit rng: random.Rng, whole: Polygon) -> List<Polygon> {
  [a, b, c, d] = whole.outline else panic("it's a rectangle")
  var pieces = [[a, b, c], [a, d, c]].map(outline => Polygon { outline })
  for _ in 0..rng.below(20) {
    apex = at(rng.between(a.x, c.x), rng.between(a.y, c.y))
    cut = pieces.find_where(piece => model_side([piece], apex) != :outside)
      else panic("it's covered")
    corners = pieces.remove(cut).outline
    for i, from in corners {
      to = corners[(i + 1) % 3]
      if (from.x - apex.x) * (to.y - apex.y) != (from.y - apex.y) * (to.x - apex.x) {
        pieces.push(Polygon { outline: [from, to, apex] })
      }
    }
  }

  rng.shuffle(edit pieces)
  pieces
}

// Districts and a lake with islands, all made of pieces that meet. Some pieces are left out, and
// some are holes in others.
pub fn random_mosaic(edit rng: random.Rng, size: Int) -> (List<District>, List<Polygon>) {
  whole = rectangle(0, 0, size - 1, size - 1)
  districts = List.filled_by(rng.between(1, 2), i => {
    var parts = random_pieces(edit rng, whole)
    if rng.chance(0.3) {
      parts[0] = Polygon { ..whole, holes: [parts[0].outline, parts[1].outline] }
    }

    District { name: "district {i}", parts: parts.filter(_ => rng.chance(0.8)) }
  })

  lakes = List.filled_by(rng.below(3), _ => Polygon {
    ..rectangle(1, 1, size - 3, size - 3),
    holes: random_pieces(edit rng, whole).filter(_ => rng.chance(0.8)).map(piece => piece.outline),
  })

  (districts, lakes)
}

// The width of a world.
pub const world_size = 16

pub data World { districts: List<District>, excluded: List<Polygon>, background: List<Point> }

pub fn random_point(edit rng: random.Rng) -> Point {
  at(rng.below(world_size), rng.below(world_size))
}

pub fn all_points() -> List<Point> {
  List.filled_by(world_size * world_size, i => at(i % world_size, i / world_size))
}

pub fn random_world(edit rng: random.Rng) -> World {
  World {
    districts: random_districts(edit rng, world_size),
    excluded: random_polygons(edit rng, rng.below(3), world_size),
    background: List.filled_by(rng.below(150), _ => random_point(edit rng)),
  }
}

pub fn random_policy(edit rng: random.Rng) -> Policy {
  least = rng.between(1, 3)
  Policy {
    neighbors: rng.between(1, 6),
    min_distance: least,
    max_distance: 2 * least + rng.below(9),
  }
}

pub fn random_floor(edit rng: random.Rng) -> Floor? {
  if rng.below(4) == 0 { none } else { rng.between(1, 9) }
}

pub fn random_grid(edit rng: random.Rng) -> Grid? {
  if rng.below(5) == 0 { none } else { rng.between(1, 4) }
}

pub fn World.atlas(self) -> Atlas { Atlas(@districts, @excluded, @background) }
