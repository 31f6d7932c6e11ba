// Points, shapes and maps that several tests use.

import ../geometry/plane { Point }
import ../geometry/polygon { Polygon }
import ../masking/atlas { Atlas }
import ../masking/land { District }

pub fn at(x: Int, y: Int) -> Point { Point { x, y } }

pub fn rectangle(west: Int, south: Int, east: Int, north: Int) -> Polygon {
  Polygon { outline: [at(west, south), at(east, south), at(east, north), at(west, north)] }
}

// One square district, with a background site at every multiple of `spacing`.
pub fn forest_atlas(spacing: Int = 100, lakes: [Polygon] = []) -> Atlas {
  forest = District { name: "forest", parts: [rectangle(0, 0, 1000, 1000)] }
  across = 1000 / spacing + 1
  trees = List.filled_by(across * across, i => at(i % across * spacing, i / across * spacing))
  Atlas([forest], lakes, trees)
}

// Three homes that are close together, and a lone one far from them, for `moor_atlas`.
pub const village: List<Point> = [at(1000, 0), at(1000, 10), at(1010, 0)]
pub const lone_farm = at(0, 0)

pub fn moor_atlas(background: [Point], excluded: [Polygon] = []) -> Atlas {
  moor = District { name: "moor", parts: [rectangle(-5000, -5000, 5000, 5000)] }
  Atlas([moor], excluded, background)
}
