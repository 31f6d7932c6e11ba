// A district's parts, which count as one piece of land where they meet.

import ./meeting { Pieces }
import ./plane { Point }
import ./polygon { Polygon }
import ./seam { is_within }
import ./shape { Shapes }

pub type Region { pub readonly parts: Shapes }

pub fn Region.new(parts: [Polygon]) -> Region {
  claim result.parts.polygons == parts

  Region { parts: Shapes(parts) }
}

// Whether the point is inside a part, or on a seam between them.
pub fn Region.surrounds(self, point: Point) -> Bool {
  claim result == is_within(@parts.polygons, point)

  Pieces.parts(@parts).surround(point)
}
