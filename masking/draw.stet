// Draws a position from the permitted part of a ring, with each point of it equally likely.

import /geometry/plane { Bounds, Point }
import ./dice { Dice }
import ./land { Land, is_permitted }
import ./ring { Ring, is_in_ring }

const throws = 200

pub fn draw(land: Land, district: Size, site: Point, ring: Ring, edit dice: Dice) -> Point? {
  claim if result is some(position) {
    is_in_ring(ring, site, position)
      and is_permitted(land.districts, land.excluded.polygons, district, position)
  }

  square = Bounds.around(site, ring.outer)
  for _ in 0..throws {
    position = Point {
      x: square.west + dice.below(square.east - square.west + 1),
      y: square.south + dice.below(square.north - square.south + 1),
    }

    if ring.has(site, position) and land.permits(district, position) { return position }
  }

  none
}
