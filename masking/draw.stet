// Draws a position from the permitted part of a ring, with each point of it equally likely.

import ../geometry/plane { Bounds, Point }
import ./dice { Dice }
import ./land { Land }
import ./ring { Ring }
import ./sweep { Sweep, is_room }

// This only affects speed. If so many throws miss, the ring is swept for whatever room it has.
const throws = 200

// Returns none only if no point of the ring is permitted.
pub fn draw(land: Land, district: Size, site: Point, ring: Ring, edit dice: Dice) -> Point? {
  proved require district < land.districts.size
  claim match result {
    some(position) => is_room(land, district, site, ring, position)
    none => every point: Point { not is_room(land, district, site, ring, point) }
  }

  square = Bounds.around(site, ring.outer)
  for _ in 0..throws {
    position = Point {
      x: square.west + dice.below(square.east - square.west + 1),
      y: square.south + dice.below(square.north - square.south + 1),
    }

    if ring.has(site, position) and land.permits(district, position) { return position }
  }

  sweep = Sweep(land, district, site, ring)
  room = sweep.count()
  if room == 0 { return none }
  sweep.point_at(dice.below(room))
}
