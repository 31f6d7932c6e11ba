// A ring together with the place that it's around.

import ../geometry/index { Bounded }
import ../geometry/plane { Bounds, Point }
import ./ring { Ring, is_in_ring }

pub data Zone { center: Point, ring: Ring }

pub Zone is Bounded {
  fn bounds(self) -> Bounds { Bounds.around(@center, @ring.outer) }
}

pub fn Zone.has(self, point: Point) -> Bool {
  claim result == is_in_ring(@ring, @center, point)

  @ring.has(@center, point)
}

// How many of the zones have the point.
pub spec fn depth_at(zones: [Zone], point: Point) -> Int {
  zones.count(zone => is_in_ring(zone.ring, zone.center, point))
}
