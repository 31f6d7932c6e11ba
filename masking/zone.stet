// A ring together with the place that it's around.

import ../geometry/index { Bounded }
import ../geometry/plane { Bounds, Point }
import ./ring { Ring, is_in_ring }

pub data Zone { center: Point, ring: Ring }

pub Zone is Bounded {
  fn bounds(self) -> Bounds { Bounds.around(@center, @ring.outer) }
}

pub fn Zone.has(self, point: Point) -> Bool {
  claim result == is_in_ring(@ring, @center, point)

  @ring.has(@center, point)
}

// If this is true, the ring has all of the rectangle's points.
pub fn Zone.covers(self, bounds: Bounds) -> Bool {
  claim every point: Point {
    if result and bounds.has(point) { is_in_ring(@ring, @center, point) }
  }

  bounds.squared_distance(@center) >= @ring.inner * @ring.inner
    and bounds.farthest_squared_distance(@center) <= @ring.outer * @ring.outer
}

// If this is true, the ring has none of the rectangle's points.
pub fn Zone.misses(self, bounds: Bounds) -> Bool {
  claim every point: Point {
    if result and bounds.has(point) { not is_in_ring(@ring, @center, point) }
  }

  bounds.squared_distance(@center) > @ring.outer * @ring.outer
    or bounds.farthest_squared_distance(@center) < @ring.inner * @ring.inner
}

// How many of the zones have the point.
pub spec fn depth_at(zones: [Zone], point: Point) -> Int {
  zones.count(zone => is_in_ring(zone.ring, zone.center, point))
}
