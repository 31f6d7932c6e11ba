// A ring together with the place that it's around.

import ../geometry/index { Bounded }
import ../geometry/plane { Bounds, Point, circle_is_in_square }
import ./ring { Ring, is_in_ring }

pub data Zone { center: Point, ring: Ring }

pub Zone is Bounded {
  fn bounds(self) -> Bounds { Bounds.around(@center, @ring.outer) }
}

pub fn Zone.has(self, point: Point) -> Bool {
  claim result == is_in_ring(@ring, @center, point)

  @ring.has(@center, point)
}

// If this is true, the ring has all of the rectangle's points.
pub fn Zone.covers(self, bounds: Bounds) -> Bool {
  claim every point: Point {
    if result and bounds.has(point) { is_in_ring(@ring, @center, point) }
  }

  bounds.squared_distance(@center) >= @ring.inner * @ring.inner
    and bounds.farthest_squared_distance(@center) <= @ring.outer * @ring.outer
}

// If this is true, the ring has none of the rectangle's points.
pub fn Zone.misses(self, bounds: Bounds) -> Bool {
  claim every point: Point {
    if result and bounds.has(point) { not is_in_ring(@ring, @center, point) }
  }

  bounds.squared_distance(@center) > @ring.outer * @ring.outer
    or bounds.farthest_squared_distance(@center) < @ring.inner * @ring.inner
}

// How many of the zones have the point.
pub spec fn depth_at(zones: [Zone], point: Point) -> Int {
  zones.count(zone => is_in_ring(zone.ring, zone.center, point))
}

pub proof fn far_zones_add_nothing(zones: [Zone], window: Bounds, point: Point) {
  require window.has(point)
  claim depth_at(zones.filter(zone => zone.bounds().overlaps(window)), point)
    == depth_at(zones, point)

  prove every zone in zones {
    if is_in_ring(zone.ring, zone.center, point) { zone.bounds().overlaps(window) }
  } by {
    circle_is_in_square(zone.center, zone.ring.outer, point)
  }
}

// The two points are in just the same zones.
pub spec fn share_zones(zones: [Zone], a: Point, b: Point) -> Bool {
  every zone in zones {
    is_in_ring(zone.ring, zone.center, a) == is_in_ring(zone.ring, zone.center, b)
  }
}

pub proof fn same_zones_same_depth(zones: [Zone], a: Point, b: Point) {
  require share_zones(zones, a, b)
  claim depth_at(zones, a) == depth_at(zones, b)
}
