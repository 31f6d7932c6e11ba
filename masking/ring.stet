// How far a site may move: the user's limits, and the ring that they give for one site.

import json { Json }
import ../geometry/grid { Grid, is_on_grid }
import ../geometry/plane { Point, max_coordinate, squared_gap }
import ./crowd { Crowd, neighbors_within }

// A length, in the map's unit.
pub type Distance = Int where 1 <= it <= max_coordinate

pub type Floor = Int where it >= 1

// The distances have to leave a ring some width. In a narrower one, a site would be a known
// distance from its new position, and few other places could have been moved there.
pub data Policy is Json {
  neighbors: Int,          // How many background sites have to lie within a ring's outer radius.
  min_distance: Distance,  // Every site moves at least this far, however crowded its area is.
  max_distance: Distance,  // No site moves farther. One whose ring would have to is withheld.

  // The floor. Every released position is in the rings of at least this many background places.
  min_candidates: Floor? = none,

  // Both coordinates of every released position are multiples of this.
  grid: Grid? = none,
} where neighbors >= 1 and 2 * min_distance <= max_distance

// Having no grid is the same as having one of 1.
pub fn grid_of(policy: Policy) -> Grid { policy.grid else 1 }

// Without a grid, every position is round enough.
pub spec fn is_round(policy: Policy, position: Point) -> Bool {
  if policy.grid is some(grid) { is_on_grid(grid, position) }
}

// The points whose distance from a site is from `inner` to `outer`, including both.
pub data Ring { inner: Distance, outer: Distance } where inner <= outer

pub spec fn is_in_ring(ring: Ring, site: Point, position: Point) -> Bool {
  ring.inner * ring.inner <= squared_gap(site, position) <= ring.outer * ring.outer
}

pub fn Ring.has(self, site: Point, position: Point) -> Bool {
  claim result == is_in_ring(self, site, position)

  squared = site.squared_distance(position)
  squared >= @inner * @inner and squared <= @outer * @outer
}

// A ring keeps its width even in a crowd.
fn Policy.least_outer(self) -> Distance { 2 * @min_distance }

// The least outer radius, from `shortest` up, that has enough neighbors within reach. If even
// `max_distance` has too few, it's one more than that.
spec fn first_reach(places: [Point], site: Point, policy: Policy, shortest: Int) -> Int {
  require shortest <= policy.max_distance + 1
  claim shortest <= result <= policy.max_distance + 1
  claim result > policy.max_distance or neighbors_within(places, site, result) >= policy.neighbors
  claim every reach in shortest..result { neighbors_within(places, site, reach) < policy.neighbors }
  decreases policy.max_distance + 1 - shortest

  if shortest > policy.max_distance
      or neighbors_within(places, site, shortest) >= policy.neighbors {
    return shortest
  }

  first_reach(places, site, policy, shortest + 1)
}

// A site's ring among these places, as README.md describes it.
pub spec fn usual_ring(places: [Point], site: Point, policy: Policy) -> Ring? {
  outer = first_reach(places, site, policy, 2 * policy.min_distance)
  if outer > policy.max_distance { return none }
  Ring { inner: max(policy.min_distance, outer / 2), outer }
}

// A new site at this place would have the position in its ring.
pub spec fn could_be_at(places: [Point], policy: Policy, place: Point, position: Point) -> Bool {
  usual_ring(places, place, policy) is some(own) and is_in_ring(own, place, position)
}

// Returns the smallest ring that has enough neighbors within reach, or none if even the largest has
// too few.
pub fn size_ring(crowd: Crowd, site: Point, policy: Policy) -> Ring? {
  spec places = crowd.places()

  claim result == usual_ring(places, site, policy)
  claim (result is none) == (neighbors_within(places, site, policy.max_distance) < policy.neighbors)
  claim if result is some(ring) {
    neighbors_within(places, site, ring.outer) >= policy.neighbors
      and 2 * policy.min_distance <= ring.outer <= policy.max_distance
      and ring.inner == max(policy.min_distance, ring.outer / 2)
  }

  claim if result is some(ring) and ring.outer > 2 * policy.min_distance {
    neighbors_within(places, site, ring.outer - 1) < policy.neighbors
  }

  // The reach grows by doubling, so that a small ring is found in a few steps, whatever
  // max_distance is.
  var too_short = policy.least_outer() - 1, outer = policy.least_outer()
  while not crowd.has_within(site, outer, policy.neighbors) {
    decreases policy.max_distance - outer

    if outer == policy.max_distance {
      // If the longest reach has too few neighbors, then so has every shorter one.
      proof first_reach_is_beyond(places, site, policy, outer)
      return none
    }

    too_short = outer
    outer = min(2 * outer, policy.max_distance)
  }

  while outer - too_short > 1 {
    invariant too_short < policy.least_outer()
      or neighbors_within(places, site, too_short) < policy.neighbors
    invariant policy.least_outer() - 1 <= too_short < outer <= policy.max_distance
    decreases outer - too_short

    middle = (too_short + outer) / 2
    if crowd.has_within(site, middle, policy.neighbors) {
      outer = middle
    } else {
      too_short = middle
    }
  }

  proof first_reach_is_at(places, site, policy, outer)
  Ring { inner: max(policy.min_distance, outer / 2), outer }
}

pub proof fn more_reach_finds_no_fewer(places: [Point], site: Point, near: Int, far: Int) {
  require 0 <= near <= far
  claim neighbors_within(places, site, near) <= neighbors_within(places, site, far)
}

proof fn first_reach_is_beyond(places: [Point], site: Point, policy: Policy, reach: Int) {
  spec least = 2 * policy.min_distance
  spec first = first_reach(places, site, policy, least)

  require reach <= policy.max_distance
  require reach < least or neighbors_within(places, site, reach) < policy.neighbors

  claim first > reach
}

proof fn first_reach_is_at(places: [Point], site: Point, policy: Policy, reach: Int) {
  spec least = 2 * policy.min_distance

  require least <= reach <= policy.max_distance
  require neighbors_within(places, site, reach) >= policy.neighbors
  require reach == least or neighbors_within(places, site, reach - 1) < policy.neighbors

  claim first_reach(places, site, policy, least) == reach
}
