// A position's candidates are the background places of its district that have it in their own ring.
// Someone who has the policy and the background can narrow a released point down to those.

import ../geometry/index { Index }
import ../geometry/plane { Bounds, Point }
import ./atlas { Atlas, crowd_of }
import ./crowd { Crowd }
import ./patch { Patch, is_in_patch }
import ./ring { Policy, could_be_at, grid_of, is_round, size_ring }
import ./zone { Zone, depth_at, far_zones_add_nothing }

pub spec fn candidates_at(atlas: Atlas, policy: Policy, district: Int, position: Point) -> Int {
  places = crowd_of(atlas, district)
  places.count(place => could_be_at(places, policy, place, position))
}

// Without a floor, every position meets it.
pub spec fn meets_floor(atlas: Atlas, policy: Policy, district: Int, position: Point) -> Bool {
  if policy.min_candidates is some(floor) {
    candidates_at(atlas, policy, district, position) >= floor
  }
}

// A lone place far away may have a ring that reaches a position. So all of a district's rings are
// sized, the first time that a release asks about that district.
pub type Candidates {
  pub readonly atlas: read Atlas,
  pub readonly policy: Policy,
  zones: Map<Size, Index<Zone>>,
}
  claim every district, index in @zones {
    every point: Point {
      depth_at(index.items, point) == candidates_at(@atlas, @policy, district, point)
    }
  }

pub spec fn Candidates.is_for(self, atlas: Atlas, policy: Policy) -> Bool {
  identical(@atlas, atlas) and @policy == policy
}

pub fn Candidates.new(atlas: Atlas, policy: Policy) -> Candidates {
  claim result.is_for(atlas, policy)

  Candidates { atlas, policy, zones: Map() }
}

pub fn Candidates.count(edit self, district: Size, position: Point) -> Size {
  proved require district < @atlas.crowds.size
  claim identical(@atlas, old @atlas) and @policy == old @policy
  claim result == candidates_at(@atlas, @policy, district, position)

  @zones_near(district, Bounds.at(position)).count(zone => zone.has(position))
}

// Without a floor, this sizes no rings.
pub fn Candidates.are_enough(edit self, district: Size, position: Point) -> Bool {
  proved require district < @atlas.crowds.size
  claim identical(@atlas, old @atlas) and @policy == old @policy
  claim result == meets_floor(@atlas, @policy, district, position)

  floor = @policy.min_candidates else return true
  @count(district, position) >= floor
}

// The points of `window` that are on the grid and meet the floor.
pub fn Candidates.patch(edit self, district: Size, window: Bounds) -> Patch {
  proved require district < @atlas.crowds.size
  claim identical(@atlas, old @atlas) and @policy == old @policy
  claim every point: Point {
    is_in_patch(result, point)
      == (window.has(point)
        and is_round(@policy, point)
        and meets_floor(@atlas, @policy, district, point))
  }

  grid = grid_of(@policy)
  wanted = @policy.min_candidates else return Patch { bounds: window, grid }
  Patch { bounds: window, grid, zones: @zones_near(district, window), wanted }
}

// All of the district's rings that have a point of `window`, and some that just come near it.
fn Candidates.zones_near(edit self, district: Size, window: Bounds) -> List<Zone> {
  proved require district < @atlas.crowds.size
  claim identical(@atlas, old @atlas) and @policy == old @policy
  claim every point: Point {
    if window.has(point) {
      depth_at(result, point) == candidates_at(@atlas, @policy, district, point)
    }
  }

  crowd = @atlas.crowds[district]
  policy = @policy
  index = @zones.get_or_insert_by(district, () => Index(zones_of(crowd, policy)))
  near = index.near(window)
  prove every point: Point {
    if window.has(point) { depth_at(near, point) == depth_at(index.items, point) }
  } by {
    far_zones_add_nothing(index.items, window, point)
  }

  near
}

// The ring of each place that has one. They keep the crowd's order, which suits an index.
fn zones_of(crowd: Crowd, policy: Policy) -> List<Zone> {
  spec places = crowd.places()

  claim every point: Point {
    depth_at(result, point) == places.count(place => could_be_at(places, policy, place, point))
  }

  var zones = List<Zone>()
  for center in crowd.places() {
    if size_ring(crowd, center, policy) is some(ring) { zones.push(Zone { center, ring }) }
  }

  zones
}
