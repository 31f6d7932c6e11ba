// A position's candidates are the background places of its district that have it in their own ring.
// Someone who has the policy and the background can narrow a released point down to those.

import ../geometry/index { Index }
import ../geometry/plane { Bounds, Point }
import ./atlas { Atlas, crowd_of }
import ./crowd { Crowd }
import ./ring { Policy, could_be_at, size_ring }
import ./zone { Zone, depth_at }

pub spec fn candidates_at(atlas: Atlas, policy: Policy, district: Int, position: Point) -> Int {
  places = crowd_of(atlas, district)
  places.count(place => could_be_at(places, policy, place, position))
}

// A lone place far away may have a ring that reaches a position. So all of a district's rings are
// sized, the first time that a release asks about that district.
pub type Candidates {
  pub readonly atlas: read Atlas,
  pub readonly policy: Policy,
  zones: Map<Size, Index<Zone>>,
}
  claim every district, index in @zones {
    every point: Point {
      depth_at(index.items, point) == candidates_at(@atlas, @policy, district, point)
    }
  }

pub fn Candidates.new(atlas: Atlas, policy: Policy) -> Candidates {
  claim identical(result.atlas, atlas) and result.policy == policy

  Candidates { atlas, policy, zones: Map() }
}

pub fn Candidates.count(edit self, district: Size, position: Point) -> Size {
  proved require district < @atlas.crowds.size
  claim identical(@atlas, old @atlas) and @policy == old @policy
  claim result == candidates_at(@atlas, @policy, district, position)

  @zones_near(district, Bounds.at(position)).count(zone => zone.has(position))
}

// All of the district's rings that have a point of `window`, and some that just come near it.
fn Candidates.zones_near(edit self, district: Size, window: Bounds) -> List<Zone> {
  proved require district < @atlas.crowds.size
  claim identical(@atlas, old @atlas) and @policy == old @policy
  claim every point: Point {
    if window.has(point) {
      depth_at(result, point) == candidates_at(@atlas, @policy, district, point)
    }
  }

  crowd = @atlas.crowds[district]
  policy = @policy
  @zones.get_or_insert_by(district, () => Index(zones_of(crowd, policy))).near(window)
}

// The ring of each place that has one. They keep the crowd's order, which suits an index.
fn zones_of(crowd: Crowd, policy: Policy) -> List<Zone> {
  spec places = crowd.places()

  claim every point: Point {
    depth_at(result, point) == places.count(place => could_be_at(places, policy, place, point))
  }

  var zones = List<Zone>()
  for center in crowd.places() {
    if size_ring(crowd, center, policy) is some(ring) { zones.push(Zone { center, ring }) }
  }

  zones
}
