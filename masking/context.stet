// What one release works from: its atlas, its policy, and the background's rings as they're sized.

import ../geometry/index { Index }
import ../geometry/plane { Bounds, Point }
import ./atlas { Atlas, crowd_of }
import ./crowd { Crowd }
import ./land { home_of }
import ./ring { Policy, Ring, could_be_at, size_ring, usual_ring }
import ./zone { Zone, depth_at, far_zones_add_nothing }

// The rings are kept in two ways, since the two counts need such different ones. A floor asks which
// rings have a position, and a lone place far away may own one. So it needs all of a district's
// rings, indexed by where they reach, which takes seconds for a million places. Lookalikes are
// counted even without a floor, and only need the rings of nearby places, looked up by place.
// Sharing the first with them would make every release pay for a floor.
pub type Context {
  pub readonly atlas: read Atlas,
  pub readonly policy: Policy,
  zones_by_district: Map<Size, Index<Zone>>,
  rings_by_place: Map<Point, Ring?>,
}
  claim every district, index in @zones_by_district {
    every point: Point {
      depth_at(index.items, point) == rings_over(crowd_of(@atlas, district), @policy, point)
    }
  }
  claim every place, ring in @rings_by_place {
    home_of(@atlas.districts(), place) is some(district)
      and ring == usual_ring(crowd_of(@atlas, district), place, @policy)
  }

// How many of the places have the point in their own ring.
pub spec fn rings_over(places: [Point], policy: Policy, point: Point) -> Int {
  places.count(place => could_be_at(places, policy, place, point))
}

pub fn Context.new(atlas: Atlas, policy: Policy) -> Context {
  claim identical(result.atlas, atlas) and result.policy == policy

  Context { atlas, policy, zones_by_district: Map(), rings_by_place: Map() }
}

// The ring of one of a district's background places, if it has one.
pub fn Context.ring_at(edit self, district: Size, place: Point) -> Ring? {
  proved require district < @atlas.crowds.size and home_of(@atlas.districts(), place) == district
  claim result == usual_ring(crowd_of(@atlas, district), place, @policy)

  crowd = @atlas.crowds[district]
  policy = @policy
  @rings_by_place.get_or_insert_by(place, () => size_ring(crowd, place, policy))
}

// All of the district's rings that have a point of `window`, and some that just come near it.
pub fn Context.zones_near(edit self, district: Size, window: Bounds) -> List<Zone> {
  proved require district < @atlas.crowds.size
  claim every point: Point {
    if window.has(point) {
      depth_at(result, point) == rings_over(crowd_of(@atlas, district), @policy, point)
    }
  }

  crowd = @atlas.crowds[district]
  policy = @policy
  index = @zones_by_district.get_or_insert_by(district, () => Index(zones_of(crowd, policy)))
  near = index.near(window)
  prove every point: Point {
    if window.has(point) { depth_at(near, point) == depth_at(index.items, point) }
  } by {
    far_zones_add_nothing(index.items, window, point)
  }

  near
}

// The ring of each place that has one. They keep the crowd's order, which suits an index.
fn zones_of(crowd: Crowd, policy: Policy) -> List<Zone> {
  spec places = crowd.places()

  claim every point: Point { depth_at(result, point) == rings_over(places, policy, point) }

  var zones = List<Zone>()
  for center in crowd.places() {
    if size_ring(crowd, center, policy) is some(ring) { zones.push(Zone { center, ring }) }
  }

  zones
}
