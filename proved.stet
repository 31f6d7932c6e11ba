// This file is only here for its proofs. They say what must never happen to the people who publish,
// in terms of what they pass in and what they publish, without the report or the rings.

import ./geomask {
  Atlas, District, Entry, Memory, MovedPoint, Point, Policy, Polygon, Release, Site, release,
}
import ./geometry/plane { squared_gap }
import ./geometry/polygon { is_inside, touches }
import ./masking/releasing { is_sound }

// No point is published at its true place, too near or too far, in another district or in a lake.
pub fn publish(
  districts: [District],
  excluded: [Polygon],
  background: [Point],
  sites: [Site],
  policy: Policy,
  edit memory: Memory,
) -> List<MovedPoint> {
  claim every point in result {
    every area in excluded { not touches(area, point.position) }
  }

  claim every point in result {
    any site in sites {
      site.id == point.id
        and moved_as_allowed(policy, site.place, point.position)
        and share_a_district(districts, site.place, point.position)
    }
  }

  atlas = Atlas(districts, excluded, background)
  Release { points, report } = release(atlas, sites, policy, edit memory)
  prove every at, site in sites {
    if report[at].outcome is :released(hiding) {
      moved_as_allowed(policy, site.place, hiding.position)
        and share_a_district(districts, site.place, hiding.position)
    }
  } by {
    limits_prevent_harm(atlas, policy, site, report[at])
  }

  points
}

spec fn moved_as_allowed(policy: Policy, place: Point, position: Point) -> Bool {
  place != position
    and squared_gap(place, position) >= policy.min_distance * policy.min_distance
    and squared_gap(place, position) <= policy.max_distance * policy.max_distance
}

spec fn share_a_district(districts: [District], place: Point, position: Point) -> Bool {
  any district in districts {
    (any part in district.parts { touches(part, place) })
      and any part in district.parts { is_inside(part, position) }
  }
}

proof fn limits_prevent_harm(atlas: Atlas, policy: Policy, site: Site, entry: Entry) {
  require is_sound(atlas, policy, site, entry)
  claim if entry.outcome is :released(hiding) {
    moved_as_allowed(policy, site.place, hiding.position)
  }

  claim if entry.outcome is :released(hiding) {
    share_a_district(atlas.districts(), site.place, hiding.position)
  }
}

pub data Job { atlas: Atlas, sites: List<Site>, policy: Policy }

// However the map, the sites and the policy change, someone who collects every release sees one
// position for each id.
pub fn publish_many(jobs: [Job], edit memory: Memory) -> List<MovedPoint> {
  claim every a in result {
    every b in result { a.id != b.id or a.position == b.position }
  }

  var seen = List<MovedPoint>()
  for job in jobs {
    invariant every point in seen { memory.position_of(point.id) == point.position }

    seen.append(release(job.atlas, job.sites, job.policy, edit memory).points)
  }

  seen
}
