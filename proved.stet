// This file is only here for its proofs. They say what must never happen to the people who publish,
// in terms of what they pass in and what they get back.

part proofs/harm

import ./geomask {
  Atlas, District, Entry, Grid, Hiding, Ring, Memory, MovedPoint, Point, Policy, Polygon, Release,
  Site, release,
}
import ./geometry/plane { squared_gap }
import ./geometry/polygon { side_of, touches }
import ./geometry/seam { Heading, excludes, is_within, lies_beside }
import ./masking/land { belongs_to, home_of }
import ./masking/memory { Placement, has_position, placement_for, position_at }
import ./masking/placing { is_allowed, obstacle, ring_of }
import ./masking/rules { is_flagged_rightly, is_remembered, is_renamed, is_sound, stays_at }
import ./masking/ring { could_be_at, more_reach_finds_no_fewer, usual_ring }
import ./masking/atlas { background_of, crowd_of, land_of }
import ./masking/crowd { has_no_repeats, neighbors_within }
import ./masking/sweep { is_room }

// No point is published at its true place, too near or too far, in another district or in a lake.
pub fn publish(
  districts: [District],
  excluded: [Polygon],
  background: [Point],
  sites: [Site],
  policy: Policy,
  edit memory: Memory,
) -> List<MovedPoint> {
  claim every point in result {
    every area in excluded { not excludes(area, point.position) }
  }

  // Nor is it on a true shore, with excluded land right beside it in any direction.
  claim every point in result {
    every area in excluded {
      every heading: Heading { not lies_beside(area, point.position, heading) }
    }
  }

  claim every point in result {
    any site in sites {
      site.id == point.id
        and moved_as_allowed(policy, site.place, point.position)
        and share_a_district(districts, site.place, point.position)
    }
  }

  proof excluded_land_is_apart(excluded)
  atlas = Atlas(districts, excluded, background)
  Release { points, report } = release(atlas, sites, policy, edit memory)
  prove every at, site in sites {
    if report[at].outcome is :released(hiding) {
      moved_as_allowed(policy, site.place, hiding.position)
        and share_a_district(districts, site.place, hiding.position)
    }
  } by {
    limits_prevent_harm(atlas, policy, site, report[at])
  }

  points
}

spec fn moved_as_allowed(policy: Policy, place: Point, position: Point) -> Bool {
  place != position
    and squared_gap(place, position) >= policy.min_distance * policy.min_distance
    and squared_gap(place, position) <= policy.max_distance * policy.max_distance
}

// The position isn't on a true border either, since the district lies beside it in every direction.
spec fn share_a_district(districts: [District], place: Point, position: Point) -> Bool {
  any district in districts {
    (any part in district.parts { touches(part, place) })
      and is_within(district.parts, position)
      and every heading: Heading {
        any part in district.parts { lies_beside(part, position, heading) }
      }
  }
}

// A released site's ring has enough of the user's background sites within reach. And the ring isn't
// just made wide to take them in: the site moves at least half as far as that many of them lie. Nor
// is it so narrow that it tells how far the site moved.
pub fn publish_among_neighbors(
  districts: [District],
  excluded: [Polygon],
  background: [Point],
  sites: [Site],
  policy: Policy,
  edit memory: Memory,
) -> Release {
  claim result.report.size == sites.size and every at, site in sites {
    if result.report[at].outcome is :released(hiding) {
      is_hidden(districts, background, policy, site.place, hiding)
    }
  }

  atlas = Atlas(districts, excluded, background)
  released = release(atlas, sites, policy, edit memory)
  prove every at, site in sites {
    if released.report[at].outcome is :released(hiding) {
      is_hidden(districts, background, policy, site.place, hiding)
    }
  } by {
    ring_hides_site(atlas, policy, site, released.report[at], memory)
  }

  released
}

spec fn is_hidden(
  districts: [District],
  background: [Point],
  policy: Policy,
  place: Point,
  hiding: Hiding,
) -> Bool {
  Ring { inner, outer } = hiding.ring
  inner * inner <= squared_gap(place, hiding.position) <= outer * outer
    and outer >= 2 * inner
    and home_of(districts, hiding.position) == home_of(districts, place)
    and has_neighbors(districts, background, place, policy.neighbors, outer)
    and has_neighbors(districts, background, place, policy.neighbors, 2 * inner + 1)
}

// The background has this many different places, other than the site's own, in its district and
// within reach.
spec fn has_neighbors(
  districts: [District],
  background: [Point],
  place: Point,
  count: Int,
  reach: Int,
) -> Bool {
  any others: List<Point> {
    others.size >= count and are_neighbors(districts, background, place, others, reach)
  }
}

spec fn are_neighbors(
  districts: [District],
  background: [Point],
  place: Point,
  others: [Point],
  reach: Int,
) -> Bool {
  every other in others {
    others.count_of(other) == 1
      and background.has(other)
      and other != place
      and home_of(districts, other) == home_of(districts, place)
      and squared_gap(other, place) <= reach * reach
  }
}

pub data Job { atlas: Atlas, sites: List<Site>, policy: Policy }

// A site that has no obstacle is published, so the other claims aren't kept by withholding it.
pub fn publish_all_that_fit(job: Job, edit memory: Memory) -> List<MovedPoint> {
  claim every site in job.sites {
    if obstacle(job.atlas, job.policy, site.place, placement_for(old memory, site.id, site.place))
        is none {
      (any point in result { point.id == site.id })
        or is_renamed_elsewhere(job.sites, site, old memory, memory)
    }
  }

  release(job.atlas, job.sites, job.policy, edit memory).points
}

// A new id that's given at two places takes the position that either has, even one that's ruled
// out.
spec fn is_renamed_elsewhere(sites: [Site], site: Site, before: Memory, after: Memory) -> Bool {
  before.position_of(site.id) is none
    and not stays_at(sites, site.id, site.place)
    and is_renamed(sites, site.id, after)
}

// That isn't kept by finding obstacles that aren't there. The first two mean just what they say.
pub proof fn first_obstacles_are_true(job: Job, place: Point, earlier: Placement?) {
  spec reason = obstacle(job.atlas, job.policy, place, earlier)
  spec districts = job.atlas.districts()

  claim (reason == :outside_districts)
    == every district in districts { side_of(district.parts, place) == :outside }
  claim every district in 0..districts.size {
    if belongs_to(districts, district, place) {
      (reason == :too_few_neighbors)
        == (neighbors_within(crowd_of(job.atlas, district), place, job.policy.max_distance)
          < job.policy.neighbors)
    }
  }

  district = home_of(districts, place) else return
  places = crowd_of(job.atlas, district)
  usual = usual_ring(places, place, job.policy) else return
  more_reach_finds_no_fewer(places, place, usual.outer, job.policy.max_distance)
}

// Under a floor, someone who has the policy and the background can't narrow a point down to fewer
// places than that. A new site at any of them could have been moved to the same position.
pub fn publish_above_floor(job: Job, edit memory: Memory) -> List<MovedPoint> {
  claim every point in result {
    if job.policy.min_candidates is some(floor) {
      has_origins(job.atlas, job.policy, point.position, floor)
    }
  }

  Release { points, report } = release(job.atlas, job.sites, job.policy, edit memory)
  prove every at, site in job.sites {
    if report[at].outcome is :released(hiding) and job.policy.min_candidates is some(floor) {
      has_origins(job.atlas, job.policy, hiding.position, floor)
    }
  } by {
    floor_hides_site(job.atlas, job.policy, site, report[at])
  }

  points
}

spec fn has_origins(atlas: Atlas, policy: Policy, position: Point, count: Int) -> Bool {
  any origins: List<Point> {
    origins.size >= count and are_origins(atlas, policy, position, origins)
  }
}

spec fn are_origins(atlas: Atlas, policy: Policy, position: Point, origins: [Point]) -> Bool {
  every origin in origins {
    origins.count_of(origin) == 1
      and background_of(atlas).has(origin)
      and obstacle(atlas, policy, origin, none) is none
      and may_be_drawn(atlas, policy, origin, position)
  }
}

// The position is among those that a new site at this place is drawn from.
spec fn may_be_drawn(atlas: Atlas, policy: Policy, place: Point, position: Point) -> Bool {
  home_of(atlas.districts(), place) is some(district)
    and ring_of(atlas, policy, place, district, none) is some(ring)
    and is_allowed(atlas, policy, place, district, ring, position)
}

// That isn't kept by withholding. A site has too few candidates only if it's new, and no position
// could be drawn for it. And without a floor, neither of the floor's reasons is given.
pub fn report_floor(job: Job, edit memory: Memory) -> List<Entry> {
  claim result.size == job.sites.size and every at, site in job.sites {
    if result[at].outcome is :withheld(:too_few_candidates) {
      placement_for(old memory, site.id, site.place) is none and every position: Point {
        not may_be_drawn(job.atlas, job.policy, site.place, position)
      }
    }
  }

  claim every entry in result {
    if entry.outcome is :withheld(:too_few_candidates | :remembered_position_below_floor) {
      job.policy.min_candidates is not none
    }
  }

  proof floor_reasons_are_true(job.atlas, job.policy)
  release(job.atlas, job.sites, job.policy, edit memory).report
}

// With a grid, every point is in round numbers, and its entry in the report has those very numbers.
pub fn publish_on_grid(job: Job, edit memory: Memory) -> Release {
  claim every point in result.points {
    if job.policy.grid is some(grid) { is_in_multiples(point.position, grid) }
  }

  claim every point in result.points {
    any entry in result.report {
      entry.id == point.id
        and entry.outcome is :released(hiding)
        and hiding.position == point.position
    }
  }

  // That isn't kept by withholding. A site has no room only if its ring has no permitted round
  // point.
  claim result.report.size == job.sites.size and every at, site in job.sites {
    if result.report[at].outcome is :withheld(:no_room) {
      has_no_round_room(job.atlas, job.policy, site.place)
    }
  }

  proof no_room_is_true(job.atlas, job.policy)
  release(job.atlas, job.sites, job.policy, edit memory)
}

spec fn is_in_multiples(position: Point, grid: Grid) -> Bool {
  position.x / grid * grid == position.x and position.y / grid * grid == position.y
}

spec fn has_no_round_room(atlas: Atlas, policy: Policy, place: Point) -> Bool {
  home_of(atlas.districts(), place) is some(district)
    and usual_ring(crowd_of(atlas, district), place, policy) is some(ring)
    and every point: Point {
      not (is_room(land_of(atlas), district, place, ring, point)
        and is_in_multiples(point, policy.grid else 1))
    }
}

// No point drops out when a release is made again.
pub fn publish_twice(job: Job, edit memory: Memory) -> (List<MovedPoint>, List<MovedPoint>) {
  claim every point in result.0 { result.1.has(point) }

  first = release(job.atlas, job.sites, job.policy, edit memory)
  second = release(job.atlas, job.sites, job.policy, edit memory)
  prove every at in 0..job.sites.size {
    if first.report[at].outcome is :released(hiding) {
      second.report[at].outcome is :released(again)
        and again.position == hiding.position
        and second.points.has(MovedPoint { id: job.sites[at].id, position: hiding.position })
    }
  }

  (first.points, second.points)
}

// However the map, the sites and the policy change, someone who collects every release sees one
// position for each id.
pub fn publish_many(jobs: [Job], edit memory: Memory) -> List<MovedPoint> {
  claim every a in result {
    every b in result { a.id != b.id or a.position == b.position }
  }

  // If the id was remembered before the series, that's the position that it had.
  claim every point in result {
    if (old memory).position_of(point.id) is some(earlier) { point.position == earlier }
  }

  // So it is for each place, however many new ids it's given under. An id that has been at another
  // place may have brought a position of its own.
  claim every place: Point {
    every a in result {
      every b in result {
        if is_only_at(jobs, a.id, place, old memory) and is_only_at(jobs, b.id, place, old memory) {
          a.position == b.position
        }
      }
    }
  }

  // If the place was remembered before the series, that's the position that it had.
  claim every place: Point {
    every point in result {
      if is_only_at(jobs, point.id, place, old memory)
          and position_at(old memory, place) is some(earlier) {
        point.position == earlier
      }
    }
  }

  var seen = List<MovedPoint>()
  for job in jobs {
    invariant every point in seen { memory.position_of(point.id) == point.position }

    // What was remembered before the series still is.
    invariant memory.keeps_all_of(old memory)

    // An id that stays at one place is only ever remembered with that place's position.
    invariant every id: Text {
      every place: Point {
        if is_only_at(jobs, id, place, old memory) and memory.position_of(id) is some(position) {
          position_at(memory, place) == position
        }
      }
    }

    seen.append(release(job.atlas, job.sites, job.policy, edit memory).points)
  }

  seen
}

// Someone who publishes only the unflagged entries shows each place at one position, whatever its
// ids are and wherever else they're given.
pub fn report_many(jobs: [Job], edit memory: Memory) -> List<List<Entry>> {
  claim result.size == jobs.size
    and every round, job in jobs { result[round].size == job.sites.size }

  claim every place: Point {
    every a: Point {
      every b: Point {
        if is_unflagged_in(jobs, result, place, a) and is_unflagged_in(jobs, result, place, b) {
          a == b
        }
      }
    }
  }

  // If the place was remembered before the series, that's the position that it had.
  claim every place: Point {
    every position: Point {
      if is_unflagged_in(jobs, result, place, position)
          and position_at(old memory, place) is some(earlier) {
        position == earlier
      }
    }
  }

  var reports = List<List<Entry>>()
  for done, job in jobs {
    invariant reports.size == done
    invariant memory.keeps_all_of(old memory)
    invariant every round in 0..done {
      every at, site in jobs[round].sites { is_flagged_rightly(site, reports[round][at], memory) }
    }

    reports.push(release(job.atlas, job.sites, job.policy, edit memory).report)
  }

  reports
}

// That isn't kept by flagging everything. A flagged entry's place really has another position, from
// before the release or in it.
pub fn report_once(job: Job, edit memory: Memory) -> List<Entry> {
  claim result.size == job.sites.size and every at, site in job.sites {
    if result[at].outcome is :released(hiding) and hiding.place_has_other_position {
      position_at(memory, site.place) is some(other)
        and other != hiding.position
        and (position_at(old memory, site.place) == other
          or is_unflagged(job.sites, result, site.place, other))
    }
  }

  release(job.atlas, job.sites, job.policy, edit memory).report
}

// The report has an unflagged entry for this place, at this position.
spec fn is_unflagged(sites: [Site], report: [Entry], place: Point, position: Point) -> Bool {
  any at in 0..min(sites.size, report.size) {
    sites[at].place == place
      and report[at].outcome is :released(hiding)
      and hiding.position == position
      and not hiding.place_has_other_position
  }
}

spec fn is_unflagged_in(
  jobs: [Job],
  reports: [List<Entry>],
  place: Point,
  position: Point,
) -> Bool {
  any round in 0..min(jobs.size, reports.size) {
    is_unflagged(jobs[round].sites, reports[round], place, position)
  }
}

// A site that's given at a remembered place has been published already. Whatever its id is, and
// wherever else that id is given, then or later, it's only ever seen where a site was seen before.
pub fn publish_renamed(job: Job, later: [Job], edit memory: Memory) -> List<MovedPoint> {
  claim every site in job.sites {
    if position_at(old memory, site.place) is not none {
      every point in result {
        point.id != site.id or has_position(old memory, point.position)
      }
    }
  }

  first = release(job.atlas, job.sites, job.policy, edit memory).points
  first + publish_many(later, edit memory)
}

// The id is new in this series, and is never given at another place.
spec fn is_only_at(jobs: [Job], id: Str, place: Point, before: Memory) -> Bool {
  before.position_of(id) is none and every job in jobs { stays_at(job.sites, id, place) }
}
