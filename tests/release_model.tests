// A slow model of a series of releases, written from README.md and NOTES.md. It can't know what
// will be drawn, so it's shown each release, and checks it against those that came before.

import geomask { Hiding, MovedPoint, Outcome, Point, Policy, Release, Ring, Site }
import ./model { model_district, model_permits }
import ./random_maps { World, all_points }

fn model_places(world: World, home: Int) -> List<Point> {
  Set.of(world.background).filter(place => model_district(world.districts, place) == home).keys()
}

// How many candidates a district's places give each point of the map. Those with none are left out.
pub fn model_candidates(world: World, home: Int, policy: Policy) -> Map<Point, Int> {
  places = model_places(world, home)
  var counts = Map<Point, Int>()
  for place in places {
    own = model_ring(places, place, policy) else continue
    for point in all_points() {
      if F64(own.inner) <= distance(point, place) <= F64(own.outer) { counts.increment(point) }
    }
  }

  counts
}

data Sighting { site: Site, hiding: Hiding }

// Every site that has been released or renamed, oldest first.
pub data History { sightings: List<Sighting> = [] }

pub fn History.expect_release(
  edit self,
  world: World,
  sites: [Site],
  policy: Policy,
  release: Release,
) {
  expect release.report.map(entry => entry.id) == sites.map(site => site.id)

  has_new_id = sites.map(site => not @has_id(site.id))
  for i, site in sites {
    if not has_new_id[i] { @expect_site(world, policy, site, release.report[i].outcome) }
  }

  // A new id at a place that has been released is that site renamed, even if it's now withheld.
  for site in sites {
    if not @has_id(site.id) and @earlier(site) is some(hiding) {
      @sightings.push(Sighting { site, hiding })
    }
  }

  for i, site in sites {
    if has_new_id[i] { @expect_site(world, policy, site, release.report[i].outcome) }
  }

  var points = List<MovedPoint>()
  for entry in release.report {
    if entry.outcome is :released(hiding) {
      points.push(MovedPoint { id: entry.id, position: hiding.position })
    }
  }

  expect release.points == points.sorted_by(point => point.id[..])
}

fn History.expect_site(edit self, world: World, policy: Policy, site: Site, outcome: Outcome) {
  expect_outcome(world, policy, site.place, @earlier(site), outcome)
  :released(hiding) = outcome else return
  first = @first_at(site.place) else hiding
  expect hiding.place_has_other_position == (hiding.position != first.position)
  @sightings.push(Sighting { site, hiding })
}

fn History.has_id(self, id: Str) -> Bool { @sightings.any(seen => seen.site.id == id) }

// The first release of this id, or else of this place.
fn History.earlier(self, site: Site) -> Hiding? {
  @sightings.first_where(seen => seen.site.id == site.id)?.hiding else @first_at(site.place)
}

fn History.first_at(self, place: Point) -> Hiding? {
  @sightings.first_where(seen => seen.site.place == place)?.hiding
}

fn expect_outcome(world: World, policy: Policy, place: Point, earlier: Hiding?, outcome: Outcome) {
  home = model_district(world.districts, place) else {
    expect outcome is :withheld(:outside_districts)
    return
  }

  places = model_places(world, home)
  var ring = model_ring(places, place, policy) else {
    expect outcome is :withheld(:too_few_neighbors)
    return
  }

  var points = all_points()
  if earlier is some(first) {
    points = [first.position]
    ring.outer = first.ring.outer.clamp(ring.outer, policy.max_distance)
  }

  var room = points.filter(
    point => F64(ring.inner) <= distance(point, place) <= F64(ring.outer)
      and model_permits(world.districts, world.excluded, home, point)
  )
  if policy.grid is some(grid) {
    room.retain(point => point.x / grid * grid == point.x and point.y / grid * grid == point.y)
  }

  if room.is_empty() {
    expect outcome
      == :withheld(if earlier is none { :no_room } else { :remembered_position_ruled_out })
    return
  }

  var choices = room, counts = Map<Point, Int>()
  if policy.min_candidates is some(floor) {
    counts = model_candidates(world, home, policy)
    choices.retain(point => counts.get(point) is some(count) and count >= floor)
  }

  :released(hiding) = outcome else {
    expect choices.is_empty()
    expect outcome == :withheld(
      if earlier is none { :too_few_candidates } else { :remembered_position_below_floor }
    )
    return
  }

  expect choices.has(hiding.position) and hiding.ring == ring
  expect hiding.candidates == counts.get(hiding.position)
  expect hiding.ring.outer >= 2 * hiding.ring.inner
  expect hiding.district == world.districts[home].name
  expect hiding.was_remembered == (earlier is not none)
  expect_measures(places, policy, place, hiding)
}

fn expect_measures(places: [Point], policy: Policy, place: Point, hiding: Hiding) {
  others = places.filter(other => other != place)
  outer = F64(hiding.ring.outer)
  expect hiding.distance == distance(place, hiding.position)
  expect hiding.within_reach == others.count(other => distance(other, place) <= outer)
  expect hiding.as_near
    == others.count(other => distance(other, hiding.position) <= hiding.distance)
  expect hiding.lookalikes == others.count(other => {
    gap = distance(other, hiding.position)
    gap <= 2.0 * outer
      and model_ring(places, other, policy) is some(own)
      and F64(own.inner) <= gap <= F64(own.outer)
  })
}

// Tries each outer radius in turn, as README.md describes it.
fn model_ring(places: [Point], place: Point, policy: Policy) -> Ring? {
  for outer in 2 * policy.min_distance..=policy.max_distance {
    if places.count(other => 0.0 < distance(other, place) <= F64(outer)) >= policy.neighbors {
      return Ring { inner: max(policy.min_distance, outer / 2), outer }
    }
  }

  none
}

fn distance(a: Point, b: Point) -> F64 { F64((a.x - b.x).pow(2) + (a.y - b.y).pow(2)).sqrt() }
