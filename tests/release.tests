// These use the package as its users do.

import geomask {
  Atlas, District, Memory, Outline, Point, Policy, Polygon, Site, new_memory, release,
}
import json
import random
import ./model { at, model_district, model_permits, random_districts, random_polygons, rectangle }

fn distance(a: Point, b: Point) -> F64 { F64((a.x - b.x).pow(2) + (a.y - b.y).pow(2)).sqrt() }

// A field with room for one position, at (1, 1). The other background sites are on its border.
fn tiny_atlas() -> Atlas {
  Atlas(
    [District { name: "field", parts: [rectangle(0, 0, 2, 2)] }],
    [],
    [at(0, 0), at(1, 0), at(2, 2)],
  )
}

const tiny_policy = Policy { neighbors: 1, min_distance: 1, max_distance: 9 }

test "the points have only ids and positions, in order of id, and the report has the rest" {
  var memory = new_memory()
  sites = [
    Site { id: "c", place: at(1, 0) },
    Site { id: "b", place: at(3, 0) },
    Site { id: "a", place: at(0, 1) },
  ]

  result = release(tiny_atlas(), sites, tiny_policy, edit memory)
  expect json.encode(result.points)
    == `[{"id":"a","position":{"x":1,"y":1}},{"id":"c","position":{"x":1,"y":1}}]`
  expect result.report.map(entry => json.encode(entry)) == [
    `{"id":"c","outcome":{"released":{"position":{"x":1,"y":1},"district":"field",`
      + `"ring":{"inner":1,"outer":2},"distance":1,"was_remembered":false,"within_reach":1,"as_near":0,"lookalikes":2}}}`,
    `{"id":"b","outcome":{"withheld":"outside_districts"}}`,
    `{"id":"a","outcome":{"released":{"position":{"x":1,"y":1},"district":"field",`
      + `"ring":{"inner":1,"outer":2},"distance":1,"was_remembered":false,"within_reach":2,"as_near":1,"lookalikes":3}}}`,
  ]
}

test "an empty map withholds everything, and no sites make an empty release" {
  var memory = new_memory()
  result = release(Atlas([], [], []), [Site { id: "a", place: at(0, 0) }], tiny_policy, edit memory)
  expect result.points == [] and result.report[0].outcome is :withheld(:outside_districts)
  expect release(tiny_atlas(), [], tiny_policy, edit memory).report.is_empty()
}

test "an outline or a policy that makes no sense can't be made" {
  expect Outline.of([at(0, 0), at(1, 1)]) is none
  expect json.try_decode<Policy>(`{"neighbors":1,"min_distance":5,"max_distance":5}`) is not none
  expect json.try_decode<Policy>(
    each(
      `{"neighbors":0,"min_distance":5,"max_distance":9}`,
      `{"neighbors":1,"min_distance":0,"max_distance":9}`,
      `{"neighbors":1,"min_distance":5,"max_distance":4}`,
    )
  ) is none
}

const size = 16

data World { districts: List<District>, excluded: List<Polygon>, background: List<Point> }

fn random_point(edit rng: random.Rng) -> Point { at(rng.below(size), rng.below(size)) }

fn random_world(edit rng: random.Rng) -> World {
  World {
    districts: random_districts(edit rng, size),
    excluded: random_polygons(edit rng, rng.below(3), size),
    background: List.filled_by(rng.below(150), _ => random_point(edit rng)),
  }
}

fn random_policy(edit rng: random.Rng) -> Policy {
  least = rng.between(1, 3)
  Policy { neighbors: rng.between(1, 6), min_distance: least, max_distance: least + rng.below(9) }
}

fn World.atlas(self) -> Atlas { Atlas(@districts, @excluded, @background) }

// Tries each outer radius in turn, as README.md describes it.
fn model_ring(places: [Point], place: Point, policy: Policy) -> geomask.Ring? {
  for outer in min(2 * policy.min_distance, policy.max_distance)..=policy.max_distance {
    if places.count(other => 0.0 < distance(other, place) <= F64(outer)) >= policy.neighbors {
      return geomask.Ring { inner: max(policy.min_distance, outer / 2), outer }
    }
  }

  none
}

fn expect_as_modeled(world: World, policy: Policy, place: Point, outcome: geomask.Outcome) {
  home = model_district(world.districts, place) else {
    expect outcome is :withheld(:outside_districts)
    return
  }

  places =
    Set.of(world.background).filter(other => model_district(world.districts, other) == home).keys()
  ring = model_ring(places, place, policy) else {
    expect outcome is :withheld(:too_few_neighbors)
    return
  }

  room = List
    .filled_by(size * size, i => at(i % size, i / size))
    .filter(
      point => F64(ring.inner) <= distance(point, place) <= F64(ring.outer)
        and model_permits(world.districts, world.excluded, home, point)
    )
  :released(hiding) = outcome else {
    expect room.is_empty() and outcome is :withheld(:no_room)
    return
  }

  others = places.filter(other => other != place)
  expect room.has(hiding.position) and hiding.ring == ring
  expect hiding.district == world.districts[home].name
  expect hiding.distance == distance(place, hiding.position)
  expect hiding.within_reach == others.count(other => distance(other, place) <= F64(ring.outer))
  expect hiding.as_near
    == others.count(other => distance(other, hiding.position) <= hiding.distance)
  expect hiding.lookalikes == others.count(other => {
    gap = distance(other, hiding.position)
    gap <= F64(2 * ring.outer)
      and model_ring(places, other, policy) is some(own)
      and F64(own.inner) <= gap <= F64(own.outer)
  })
}

test "a first release agrees with the model" (seed: Int) {
  var rng = random.new(seed), memory = new_memory()
  world = random_world(edit rng)
  policy = random_policy(edit rng)
  sites = List.filled_by(6, i => Site { id: "{i}", place: random_point(edit rng) })
  result = release(world.atlas(), sites, policy, edit memory)
  for i, site in sites {
    expect_as_modeled(world, policy, site.place, result.report[i].outcome)
  }
}

test "a site has one position through releases on changing maps, with the memory saved between" (
  seed: Int,
) {
  var rng = random.new(seed), saved = new_memory().encode(), positions = Map<Text, Point>()
  var world = random_world(edit rng)
  sites = List.filled_by(12, i => Site { id: "{i}", place: random_point(edit rng) })
  for _ in 0..4 {
    world = World { ..random_world(edit rng), districts: world.districts }
    policy = random_policy(edit rng)
    var memory = Memory.decode(saved)
    points = release(world.atlas(), sites, policy, edit memory).points
    for point in points {
      expect positions.get_or_insert(point.id, point.position) == point.position
    }

    expect release(world.atlas(), sites.reversed(), policy, edit memory).points == points
    saved = memory.encode()
  }
}
