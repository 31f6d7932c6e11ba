// These use the package as its users do.

import geomask {
  Atlas, District, Entry, Memory, Outline, Point, Policy, Polygon, Site, new_memory, release,
}
import json
import random
import ./island { a, island, island_atlas, square, tens }
import ./maps { at, rectangle }
import ./random_maps { World, random_point, random_policy, random_world }
import ./release_model { History }

// A field with room for one position, at (1, 1). The other background sites are on its border.
fn tiny_atlas() -> Atlas {
  Atlas(
    [District { name: "field", parts: [rectangle(0, 0, 2, 2)] }],
    [],
    [at(0, 0), at(1, 0), at(2, 2)],
  )
}

const tiny_policy = Policy { neighbors: 1, min_distance: 1, max_distance: 9 }

test "the points have only ids and positions, in order of id, and the report has the rest" {
  var memory = new_memory()
  sites = [
    Site { id: "c", place: at(1, 0) },
    Site { id: "b", place: at(3, 0) },
    Site { id: "a", place: at(0, 1) },
  ]

  result = release(tiny_atlas(), sites, tiny_policy, edit memory)
  expect json.encode(result.points)
    == `[{"id":"a","position":{"x":1,"y":1}},{"id":"c","position":{"x":1,"y":1}}]`
  expect result.report.map(entry => json.encode(entry)) == [
    `{"id":"c","outcome":{"released":{"position":{"x":1,"y":1},"district":"field",`
      + `"ring":{"inner":1,"outer":2},"distance":1,"was_remembered":false,"within_reach":1,"as_near":0,"lookalikes":2,`
      + `"place_has_other_position":false}}}`,
    `{"id":"b","outcome":{"withheld":"outside_districts"}}`,
    `{"id":"a","outcome":{"released":{"position":{"x":1,"y":1},"district":"field",`
      + `"ring":{"inner":1,"outer":2},"distance":1,"was_remembered":false,"within_reach":2,"as_near":1,"lookalikes":3,`
      + `"place_has_other_position":false}}}`,
  ]
}

test "the report keeps the sites' order, and the points are sorted by the bytes of their ids" {
  var memory = new_memory()
  ids: List<Text> = ["é", "a", "B", "9", "10", "", "a"]
  sites = ids.map(id => Site { ..a, id })
  result = release(island_atlas([square], [island]), sites, tens, edit memory)
  expect result.report.map(entry => entry.id) == ids
  expect result.report.all(
    entry => entry.outcome is :released(hiding) and not hiding.place_has_other_position
  )
  expect result.points.map(point => point.id) == ["", "10", "9", "B", "a", "a", "é"]
  expect result.points.all(point => point.position == at(120, 100))
}

test "a report from before there were flags and floors can still be read" {
  entry = json.decode<Entry>(
    `{"id":"c","outcome":{"released":{"position":{"x":1,"y":1},"district":"field",`
      + `"ring":{"inner":1,"outer":1},"distance":1,"was_remembered":false,"within_reach":1,"as_near":0,"lookalikes":2}}}`
  )
  expect entry.outcome is :released(hiding) and not hiding.place_has_other_position
  expect entry.outcome is :released(hiding) and hiding.candidates is none
}

test "an empty map withholds everything, and no sites make an empty release" {
  var memory = new_memory()
  result = release(Atlas([], [], []), [Site { id: "a", place: at(0, 0) }], tiny_policy, edit memory)
  expect result.points == [] and result.report[0].outcome is :withheld(:outside_districts)
  expect release(tiny_atlas(), [], tiny_policy, edit memory).report.is_empty()
}

test "an outline or a policy that makes no sense can't be made" {
  expect Outline.of([at(0, 0), at(1, 1)]) is none
  expect json.try_decode<Policy>(`{"neighbors":1,"min_distance":5,"max_distance":10}`) is not none
  expect json.try_decode<Policy>(
    each(
      `{"neighbors":0,"min_distance":5,"max_distance":10}`,
      `{"neighbors":1,"min_distance":0,"max_distance":9}`,
      `{"neighbors":1,"min_distance":5,"max_distance":4}`,
      `{"neighbors":1,"min_distance":5,"max_distance":5}`,
    )
  ) is none
}

test "a first release agrees with the model" (seed: Int) {
  var rng = random.new(seed), memory = new_memory()
  world = random_world(edit rng)
  policy = random_policy(edit rng)
  sites = List.filled_by(6, i => Site { id: "{i}", place: random_point(edit rng) })
  result = release(world.atlas(), sites, policy, edit memory)
  var history = History {}
  history.expect_release(world, sites, policy, result)
}

test "a site has one position through releases on changing maps, with the memory saved between" (
  seed: Int,
) {
  var rng = random.new(seed), saved = new_memory().encode(), positions = Map<Text, Point>()
  var world = random_world(edit rng)
  sites = List.filled_by(12, i => Site { id: "{i}", place: random_point(edit rng) })
  for _ in 0..4 {
    world = World { ..random_world(edit rng), districts: world.districts }
    policy = random_policy(edit rng)
    var memory = Memory.decode(saved)
    points = release(world.atlas(), sites, policy, edit memory).points
    for point in points {
      expect positions.get_or_insert(point.id, point.position) == point.position
    }

    expect release(world.atlas(), sites.reversed(), policy, edit memory).points == points
    saved = memory.encode()
  }
}
