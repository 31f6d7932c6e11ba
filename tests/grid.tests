// Positions in round numbers, for two sites that mirror each other through (0, 0).

import geomask {
  Atlas, District, Floor, Grid, Memory, MovedPoint, Outcome, Point, Policy, Release, Ring, Site,
  new_memory, release,
}
import json
import sim
import tasks
import ./checks { expect_even, read_with }
import ./island { a, background, island, island_atlas, no_grid, square }
import ./maps { at, rectangle }

// Like `a`, it has the ring from 15 to 30.
const b = Site { id: "b", place: at(-101, -98) }

fn with_grid(grid: Int, floor: Floor? = none) -> Policy {
  Policy { ..no_grid, grid, min_candidates: floor }
}

fn open_land() -> Atlas {
  Atlas([District { name: "square", parts: [square] }], [], background)
}

fn islands() -> Atlas {
  island_atlas([square], [island, rectangle(-124, -104, -116, -96)])
}

const island_points: List<MovedPoint> = [
  MovedPoint { id: "a", position: at(120, 100) },
  MovedPoint { id: "b", position: at(-120, -100) },
]

fn first_release(atlas: Atlas, sites: [Site], policy: Policy) -> Release {
  var memory = new_memory()
  release(atlas, sites, policy, edit memory)
}

fn outcomes(result: Release) -> List<Outcome> { result.report.map(entry => entry.outcome) }

test "an island's one round point is found, and the report describes that point" {
  floor: Floor? = each(none, 1)
  result = first_release(islands(), [a, b], with_grid(each(10, 20), floor))
  expect result.points == island_points
  for i, outcome in outcomes(result) {
    :released(hiding) = outcome else panic("it can be placed")
    expect hiding.position == island_points[i].position
    expect hiding.ring == Ring { inner: 15, outer: 30 } and hiding.distance == F64(365).sqrt()
    expect (hiding.within_reach, hiding.as_near, hiding.lookalikes) == (1, 1, 1)
    expect hiding.candidates == if floor is none { none } else { 1 }
  }
}

test "a round position is remembered, under any grid that it's on, or none" {
  var memory = new_memory()
  _ = release(islands(), [a, b], with_grid(10), edit memory)
  var loaded = Memory.decode(memory.encode())
  again = release(
    islands(),
    [a, b],
    each(with_grid(10), with_grid(4), with_grid(20), no_grid),
    edit loaded,
  )
  expect again.points == island_points
  expect outcomes(again).all(outcome => outcome is :released(hiding) and hiding.was_remembered)
}

test "a remembered position that's off the grid is withheld, and is neither rounded nor drawn again" {
  var memory = new_memory()
  _ = release(islands(), [a, b], with_grid(10), edit memory)
  saved = memory.encode()

  // Only y is off a grid of 3, and only x is off one of 25.
  policy = with_grid(each(3, 7, 25), each(none, 9))
  expect outcomes(release(open_land(), [a, b], policy, edit memory))
    == List.filled(2, Outcome.withheld(:remembered_position_ruled_out))
  expect memory.encode() == saved

  expect outcomes(release(open_land(), [Site { ..a, id: "renamed" }], policy, edit memory))
    == [:withheld(:remembered_position_ruled_out)]
  expect release(open_land(), [a, b], with_grid(10), edit memory).points == island_points
}

test "on open land, new memories give each of a ring's round points about equally often" {
  atlas = open_land()
  var draws = List<Point>()
  for _ in 0..2000 {
    draws.extend(first_release(atlas, [a, b], with_grid(10)).points.map(point => point.position))
  }

  // Each ring has 20 such points.
  around_a = List
    .filled_by(49, i => at(70 + i % 7 * 10, 70 + i / 7 * 10))
    .filter(point => 15 * 15 <= point.squared_distance(a.place) <= 30 * 30)
  expect_even(draws, around_a + around_a.map(point => at(-point.x, -point.y)))
}

test "a grid needn't be a power of ten" {
  var positions = Set<Point>()
  for _ in 0..20 {
    points = first_release(open_land(), [a, b], with_grid(5)).points
    expect points.size == 2
    expect points.all(point => point.position.x % 5 == 0 and point.position.y % 5 == 0)
    positions.add(points[0].position)
  }

  expect positions.size > 1
}

test "a grid of 1 is the same as none" {
  var memory = new_memory()
  var twin = Memory.decode(memory.encode())
  atlas = each(open_land(), islands())
  expect release(atlas, [a, b], with_grid(1), edit memory)
    == release(atlas, [a, b], no_grid, edit twin)
  expect memory.encode() == twin.encode()
}

test "a site is judged at its exact place" {
  sites = [Site { id: "c", place: at(1003, 0) }, Site { id: "d", place: at(900, 900) }]
  expect outcomes(first_release(open_land(), sites, with_grid(10)))
    == [:withheld(:outside_districts), :withheld(:too_few_neighbors)]
}

test "a site with no permitted round point has no room, and is tried again" {
  // A grid of 29 only touches the islands' shores.
  (atlas, grid) = each((islands(), 29), (open_land(), 100), (open_land(), 1_000_000_000))
  var memory = new_memory()
  expect outcomes(release(atlas, [a, b], with_grid(grid, each(none, 1)), edit memory))
    == List.filled(2, Outcome.withheld(:no_room))
  expect release(islands(), [a, b], with_grid(10), edit memory).points == island_points
}

test "a floor is met at a round point, or the site is withheld" {
  // Both of the nearby places have (125, 100) in their rings.
  expect first_release(open_land(), [a], with_grid(25, 2)).points
    == [MovedPoint { id: "a", position: at(125, 100) }]

  // The ring's one point on this grid is (80, 80), which neither has.
  expect first_release(open_land(), [a], with_grid(80)).points.size == 1
  expect outcomes(first_release(open_land(), [a], with_grid(80, 1)))
    == [:withheld(:too_few_candidates)]
}

test "a grid that's out of range is refused, in code and from JSON" {
  grid = each(0, -10, 1_000_000_001)
  expect read_with(no_grid, [("grid", "{grid}")]) is none and Grid.of(grid) is none
  sim.allow_panics(1)
  expect tasks.isolated(() => with_grid(grid)) fails
}

test "a policy's JSON has a grid only if one is set, and that's a whole number" {
  expect json.decode<Policy>(`{"neighbors": 1, "min_distance": 15, "max_distance": 200}`) == no_grid
  expect json.encode(no_grid) == `{"neighbors":1,"min_distance":15,"max_distance":200}`
  expect read_with(no_grid, [("grid", "null")]) == no_grid
    and read_with(no_grid, [("grid", "2.5")]) is none

  grid = each(1, 10, 1_000_000_000)
  expect read_with(no_grid, [("grid", "{grid}")]) == with_grid(grid)
  expect json.decode<Policy>(json.encode(with_grid(grid))) == with_grid(grid)
}
