// A floor on a position's candidates, in a hamlet that's small enough to work out by hand.

import geomask {
  Atlas, District, Entry, Memory, Outcome, Point, Policy, Polygon, Ring, Site, new_memory, release,
}
import json
import sim
import tasks
import ./checks { expect_even, read_with }
import ./maps { at, rectangle }

// Each house's ring is from 1 to 2, and the farm's is from 9 to 19.
const houses: List<Point> = [at(50, 50), at(52, 50), at(50, 52), at(52, 52)]
const house = at(50, 50)
const farm = at(70, 50)
const homes = houses + [farm]
const parish = District { name: "parish", parts: [rectangle(0, 0, 100, 100)] }

fn hamlet(excluded: [Polygon] = []) -> Atlas { Atlas([parish], excluded, homes) }

fn with_floor(floor: Int) -> Policy { Policy { ..no_floor, min_candidates: floor } }

const no_floor = Policy { neighbors: 2, min_distance: 1, max_distance: 40 }

// Releases a site at each place. Their ids are "a", "b" and so on.
fn outcomes(atlas: Atlas, places: [Point], policy: Policy, edit memory: Memory) -> List<Outcome> {
  sites = List.filled_by(places.size, i => Site { id: "abcde"[i..i + 1], place: places[i] })
  release(atlas, sites, policy, edit memory).report.map(entry => entry.outcome)
}

fn first_outcome(atlas: Atlas, place: Point, floor: Int) -> Outcome {
  var memory = new_memory()
  outcomes(atlas, [place], with_floor(floor), edit memory)[0]
}

fn is_at(outcome: Outcome, position: Point, candidates: Int?) -> Bool {
  outcome is :released(hiding) and hiding.position == position and hiding.candidates == candidates
}

// Expects that new memories put a site at just these positions, each about equally often. In these
// tests, (51, 51) has four candidates, and the others have three.
fn expect_spread(atlas: Atlas, place: Point, floor: Int, positions: [Point]) {
  draws = List.filled_by(100 * positions.size, _ => {
    :released(hiding) = first_outcome(atlas, place, floor) else panic("it can be placed")
    expect hiding.candidates == if hiding.position == at(51, 51) { 4 } else { 3 }
    hiding.position
  })

  expect_even(draws, positions)
}

// A memory that has "a" and the place (50, 50) at this position.
fn memory_of(position: Point, reach: Int) -> Memory {
  placement = "\{\"position\":\{\"x\":{position.x},\"y\":{position.y}},\"reach\":{reach}}"
  Memory.decode(
    `{"key":"AAECAwQFBgcICQoLDA0ODxAREhMUFRYXGBkaGxwdHh8=",`
      + `"by_id":{"a":`
      + placement
      + `},"by_place":[[{"x":50,"y":50},`
      + placement
      + `]]}`
  )
}

test "the one point that meets a floor is found, and a floor that none meets leaves no trace" {
  atlas = Atlas([parish], [], each(homes, homes + homes))
  var memory = new_memory()
  if each(false, true) {
    before = memory.encode()
    expect outcomes(atlas, homes, with_floor(5), edit memory)
      == List.filled(5, Outcome.withheld(:too_few_candidates))
    expect memory.encode() == before
  }

  found = outcomes(atlas, homes, with_floor(4), edit memory)
  for outcome in found[..4] {
    expect is_at(outcome, at(51, 51), 4)
    expect outcome is :released(hiding) and not hiding.was_remembered
  }

  expect found[4] == :withheld(:too_few_candidates)
}

test "the points that meet a floor are equally likely" {
  expect_spread(hamlet(), house, 3, [at(51, 50), at(52, 50), at(51, 51)])
  expect_spread(hamlet(), farm, 3, [at(51, 50), at(52, 50), at(52, 51), at(52, 52), at(53, 51)])
}

test "a site that isn't in the background has the same floor" {
  outcome = first_outcome(hamlet(), at(50, 49), 4)
  expect is_at(outcome, at(51, 51), 4) and outcome is :released(hiding) and hiding.lookalikes == 4
  expect first_outcome(hamlet(), at(51, 51), 4) == :withheld(:too_few_candidates)
}

test "an excluded point doesn't meet the floor, and having no room comes first" {
  pond = hamlet([Polygon { outline: [at(51, 51), at(51, 52), at(52, 52)] }])
  expect first_outcome(pond, house, 4) == :withheld(:too_few_candidates)
  expect_spread(pond, house, 3, [at(51, 50), at(52, 50)])

  lake = hamlet([rectangle(40, 40, 60, 60)])
  for floor in [3, 4] {
    expect first_outcome(lake, house, floor) == :withheld(:no_room)
  }
}

test "a place in another district isn't a candidate" {
  east = District { name: "east", parts: [rectangle(60, 0, 100, 100)] }
  expect_spread(Atlas([east, parish], [], homes), house, 3, [at(51, 51)])
}

test "a remembered position below the floor is withheld, and comes back with a lower one" {
  var memory = memory_of(at(50, 52), 2)
  both = [house, house]
  expect outcomes(hamlet(), both, with_floor(3), edit memory)
    == List.filled(2, Outcome.withheld(:remembered_position_below_floor))
  for policy in [with_floor(2), no_floor] {
    count = if policy == no_floor { none } else { 2 }
    expect outcomes(hamlet(), both, policy, edit memory)
      .all(outcome => is_at(outcome, at(50, 52), count))
  }

  expect outcomes(hamlet([rectangle(49, 51, 51, 53)]), both, with_floor(3), edit memory)
    == List.filled(2, Outcome.withheld(:remembered_position_ruled_out))
}

test "a remembered site's wider ring doesn't make its place a candidate" {
  var memory = memory_of(at(53, 51), 4)
  expect outcomes(hamlet(), [house], with_floor(3), edit memory)[0] is :released(hiding)
    and hiding.position == at(53, 51)
    and hiding.ring == Ring { inner: 1, outer: 4 }
    and hiding.candidates == 3
  expect outcomes(hamlet(), [house], with_floor(4), edit memory)
    == [:withheld(:remembered_position_below_floor)]
}

test "a position below the floor isn't brought to a new place" {
  var memory = memory_of(at(50, 52), 2)
  both = [at(52, 52), at(52, 52)]
  first = outcomes(hamlet(), both, with_floor(4), edit memory)
  expect first[0] == :withheld(:remembered_position_below_floor) and is_at(first[1], at(51, 51), 4)

  second = outcomes(hamlet(), both, no_floor, edit memory)
  expect second[0] is :released(hiding)
    and hiding.position == at(50, 52)
    and hiding.place_has_other_position
  expect is_at(second[1], at(51, 51), none)
}

test "the report's JSON has the candidates, a distant farm among them, and the points' has not" {
  var memory = memory_of(at(51, 50), 2)
  result = release(hamlet(), [Site { id: "a", place: house }], with_floor(3), edit memory)
  expect json.encode(result.points) == `[{"id":"a","position":{"x":51,"y":50}}]`

  text = json.encode(result.report[0])
  expect text.ends_with(`"lookalikes":1,"place_has_other_position":false,"candidates":3}}}`)
  expect json.decode<Entry>(text) == result.report[0]
}

test "the highest floor withholds a site" {
  expect first_outcome(hamlet(), house, Int.max_value()) == :withheld(:too_few_candidates)
}

test "a floor under 1 is refused, in code and from JSON" {
  floor = each(0, -1)
  expect read_with(no_floor, [("min_candidates", "{floor}")]) is none
  sim.allow_panics(1)
  expect tasks.isolated(() => with_floor(floor)) fails
}

test "a policy's JSON has a floor only if one is set, and that's a whole number" {
  expect json.decode<Policy>(`{"neighbors": 2, "min_distance": 1, "max_distance": 40}`) == no_floor
  expect json.encode(no_floor) == `{"neighbors":2,"min_distance":1,"max_distance":40}`
  expect read_with(no_floor, [("min_candidates", "1")]) == with_floor(1)
    and read_with(no_floor, [("min_candidates", "null")]) == no_floor
    and read_with(no_floor, [("min_candidates", "2.5")]) is none
  expect json.decode<Policy>(json.encode(with_floor(3))) == with_floor(3)
}
