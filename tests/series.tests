// Series of releases with one memory, against the model.

import geomask { District, Memory, Outcome, Policy, Site, new_memory, release }
import random
import ./maps { at, rectangle }
import ./random_maps {
  World, random_districts, random_floor, random_grid, random_point, random_policy, random_polygons,
  random_world, world_size,
}
import ./release_model { History }

// Makes several releases, and returns all that became of their sites. Only one thing changes
// between two releases, so that a remembered position is often still allowed. The ids and places
// are few and close together, so that ids meet, move and repeat. With `has_floors`, each release
// also has a floor of its own, or none, and likewise with `has_grids`.
fn expect_series_as_modeled(
  seed: Int,
  has_floors: Bool = false,
  has_grids: Bool = false,
) -> List<Outcome> {
  var rng = random.new(seed), saved = new_memory().encode(), history = History {}
  var world = random_world(edit rng), policy = random_policy(edit rng), outcomes = List<Outcome>()
  world.districts.push(District {
    name: "the rest",
    parts: [rectangle(0, 0, world_size - 1, world_size - 1)],
  })

  middle = random_point(edit rng)
  for round in 0..6 {
    sites = List.filled_by(5, _ => Site {
      id: "{rng.below(3 + 2 * round)}",
      place: at(middle.x + rng.below(3), middle.y + rng.below(3)),
    })

    if has_floors { policy.min_candidates = random_floor(edit rng) }
    if has_grids { policy.grid = random_grid(edit rng) }
    var memory = Memory.decode(saved)
    result = release(world.atlas(), sites, policy, edit memory)
    saved = memory.encode()
    history.expect_release(world, sites, policy, result)
    outcomes.extend(result.report.map(entry => entry.outcome))
    change_one_thing(edit world, edit policy, edit rng)
  }

  outcomes
}

fn change_one_thing(edit world: World, edit policy: Policy, edit rng: random.Rng) {
  match rng.below(7) {
    0 => world.background.extend(List.filled_by(80, _ => random_point(edit rng)))
    1 => world.background.truncate(world.background.size / 2)
    2 => world.excluded = random_polygons(edit rng, rng.below(3), world_size)
    3 => world.districts[0] = random_districts(edit rng, world_size)[0]
    4 => policy = random_policy(edit rng)
    5 => policy.max_distance = max(2 * policy.min_distance, policy.max_distance - 2)
    else => {}
  }
}

test "a series of releases agrees with the model" (seed: Int) { _ = expect_series_as_modeled(seed) }

test "a series of releases under changing floors agrees with the model" (seed: Int) {
  _ = expect_series_as_modeled(seed, has_floors: true)
}

test "a series of releases under changing grids agrees with the model" (
  seed: Int,
  has_floors: Bool,
) {
  _ = expect_series_as_modeled(seed, has_floors, has_grids: true)
}

fn kind(outcome: Outcome) -> Text {
  match outcome {
    :withheld(reason) => reason.name
    :released(hiding) if hiding.place_has_other_position => "flagged"
    :released(hiding) if not hiding.was_remembered => "drawn"
    :released(hiding) if hiding.ring.outer / 2 > hiding.ring.inner =>
      "remembered, in its first reach"
    :released(_) => "remembered"
  }
}

test "those series meet every kind of outcome" {
  set_time_limit(120s)

  // Floors and grids withhold more sites, so it takes more series to meet the rarer kinds of
  // release.
  (has_floors, has_grids, series, all_kinds) =
    each((false, false, 40, 8), (true, false, 80, 10), (true, true, 120, 10))
  var kinds = Map<Text, Int>()
  for seed in 0..series {
    for outcome in expect_series_as_modeled(seed, has_floors, has_grids) {
      kinds.increment(kind(outcome))
    }
  }

  expect kinds.size == all_kinds and kinds.values().all(count => count >= 5)
}
