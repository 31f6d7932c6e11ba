import ./memory { fresh }
import ../tests/maps { at, forest_atlas, rectangle }

const policy = Policy { neighbors: 8, min_distance: 5, max_distance: 400 }

// In the forest, its ring reaches its diagonal neighbors.
const nest = Site { id: "nest", place: Point { x: 500, y: 500 } }

fn decide(atlas: Atlas, limits: Policy, site: Site, edit sites_seen: Memory) -> Decision {
  var context = Context(atlas, limits)
  place_site(edit context, site, edit sites_seen)
}

fn moved(atlas: Atlas, site: Site, edit sites_seen: Memory) -> Move {
  :moved(move) = decide(atlas, policy, site, edit sites_seen) else panic("it can be placed")
  move
}

test "a site is withheld with its reason, and can be placed once that's gone" {
  var seen = fresh()
  abroad = Site { ..nest, place: at(1001, 500) }
  flooded = forest_atlas(100, [rectangle(300, 300, 700, 700)])
  expect decide(forest_atlas(100), policy, abroad, edit seen) == :withheld(:outside_districts)
  expect decide(forest_atlas(500), policy, nest, edit seen) == :withheld(:too_few_neighbors)
  expect decide(flooded, policy, nest, edit seen) == :withheld(:no_room)

  move = moved(forest_atlas(100), nest, edit seen)
  expect move.ring == Ring { inner: 71, outer: 142 } and not move.was_remembered
}

test "a site that's in an excluded area is moved out of it" {
  var seen = fresh()
  position = moved(forest_atlas(100, [rectangle(0, 0, 630, 1000)]), nest, edit seen).position
  expect position.x > 630
}

test "a site keeps its position under a new id, and when the background grows denser" {
  var seen = fresh()
  first = moved(forest_atlas(100), nest, edit seen)
  again = moved(forest_atlas(each(100, 20)), Site { ..nest, id: each("nest", "N-1") }, edit seen)
  expect again.position == first.position and again.was_remembered
  expect again.ring.outer == first.ring.outer
}

test "a site keeps its position when a new survey corrects its place" {
  var seen = fresh()
  first = moved(forest_atlas(100), nest, edit seen).position
  nearer = at(500 + (first.x - 500).sign(), 500 + (first.y - 500).sign())
  expect moved(forest_atlas(20), Site { ..nest, place: nearer }, edit seen).position == first
  expect moved(forest_atlas(20), Site { id: "N-1", place: nearer }, edit seen).position == first
}

test "a denser background withholds a site whose corrected place is beyond its first reach" {
  var seen = fresh()
  seen.remember(nest.id, nest.place, Placement { position: at(500, 600), reach: 142 })
  corrected = Site { ..nest, place: at(500, 450) }
  expect moved(forest_atlas(100), corrected, edit seen).ring.outer == 150
  expect decide(forest_atlas(20), policy, corrected, edit seen)
    == :withheld(:remembered_position_ruled_out)
}

test "a position that's ruled out is withheld and not drawn again, until it's allowed once more" {
  var seen = fresh()
  first = moved(forest_atlas(100), nest, edit seen).position
  pond = rectangle(first.x - 1, first.y - 1, first.x + 1, first.y + 1)
  (atlas, limits, site) = each(
    (forest_atlas(100, [pond]), policy, nest),
    (forest_atlas(250), policy, nest),
    (forest_atlas(100), Policy { ..policy, min_distance: 143 }, nest),
    (forest_atlas(20), Policy { ..policy, max_distance: 70 }, nest),
    (forest_atlas(100), policy, Site { ..nest, place: at(100, 100) }),
  )

  expect decide(atlas, limits, site, edit seen) == :withheld(:remembered_position_ruled_out)
  expect moved(forest_atlas(100), nest, edit seen).position == first
}

test "two copies of a memory draw the same position, and another memory doesn't" {
  var seen = fresh(), other = fresh()
  var backup = Memory.decode(seen.encode())
  first = moved(forest_atlas(100), nest, edit seen)
  expect moved(forest_atlas(100), nest, edit backup) == first
  expect moved(forest_atlas(100), nest, edit other) != first
}
