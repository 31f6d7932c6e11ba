// Land where the parts of a district meet, or the holes of an excluded area.

import geomask {
  Atlas, District, Floor, Outcome, Point, Policy, Polygon, Site, new_memory, release,
}
import random
import ./model { at, random_mosaic, random_pieces, rectangle }
import ./release_model {
  History, World, random_floor, random_grid, random_point, random_policy, size,
}

// Its ring is from 15 to 30, and the island's only point of the grid is (120, 100).
const a = Site { id: "a", place: at(101, 98) }
const background: List<Point> = [at(110, 100), at(140, 100), at(-110, -100), at(-140, -100)]
const policy = Policy { neighbors: 1, min_distance: 15, max_distance: 200, grid: 10 }

const square = rectangle(-1000, -1000, 1000, 1000)
const island = rectangle(116, 96, 124, 104)

// A rectangle cut at x = 120.
fn halves(whole: Polygon) -> List<Polygon> {
  (low, high) = (whole.outline[0], whole.outline[2])
  [rectangle(low.x, low.y, 120, high.y), rectangle(120, low.y, high.x, high.y)]
}

// A rectangle cut at (120, 100), from the southwest round to the northwest.
fn quarters(whole: Polygon) -> List<Polygon> {
  whole.outline.map(corner => rectangle(corner.x, corner.y, 120, 100))
}

fn slanting_halves() -> List<Polygon> {
  (south, north) = (at(-980, -1000), at(1000, 980))
  [
    Polygon { outline: [south, at(1000, -1000), north] },
    Polygon { outline: [at(-1000, -1000), south, north, at(1000, 1000), at(-1000, 1000)] },
  ]
}

fn sea_around(islands: [Polygon]) -> Polygon {
  Polygon { ..square, holes: islands.map(hole => hole.outline) }
}

fn atlas_of(parts: [Polygon], islands: [Polygon]) -> Atlas {
  Atlas([District { name: "square", parts }], [sea_around(islands)], background)
}

fn first_outcome(atlas: Atlas) -> Outcome {
  var memory = new_memory()
  release(atlas, [a], policy, edit memory).report[0].outcome
}

fn expect_on_island(atlas: Atlas) {
  floor: Floor? = each(none, 1)
  is_remembered = each(false, true)
  var memory = new_memory()
  if is_remembered {
    _ = release(atlas_of([square], [island]), [a], policy, edit memory)
  }

  result = release(atlas, [a], Policy { ..policy, min_candidates: floor }, edit memory)
  expect result.report[0].outcome is :released(hiding)
    and hiding.position == at(120, 100)
    and hiding.was_remembered == is_remembered
}

test "a site is released where its district's parts meet" {
  expect_on_island(atlas_of(each(halves(square), quarters(square), slanting_halves()), [island]))
}

test "a site is released where an excluded area's holes meet" {
  expect_on_island(atlas_of(each([square], halves(square)), each(halves(island), quarters(island))))
}

test "a site isn't released where two districts meet" {
  districts = halves(square).map(part => District { name: "half", parts: [part] })
  expect first_outcome(Atlas(districts, [sea_around([island])], background)) == :withheld(:no_room)
}

test "a site isn't released where parts or holes leave some of the land around it uncovered" {
  apart = [halves(square)[0], rectangle(121, -1000, 1000, 1000)]
  (parts, holes) = (quarters(square), quarters(island))
  atlas = each(
    atlas_of(apart, [island]),
    atlas_of([parts[0], parts[1], parts[3]], [island]),
    atlas_of([square], [holes[0], holes[2]]),
  )

  expect first_outcome(atlas) == :withheld(:no_room)
}

test "a site isn't released where two excluded areas meet" {
  excluded = [sea_around([island])] + halves(island)
  atlas = Atlas([District { name: "square", parts: [square] }], excluded, background)
  expect first_outcome(atlas) == :withheld(:no_room)
}

test "a wood of squares has room on a grid that runs along their sides" {
  parts = List.filled_by(2500, i => {
    (x, y) = (i % 50 * 100, i / 50 * 100)
    rectangle(x, y, x + 100, y + 100)
  })

  var rng = random.new(1), memory = new_memory()
  trees = List.filled_by(2000, _ => at(rng.below(5001), rng.below(5001)))
  nests = List.filled_by(200, i => Site { id: "{i}", place: trees[i] })
  hundreds = Policy { neighbors: 20, min_distance: 100, max_distance: 1000, grid: 100 }
  atlas = Atlas([District { name: "wood", parts }], [], trees)
  points = release(atlas, nests, hundreds, edit memory).points
  expect points.size == 200
  expect points.all(point => 0 < point.position.x < 5000 and 0 < point.position.y < 5000)
}

fn random_job(edit rng: random.Rng) -> (List<Point>, List<Site>, Policy) {
  places = List.filled_by(60, _ => random_point(edit rng))
  sites = List.filled_by(8, i => Site { id: "{i}", place: places[i] })
  limits = random_policy(edit rng)
  (
    places,
    sites,
    Policy { ..limits, min_candidates: random_floor(edit rng), grid: random_grid(edit rng) },
  )
}

// So the draws are as even as they are on whole land, too.
test "however a district and an island are cut up, a memory gives the same points and report" (
  seed: Int,
) {
  var rng = random.new(seed), memory = new_memory()
  (places, sites, limits) = random_job(edit rng)
  (plot, islet) = (rectangle(1, 1, 12, 14), rectangle(3, 0, rng.between(5, 15), rng.between(4, 15)))
  whole = Atlas([District { name: "plot", parts: [plot] }], [sea_around([islet])], places)
  cut = Atlas(
    [District { name: "plot", parts: random_pieces(edit rng, plot) }],
    [sea_around(random_pieces(edit rng, islet))],
    places,
  )

  // The sites are new at first, and then remembered.
  var twin = copy memory
  for _ in 0..2 {
    expect release(cut, sites, limits, edit twin) == release(whole, sites, limits, edit memory)
  }
}

test "releases on changing mosaics agree with the model" (seed: Int) {
  var rng = random.new(seed), memory = new_memory(), history = History {}
  (places, sites, limits) = random_job(edit rng)
  for _ in 0..2 {
    (districts, excluded) = random_mosaic(edit rng, size)
    world = World { districts, excluded, background: places }
    history.expect_release(world, sites, limits, release(world.atlas(), sites, limits, edit memory))
  }
}
