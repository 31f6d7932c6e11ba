// Land where the parts of a district meet, or the holes of an excluded area.

import geomask { Atlas, District, Floor, Point, Policy, Polygon, Site, new_memory, release }
import random
import ./island { a, background, island, island_atlas, sea_around, square, tens }
import ./maps { at, rectangle }
import ./random_maps {
  World, random_floor, random_grid, random_mosaic, random_pieces, random_point, random_policy,
  world_size,
}
import ./release_model { History }

// A rectangle cut at x = 120.
fn halves(whole: Polygon) -> List<Polygon> {
  (low, high) = (whole.outline[0], whole.outline[2])
  [rectangle(low.x, low.y, 120, high.y), rectangle(120, low.y, high.x, high.y)]
}

// A rectangle cut at (120, 100), from the southwest round to the northwest.
fn quarters(whole: Polygon) -> List<Polygon> {
  whole.outline.map(corner => rectangle(corner.x, corner.y, 120, 100))
}

fn slanting_halves() -> List<Polygon> {
  (south, north) = (at(-980, -1000), at(1000, 980))
  [
    Polygon { outline: [south, at(1000, -1000), north] },
    Polygon { outline: [at(-1000, -1000), south, north, at(1000, 1000), at(-1000, 1000)] },
  ]
}

fn expect_no_room(atlas: Atlas) {
  var memory = new_memory()
  expect release(atlas, [a], tens, edit memory).report[0].outcome == :withheld(:no_room)
}

fn expect_on_island(atlas: Atlas) {
  floor: Floor? = each(none, 1)
  is_remembered = each(false, true)
  var memory = new_memory()
  if is_remembered {
    _ = release(island_atlas([square], [island]), [a], tens, edit memory)
  }

  result = release(atlas, [a], Policy { ..tens, min_candidates: floor }, edit memory)
  expect result.report[0].outcome is :released(hiding)
    and hiding.position == at(120, 100)
    and hiding.was_remembered == is_remembered
}

test "a site is released where its district's parts meet" {
  expect_on_island(island_atlas(each(halves(square), quarters(square), slanting_halves()), [
    island,
  ]))
}

test "a site is released where an excluded area's holes meet" {
  expect_on_island(
    island_atlas(each([square], halves(square)), each(halves(island), quarters(island)))
  )
}

test "a site isn't released where two districts meet" {
  districts = halves(square).map(part => District { name: "half", parts: [part] })
  expect_no_room(Atlas(districts, [sea_around([island])], background))
}

test "a site isn't released where parts or holes leave some of the land around it uncovered" {
  apart = [halves(square)[0], rectangle(121, -1000, 1000, 1000)]
  (parts, holes) = (quarters(square), quarters(island))
  atlas = each(
    island_atlas(apart, [island]),
    island_atlas([parts[0], parts[1], parts[3]], [island]),
    island_atlas([square], [holes[0], holes[2]]),
  )

  expect_no_room(atlas)
}

test "a site isn't released where two excluded areas meet" {
  excluded = [sea_around([island])] + halves(island)
  atlas = Atlas([District { name: "square", parts: [square] }], excluded, background)
  expect_no_room(atlas)
}

test "the side of a district's hole is a border, until another part fills the hole" {
  plug = rectangle(120, 90, 130, 110)
  holed = Polygon { ..square, holes: [plug.outline] }
  expect_no_room(island_atlas([holed], [island]))
  expect_on_island(island_atlas([holed, plug], [island]))
}

test "a slit that one outline draws across its own land is a border" {
  slit = [at(-1000, -1000), at(120, -1000), at(120, 200), at(120, -1000)]
  expect_no_room(island_atlas([Polygon { outline: slit.list() + square.outline[1..] }], [island]))
}

test "another district's corner takes a point of a seam only if that district is listed first" {
  cut = District { name: "square", parts: halves(square) }
  triangle = Polygon { outline: [at(120, 100), at(130, 105), at(125, 110)] }
  other = District { name: "triangle", parts: [triangle] }
  expect_no_room(Atlas([other, cut], [sea_around([island])], background))
  expect_on_island(Atlas([cut, other], [sea_around([island])], background))
}

test "each excluded area has to leave a point free by its own holes" {
  whole = District { name: "square", parts: [square] }
  south_and_north = [rectangle(116, 96, 124, 100), rectangle(116, 100, 124, 104)]
  expect_on_island(
    Atlas([whole], [sea_around(halves(island)), sea_around(south_and_north)], background)
  )
  expect_no_room(Atlas([whole], halves(island).map(half => sea_around([half])), background))
}

test "a remembered position is ruled out while it's on a border, and is back once that's a seam" {
  var memory = new_memory()
  first = release(island_atlas([square], [island]), [a], tens, edit memory).report[0].outcome
  expect first is :released(hiding) and hiding.position == at(120, 100)
  saved = memory.encode()

  districts = halves(square).map(part => District { name: "half", parts: [part] })
  divided = Atlas(districts, [sea_around([island])], background)
  expect release(divided, [a], tens, edit memory).report[0].outcome
    == :withheld(:remembered_position_ruled_out)
  expect memory.encode() == saved

  last = release(island_atlas(halves(square), [island]), [a], tens, edit memory).report[0].outcome
  expect last is :released(hiding) and hiding.position == at(120, 100) and hiding.was_remembered
  expect memory.encode() == saved
}

test "a wood of squares has room on a grid that runs along their sides" {
  parts = List.filled_by(2500, i => {
    (x, y) = (i % 50 * 100, i / 50 * 100)
    rectangle(x, y, x + 100, y + 100)
  })

  var rng = random.new(1), memory = new_memory()
  trees = List.filled_by(2000, _ => at(rng.below(5001), rng.below(5001)))
  nests = List.filled_by(200, i => Site { id: "{i}", place: trees[i] })
  hundreds = Policy { neighbors: 20, min_distance: 100, max_distance: 1000, grid: 100 }
  atlas = Atlas([District { name: "wood", parts }], [], trees)
  points = release(atlas, nests, hundreds, edit memory).points
  expect points.size == 200
  expect points.all(point => 0 < point.position.x < 5000 and 0 < point.position.y < 5000)
}

fn random_job(edit rng: random.Rng) -> (List<Point>, List<Site>, Policy) {
  places = List.filled_by(60, _ => random_point(edit rng))
  sites = List.filled_by(8, i => Site { id: "{i}", place: places[i] })
  limits = random_policy(edit rng)
  (
    places,
    sites,
    Policy { ..limits, min_candidates: random_floor(edit rng), grid: random_grid(edit rng) },
  )
}

// So the draws are as even as they are on whole land, too.
test "however a district and an island are cut up, a memory gives the same points and report" (
  seed: Int,
) {
  var rng = random.new(seed), memory = new_memory()
  (places, sites, limits) = random_job(edit rng)
  (plot, islet) = (rectangle(1, 1, 12, 14), rectangle(3, 0, rng.between(5, 15), rng.between(4, 15)))
  whole = Atlas([District { name: "plot", parts: [plot] }], [sea_around([islet])], places)
  cut = Atlas(
    [District { name: "plot", parts: random_pieces(edit rng, plot) }],
    [sea_around(random_pieces(edit rng, islet))],
    places,
  )

  // The sites are new at first, and then remembered.
  var twin = copy memory
  for _ in 0..2 {
    expect release(cut, sites, limits, edit twin) == release(whole, sites, limits, edit memory)
  }
}

test "releases on changing mosaics agree with the model" (seed: Int) {
  var rng = random.new(seed), memory = new_memory(), history = History {}
  (places, sites, limits) = random_job(edit rng)
  for _ in 0..2 {
    (districts, excluded) = random_mosaic(edit rng, world_size)
    world = World { districts, excluded, background: places }
    history.expect_release(world, sites, limits, release(world.atlas(), sites, limits, edit memory))
  }
}
