// A release the size of a national survey, in meters: 20,000 sites, a million addresses, 400
// districts with 2,000 corners each, and 50,000 lakes. Its arguments may set a floor and a grid, as
// in `floor=25 grid=10`.

import geomask { Atlas, District, Floor, Grid, Memory, Point, Policy, Site }
import random
import ./shapes { anywhere, circle, point_near }
import ./timing { cpu_time }

const district_width = 20_000
const districts_across = 20
const width = district_width * districts_across

// How far the districts' borders and the lakes' shores wave in and out.
const ripple = 0.05

// A release may take this many times as long as its atlas. That's about a minute.
const slack = 25

fn near(town: Point, edit rng: random.Rng) -> Point {
  point_near(F64(town.x) + 500.0 * rng.normal(), F64(town.y) + 500.0 * rng.normal())
}

fn chosen_policy() -> Policy {
  var policy = Policy { neighbors: 50, min_distance: 25, max_distance: 10_000 }
  for arg in Env.args() {
    (name, value) = arg.cut('=')
    number = value?.to_int() else panic("a setting is a whole number")
    match name {
      "floor" => policy.min_candidates = Floor.of(number) else panic("the floor is at least 1")
      "grid" => policy.grid = Grid.of(number) else panic("the grid is out of range")
      else => panic("the settings are floor and grid")
    }
  }

  policy
}

fn main() {
  var rng = random.new(1)
  districts = List.filled_by(districts_across * districts_across, i => {
    center = Point {
      x: i % districts_across * district_width + district_width / 2,
      y: i / districts_across * district_width + district_width / 2,
    }

    District {
      name: "district {i}",
      parts: [circle(center, 0.6 * F64(district_width), 2000, ripple)],
    }
  })

  lakes = List.filled_by(
    50_000,
    i => circle(anywhere(width, edit rng), if i < 200 { 4000.0 } else { 200.0 }, 40, ripple),
  )
  towns = List.filled_by(300, _ => anywhere(width, edit rng))
  addresses = List.filled_by(1_000_000, i => if i % 4 == 0 {
    anywhere(width, edit rng)
  } else {
    near(towns[i % 299], edit rng)
  })

  sites = List.filled_by(20_000, i => Site { id: "{i}", place: addresses[i] })
  policy = chosen_policy()

  start = cpu_time()
  atlas = Atlas(districts, lakes, addresses)
  indexed = cpu_time()
  var memory = geomask.new_memory()
  first = geomask.release(atlas, sites, policy, edit memory)
  released = cpu_time()
  Console.print(
    "indexed in {indexed - start}, and released {first.points.size} of {sites.size} in {released - indexed}"
  )

  if released - indexed > (indexed - start) * slack {
    panic("the release took far longer than its atlas")
  }

  for entry in first.report {
    if policy.min_candidates is some(floor) and entry.outcome is :released(hiding) {
      if not (hiding.candidates is some(count) and count >= floor) {
        panic("a point is below the floor")
      }
    }
  }

  if policy.grid is some(grid)
      and first.points.any(point => point.position.x % grid != 0 or point.position.y % grid != 0) {
    panic("a point is off the grid")
  }

  var loaded = Memory.decode(memory.encode())
  second = geomask.release(atlas, sites, policy, edit loaded)
  if second.points != first.points { panic("the second release differs from the first") }

  // A higher floor or a coarser grid rightly withholds more.
  is_mild = (policy.min_candidates else 1) <= 25 and (policy.grid else 1) <= 10
  if is_mild and first.points.size < 18_000 { panic("too many sites were withheld") }
}
