// A made-up valley, in meters: two parishes, a lake with an island, two villages and scattered
// farms.

import geomask { District, Outline, Point, Polygon, Site }
import math { tau }
import random

pub data Valley {
  parishes: List<District>,
  lakes: List<Polygon>,
  homes: List<Point>,
  respondents: List<Site>,
}

fn at(x: F64, y: F64) -> Point { Point.nearest(x, y) else panic("the valley is on the map") }

fn outline(corners: [(Int, Int)]) -> Outline { corners.map(((x, y)) => Point { x, y }) }

fn shore(x: F64, y: F64, radius: F64) -> Outline {
  List.filled_by(60, i => {
    angle = tau * F64(i) / 60.0
    reach = radius * (1.0 + 0.15 * (3.0 * angle).sin() + 0.06 * (5.0 * angle).cos())
    at(x + reach * angle.cos(), y + 0.7 * reach * angle.sin())
  })
}

pub fn make() -> Valley {
  west = outline([(100, 300), (2900, 100), (2600, 1400), (3100, 2500), (2800, 3900), (300, 3700)])
  east = outline([(2900, 100), (5800, 400), (5900, 3600), (2800, 3900), (3100, 2500), (2600, 1400)])
  islet = shore(4400.0, 2700.0, 130.0)

  var rng = random.new(7)
  var homes =
    List.filled_by(350, _ => at(300.0 + 5450.0 * rng.float(), 400.0 + 3200.0 * rng.float()))
  for (x, y) in [(2450.0, 1100.0), (3900.0, 1650.0)] {
    for _ in 0..250 {
      homes.push(at(x + 230.0 * rng.normal(), y + 180.0 * rng.normal()))
    }
  }

  homes.retain(home => F64(home.x - 4400).hypot(F64(home.y - 2700) / 0.7) > 1150.0)
  var places = rng.sample(homes, 14)

  // One lives on the island, and one over the border.
  places.extend([at(4400.0, 2700.0), at(60.0, 2000.0)])

  Valley {
    parishes: [
      District { name: "Westcombe", parts: [Polygon { outline: west }] },
      District { name: "Eastmere", parts: [Polygon { outline: east }] },
    ],
    lakes: [Polygon { outline: shore(4400.0, 2700.0, 950.0), holes: [islet] }],
    homes,
    respondents: List.filled_by(places.size, i => Site {
      id: "R{(i + 1).zero_pad(2)}",
      place: places[i],
    }),
  }
}
