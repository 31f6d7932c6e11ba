// The points and shapes that the benches make their maps from.

import geomask { Point, Polygon }
import math { tau }
import random

pub fn point_near(x: F64, y: F64) -> Point { Point.nearest(x, y) else panic("it's on the map") }

pub fn point_around(center: Point, radius: F64, angle: F64) -> Point {
  point_near(F64(center.x) + radius * angle.cos(), F64(center.y) + radius * angle.sin())
}

// A random point of the square that's this wide, and has its southwest corner at (0, 0).
pub fn anywhere(width: Int, edit rng: random.Rng) -> Point {
  Point { x: rng.below(width), y: rng.below(width) }
}

pub fn polygon(corners: [(Int, Int)]) -> Polygon {
  Polygon { outline: corners.map(((x, y)) => Point { x, y }) }
}

pub fn rectangle(west: Int, south: Int, east: Int, north: Int) -> Polygon {
  polygon([(west, south), (east, south), (east, north), (west, north)])
}

// Squares that fill a larger one, whose southwest corner is at (`start`, `start`).
pub fn tiles(across: Size, side: Int, start: Int = 0) -> List<Polygon> {
  List.filled_by(across * across, i => {
    (x, y) = (start + i % across * side, start + i / across * side)
    rectangle(x, y, x + side, y + side)
  })
}

// Its edge waves in and out by `ripple` times its radius.
pub fn circle(center: Point, radius: F64, corners: Size, ripple: F64 = 0.0) -> Polygon {
  Polygon {
    outline: List.filled_by(corners, i => {
      angle = tau * F64(i) / F64(corners)
      point_around(center, radius * (1.0 + ripple * (angle * 37.0).sin()), angle)
    }),
  }
}
