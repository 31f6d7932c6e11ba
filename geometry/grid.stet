// The points whose coordinates are both multiples of a number. A grid of 1 has every point.

import ./plane { Coordinate, Point, max_coordinate }

pub type Grid = Int where 1 <= it <= max_coordinate

pub spec fn is_on_grid(grid: Grid, point: Point) -> Bool {
  point.x % grid == 0 and point.y % grid == 0
}

pub fn grid_has(grid: Grid, point: Point) -> Bool {
  claim result == is_on_grid(grid, point)

  point.x % grid == 0 and point.y % grid == 0
}

// The multiples of a grid along one axis, from `first` up.
pub type Lines { pub readonly grid: Grid, pub readonly first: Int, pub readonly count: Size }
  claim -max_coordinate <= @first and @first + (@count - 1) * @grid <= max_coordinate

// Those from `low` to `high`, including both.
pub fn Lines.new(grid: Grid, low: Coordinate, high: Coordinate) -> Lines {
  first = low.round_up(grid)
  Lines { grid, first, count: if first > high { 0 } else { (high - first) / grid + 1 } }
}

pub fn Lines.at(self, rank: Int) -> Coordinate {
  proved require 0 <= rank < @count

  @first + rank * @grid
}
