// The points whose coordinates are both multiples of a number. A grid of 1 has every point.

import ./plane { Coordinate, Point, max_coordinate }

pub type Grid = Int where 1 <= it <= max_coordinate

pub spec fn is_on_grid(grid: Grid, point: Point) -> Bool {
  point.x % grid == 0 and point.y % grid == 0
}

pub fn grid_has(grid: Grid, point: Point) -> Bool {
  claim result == is_on_grid(grid, point)

  point.x % grid == 0 and point.y % grid == 0
}

// How many multiples there are from `from` up to `to`, which isn't included.
pub spec fn multiples_in(grid: Grid, from: Int, to: Int) -> Int {
  decreases max(to - from, 0)

  if to <= from { 0 } else { multiples_in(grid, from, to - 1) + Int((to - 1) % grid == 0) }
}

// The multiples of a grid along one axis, from `first` up.
pub type Lines { pub readonly grid: Grid, pub readonly first: Int, pub readonly count: Size }
  claim -max_coordinate <= @first and @first + (@count - 1) * @grid <= max_coordinate
  claim @first % @grid == 0

pub spec fn Lines.nth(self, rank: Int) -> Int {
  claim result % @grid == 0

  @first + rank * @grid
}

// Those from `low` to `high`, including both.
pub fn Lines.new(grid: Grid, low: Coordinate, high: Coordinate) -> Lines {
  claim result.grid == grid and low <= result.first < low + grid
  claim result.nth(result.count) > high
  claim result.count == multiples_in(grid, low, high + 1)
  claim every rank in 0..result.count {
    low <= result.nth(rank) <= high and multiples_in(grid, low, result.nth(rank)) == rank
  }

  claim result.count > 0 or every n: Coordinate { not (low <= n <= high and n % grid == 0) }

  first = low.round_up(grid)
  lines = Lines { grid, first, count: if first > high { 0 } else { (high - first) / grid + 1 } }
  proof multiples_up_to(lines, low, high + 1, lines.count)
  prove every rank in 0..lines.count { multiples_in(grid, low, lines.nth(rank)) == rank } by {
    multiples_up_to(lines, low, lines.nth(rank), rank)
  }

  lines
}

pub fn Lines.at(self, rank: Int) -> Coordinate {
  proved require 0 <= rank < @count
  claim result == @nth(rank)

  @first + rank * @grid
}

pub proof fn multiples_are_apart(grid: Grid, a: Int, b: Int) {
  claim if a < b < a + grid { a % grid != 0 or b % grid != 0 }
}

proof fn multiples_up_to(lines: Lines, low: Int, to: Int, rank: Int) {
  require low <= lines.first < low + lines.grid
  require rank >= 0, to <= lines.nth(rank), rank == 0 or lines.nth(rank - 1) < to
  claim multiples_in(lines.grid, low, to) == rank
  decreases max(to - low, 0)

  if to <= low { return }
  if rank > 0 and to - 1 == lines.nth(rank - 1) {
    multiples_up_to(lines, low, to - 1, rank - 1)
  } else {
    multiples_up_to(lines, low, to - 1, rank)
  }
}
