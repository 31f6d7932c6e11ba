// The lemmas about how a sweep numbers its points.

part of sweep

proof fn rank_is_in_range(sweep: Sweep, point: Point) {
  require sweep.has(point)
  claim 0 <= sweep.rank_of(point) < sweep.count_south_of(point.y + 1) <= sweep.total()

  row_count_grows(sweep, point.x + 1, sweep.window.east + 1, point.y)
}

proof fn ranks_differ(sweep: Sweep, a: Point, b: Point) {
  require sweep.has(a), sweep.has(b), a != b
  claim sweep.rank_of(a) != sweep.rank_of(b)

  (first, second) = if (a.y, a.x) < (b.y, b.x) { (a, b) } else { (b, a) }
  rank_is_in_range(sweep, first)
  if first.y < second.y {
    total_grows(sweep, first.y + 1, second.y)
  } else {
    row_count_grows(sweep, first.x + 1, second.x, first.y)
  }
}

// A stretch whose points of the grid are all alike adds all of them to the count, or none.
proof fn count_along(sweep: Sweep, from: Int, to: Int, y: Int, is_open: Bool) {
  spec grid = sweep.patch.grid

  require sweep.window.west <= from <= to
  require every x in from..to { sweep.has_at(x, y) == (is_open and x % grid == 0) }

  claim sweep.count_west_of(to, y)
    == sweep.count_west_of(from, y) + if is_open { multiples_in(grid, from, to) } else { 0 }

  decreases to - from

  if from < to { count_along(sweep, from, to - 1, y, is_open) }
}

proof fn empty_rows_count_none(sweep: Sweep, from: Int, to: Int) {
  require every point: Point { not (from <= point.y < to and sweep.has(point)) }
  claim if from <= to { sweep.count_south_of(to) == sweep.count_south_of(from) }
  decreases max(to - from, 0)

  if to <= from { return }
  empty_rows_count_none(sweep, from, to - 1)
}

// The rows that a sweep skips, just south of one of the grid's, have no points.
proof fn skipped_rows_count_none(sweep: Sweep, from: Int, to: Int) {
  spec grid = sweep.patch.grid

  require to % grid == 0, to - grid < from <= to

  claim sweep.count_south_of(to) == sweep.count_south_of(from)

  empty_rows_count_none(sweep, from, to)
}

proof fn row_count_grows(sweep: Sweep, from: Int, to: Int, y: Int) {
  require from <= to
  claim sweep.count_west_of(from, y) <= sweep.count_west_of(to, y)
  decreases to - from

  if from < to { row_count_grows(sweep, from, to - 1, y) }
}

proof fn total_grows(sweep: Sweep, from: Int, to: Int) {
  require from <= to
  claim sweep.count_south_of(from) <= sweep.count_south_of(to)
  decreases to - from

  if from < to { total_grows(sweep, from, to - 1) }
}

proof fn total_fits_window(sweep: Sweep, y: Int) {
  spec window = sweep.window

  claim sweep.count_south_of(y) <= max(window.east - window.west + 1, 0) * max(y - window.south, 0)

  decreases max(y - window.south, 0)

  if y > window.south { total_fits_window(sweep, y - 1) }
}
