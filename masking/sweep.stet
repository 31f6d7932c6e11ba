// Goes through all of the permitted points of a ring that are in a patch, a row at a time. That
// finds a sliver of land that random throws would miss, and tells it from no land at all.

part proofs/ranks

import ../geometry/cuts { Cuts, is_uncut }
import ../geometry/dividing { are_together, far_edge_divides_no_row, may_divide }
import ../geometry/grid { Lines, is_on_grid, multiples_are_apart, multiples_in }
import ../geometry/index { Index }
import ../geometry/plane {
  Bounds, Coordinate, Point, circle_is_in_square, max_coordinate, squared_gap,
}
import ../geometry/polygon { Edge }
import ./land { Land, both_are_permitted, is_permitted }
import ./patch { Patch, anywhere, is_in_patch }
import ./ring { Ring, is_in_ring }
import ./zone { same_zones_same_depth, share_zones }

const widest_row = 2 * max_coordinate + 1

pub type Sweep {
  land: read Land,
  district: Size,
  site: Point,
  ring: Ring,
  pub readonly patch: Patch,
  window: Bounds,
  edges: Index<Edge>,
}
  claim @district < @land.districts.size
  claim Bounds.around(@site, @ring.outer).encloses(@window) and @patch.bounds.encloses(@window)
  claim every point: Point {
    @window.has(point)
      or not (is_room(@land, @district, @site, @ring, point) and is_in_patch(@patch, point))
  }
  claim every a: Point {
    every b: Point {
      if are_together(@edges.items, @window, a, b) {
        is_permitted(@land.districts, @land.excluded.polygons(), @district, a)
          == is_permitted(@land.districts, @land.excluded.polygons(), @district, b)
      }
    }
  }

// The point is in the permitted part of the site's ring.
pub spec fn is_room(land: Land, district: Int, site: Point, ring: Ring, point: Point) -> Bool {
  is_in_ring(ring, site, point)
    and is_permitted(land.districts, land.excluded.polygons(), district, point)
}

pub spec fn Sweep.has(self, point: Point) -> Bool {
  is_room(@land, @district, @site, @ring, point) and is_in_patch(@patch, point)
}

spec fn Sweep.has_at(self, x: Int, y: Int) -> Bool {
  x.abs() <= max_coordinate and y.abs() <= max_coordinate and @has(Point { x, y })
}

// How many permitted points a row has to the west of `x`.
spec fn Sweep.count_west_of(self, x: Int, y: Int) -> Int {
  claim 0 <= result <= max(x - @window.west, 0)
  decreases max(x - @window.west, 0)

  if x <= @window.west { 0 } else { @count_west_of(x - 1, y) + Int(@has_at(x - 1, y)) }
}

// How many permitted points are in the rows to the south of `y`.
spec fn Sweep.count_south_of(self, y: Int) -> Int {
  claim 0 <= result <= max(y - @window.south, 0) * widest_row
  decreases max(y - @window.south, 0)

  if y <= @window.south {
    0
  } else {
    @count_south_of(y - 1) + @count_west_of(@window.east + 1, y - 1)
  }
}

// How many permitted points come before this one, going by rows from the south-west.
pub spec fn Sweep.rank_of(self, point: Point) -> Int {
  @count_south_of(point.y) + @count_west_of(point.x, point.y)
}

pub spec fn Sweep.total(self) -> Int { @count_south_of(@window.north + 1) }

pub fn Sweep.new(
  land: Land,
  district: Size,
  site: Point,
  ring: Ring,
  take patch: Patch = anywhere,
) -> Sweep {
  proved require district < land.districts.size
  claim result.patch == old patch
  claim every point: Point {
    result.has(point)
      == (is_room(land, district, site, ring, point) and is_in_patch(old patch, point))
  }

  prove every point: Point {
    if is_in_ring(ring, site, point) { Bounds.around(site, ring.outer).has(point) }
  } by {
    circle_is_in_square(site, ring.outer, point)
  }

  window = Bounds.around(site, ring.outer)
    .intersection(land.extent_of(district))
    .intersection(patch.bounds)
  edges = land.edges_near(window)
  prove every a: Point {
    every b: Point {
      if are_together(edges, window, a, b) {
        is_permitted(land.districts, land.excluded.polygons(), district, a)
          == is_permitted(land.districts, land.excluded.polygons(), district, b)
      }
    }
  } by {
    both_are_permitted(land.districts, land.excluded.polygons(), district, a, b)
  }

  Sweep { land, district, site, ring, patch, window, edges: Index(edges) }
}

// How many points of the ring are permitted, and are in the patch.
pub fn Sweep.count(self) -> Int {
  claim result == @total()
  claim 0 <= result <= @patch.bounds.area()
  claim every point: Point {
    if @has(point) { 0 <= @rank_of(point) < result }
  }

  prove every point: Point {
    if @has(point) { 0 <= @rank_of(point) < @total() }
  } by {
    rank_is_in_range(self, point)
  }

  proof total_fits_window(self, @window.north + 1)
  prove @window.area() <= @patch.bounds.area()

  // A site that's deep in an excluded area is common, and needs no look at the rows.
  if @edges.items.is_empty() and not @land.permits(@district, @window.middle()) {
    // With no edge in the window, its middle speaks for all of it.
    prove every point: Point {
      not @window.has(point) or are_together(@edges.items, @window, @window.middle(), point)
    }

    proof empty_rows_count_none(self, @window.south, @window.north + 1)
    return 0
  }

  rows = @rows()
  var count = 0
  for row in 0..rows.count {
    invariant count == @count_south_of(rows.nth(row))

    proof total_grows(self, rows.nth(row) + 1, @window.north + 1)
    count += @runs_in_row(rows.at(row)).sum(run => run.count)
  }

  count
}

// Each permitted point has one rank, so a rank that's drawn evenly favors none of them.
pub fn Sweep.point_at(self, rank: Int) -> Point {
  proved require 0 <= rank < @total()
  claim @has(result) and @rank_of(result) == rank
  claim every point: Point {
    if @has(point) and @rank_of(point) == rank { point == result }
  }

  rows = @rows()
  var left = rank
  for row in 0..rows.count {
    invariant 0 <= left == rank - @count_south_of(rows.nth(row))

    y = rows.at(row)
    runs = @runs_in_row(y)
    for done, run in runs {
      invariant 0 <= left == rank - @count_south_of(y) - runs[..done].sum(passed => passed.count)

      if left < run.count {
        found = Point { x: run.at(left), y }
        prove every point: Point {
          if @has(point) and point != found { @rank_of(point) != @rank_of(found) }
        } by {
          ranks_differ(self, point, found)
        }

        return found
      }

      left -= run.count
    }
  }

  never
}

// Only these rows have points of the grid.
fn Sweep.rows(self) -> Lines {
  claim @count_south_of(result.nth(0)) == 0
    and @count_south_of(result.nth(result.count)) == @total()
  claim every row in 0..result.count {
    @window.south <= result.nth(row) <= @window.north
      and @count_south_of(result.nth(row + 1)) == @count_south_of(result.nth(row) + 1)
  }

  rows = Lines(@patch.grid, @window.south, @window.north)
  proof skipped_rows_count_none(self, @window.south, rows.first)
  proof empty_rows_count_none(self, @window.north + 1, rows.nth(rows.count))
  prove every row in 0..rows.count {
    @count_south_of(rows.nth(row + 1)) == @count_south_of(rows.nth(row) + 1)
  } by {
    skipped_rows_count_none(self, rows.nth(row) + 1, rows.nth(row + 1))
  }

  rows
}

// A run is the grid's points from one cut up to the next. They're all alike, so the first speaks
// for them.
fn Sweep.runs_in_row(self, y: Int) -> List<Lines> {
  proved require @window.south <= y <= @window.north and y % @patch.grid == 0
  claim result.sum(run => run.count) == @count_west_of(@window.east + 1, y)
  claim 0 <= result.sum(run => run.count) <= widest_row
  claim every at, run in result {
    every rank in 0..run.count {
      x = run.nth(rank)
      @has_at(x, y) and @count_west_of(x, y) == result[..at].sum(passed => passed.count) + rank
    }
  }

  grid = @patch.grid
  end = @window.east + 1
  ring_cuts = @cut_at_rings(y)
  var edge_cuts: Cuts? = none, runs = List<Lines>(), from = @window.west
  while from.round_up(grid) < end {
    invariant runs.sum(run => run.count) == @count_west_of(from, y)
    decreases end - from

    start = Point { x: from.round_up(grid), y }
    (to, is_open) = @stretch_from(start, ring_cuts, edit edge_cuts)

    // All of the stretch's points of the grid are permitted if the first is, or else none.
    prove every x in from..to { @has_at(x, y) == (is_open and x % grid == 0) } by {
      multiples_are_apart(grid, x, start.x)
    }

    proof count_along(self, from, to, y, is_open)
    if is_open {
      run = Lines(grid, from, to - 1)
      prove every rank in 0..run.count {
        @has_at(run.nth(rank), y)
          and @count_west_of(run.nth(rank), y) == @count_west_of(from, y) + rank
      } by {
        count_along(self, from, run.nth(rank), y, true)
      }

      runs.push(run)
    }

    from = to
  }

  prove every x in from..end { not @has_at(x, y) } by {
    multiples_are_apart(grid, x, from.round_up(grid))
  }

  prove @count_west_of(end, y) == @count_west_of(from, y) by {
    if from <= end { count_along(self, from, end, y, false) }
  }

  runs
}

// Returns where the stretch of like points from `start` ends, and whether the sweep has them. An
// excluded area is passed in one step, whatever lines are inside it. So the row's `edge_cuts`, of
// which there may be very many, are only found once they're needed.
fn Sweep.stretch_from(self, start: Point, ring_cuts: Cuts, edit edge_cuts: Cuts?) -> (Int, Bool) {
  proved require @window.has(start) and is_on_grid(@patch.grid, start)
  proved require @are_ring_cuts(ring_cuts, start.y)
  proved require if edge_cuts is some(cuts) { @are_edge_cuts(cuts, start.y) }
  claim if edge_cuts is some(cuts) { @are_edge_cuts(cuts, start.y) }
  claim start.x < result.0 <= @window.east + 1
  claim every point: Point {
    if point.y == start.y and start.x <= point.x < result.0 and is_on_grid(@patch.grid, point) {
      @has(point) == result.1
    }
  }

  ring_cut = ring_cuts.after(start.x, @window.east + 1)
  prove every point: Point {
    if point.y == start.y and start.x <= point.x < ring_cut and is_on_grid(@patch.grid, point) {
      is_in_ring(@ring, @site, point) == is_in_ring(@ring, @site, start)
        and is_in_patch(@patch, point) == is_in_patch(@patch, start)
    }
  } by {
    prove is_uncut(ring_cuts.xs, start, point)

    // No ring divides the points, so both meet the floor or neither does.
    same_zones_same_depth(@patch.zones, start, point)
  }

  if not (@ring.has(@site, start) and @patch.has(start)) { return (ring_cut, false) }
  verdict = @land.judge(@district, start, :simplest)
  if verdict is :excluded(area) {
    return (min(@land.excluded.excluded_until(area, start), @window.east + 1), false)
  }

  cuts = edge_cuts.take() else @cut_at_edges(start.y)
  cut = cuts.after(start.x, ring_cut)
  edge_cuts = cuts
  (cut, verdict == :permitted)
}

spec fn Sweep.are_ring_cuts(self, cuts: Cuts, y: Int) -> Bool {
  every a: Point {
    every b: Point {
      if a.y == y and is_uncut(cuts.xs, a, b) {
        is_in_ring(@ring, @site, a) == is_in_ring(@ring, @site, b)
          and share_zones(@patch.zones, a, b)
      }
    }
  }
}

spec fn Sweep.are_edge_cuts(self, cuts: Cuts, y: Int) -> Bool {
  every a: Point {
    every b: Point {
      if a.y == y and @window.has(a) and @window.has(b) and is_uncut(cuts.xs, a, b) {
        are_together(@edges.items, @window, a, b)
      }
    }
  }
}

// Cuts a row wherever it meets the site's ring or one of the patch's.
fn Sweep.cut_at_rings(self, y: Coordinate) -> Cuts {
  claim @are_ring_cuts(result, y)

  var cuts = cuts_of_ring(@ring, @site, y)
  for done, zone in @patch.zones {
    invariant every a: Point {
      every b: Point {
        if a.y == y and is_uncut(cuts, a, b) {
          is_in_ring(@ring, @site, a) == is_in_ring(@ring, @site, b)
            and share_zones(@patch.zones[..done], a, b)
        }
      }
    }

    cuts.extend(cuts_of_ring(zone.ring, zone.center, y))
  }

  Cuts(cuts)
}

// Cuts a row wherever it meets an edge, whether that's a border, a shore or a seam.
fn Sweep.cut_at_edges(self, y: Coordinate) -> Cuts {
  claim @are_edge_cuts(result, y)

  row = Bounds { ..@window, south: y, north: y }
  cuts = Cuts.at_edges(@edges.near(row), y)
  prove every a: Point {
    every b: Point {
      if row.has(a) and row.has(b) and is_uncut(cuts.xs, a, b) {
        every edge in @edges.items { not may_divide(edge, a, b) }
      }
    }
  } by {
    prove every edge in @edges.items { not may_divide(edge, a, b) } by {
      if not edge.bounds().overlaps(row) { far_edge_divides_no_row(edge, row, a, b) }
    }
  }

  cuts
}

// The cuts where a row enters and leaves the ring.
fn cuts_of_ring(ring: Ring, site: Point, y: Coordinate) -> List<Int> {
  claim every a: Point {
    every b: Point {
      if a.y == y and is_uncut(result, a, b) {
        is_in_ring(ring, site, a) == is_in_ring(ring, site, b)
      }
    }
  }

  rise = y - site.y
  if rise.abs() > ring.outer { return [] }
  reach = (ring.outer * ring.outer - rise * rise).isqrt()
  prove every point: Point {
    if point.y == y {
      (squared_gap(site, point) <= ring.outer * ring.outer)
        == (site.x - reach <= point.x <= site.x + reach)
    }
  }

  if rise.abs() >= ring.inner { return [site.x - reach, site.x + reach + 1] }
  hole = (ring.inner * ring.inner - rise * rise - 1).isqrt()
  prove every point: Point {
    if point.y == y {
      (squared_gap(site, point) < ring.inner * ring.inner)
        == (site.x - hole <= point.x <= site.x + hole)
    }
  }

  [site.x - reach, site.x - hole, site.x + hole + 1, site.x + reach + 1]
}
