// Goes through all of the permitted points of a ring, a row at a time. That finds a sliver of land
// that random throws would miss, and tells it from no land at all.

import ../geometry/index { Index }
import ../geometry/plane { Bounds, Point }
import ../geometry/polygon { Edge }
import ./land { Land }
import ./ring { Ring }

pub type Sweep {
  land: read Land,
  district: Size,
  site: Point,
  ring: Ring,
  window: Bounds,
  edges: Index<Edge>,
}

// Points side by side in a row, from `start` eastward.
data Run { start: Point, size: Int }

pub fn Sweep.new(land: Land, district: Size, site: Point, ring: Ring) -> Sweep {
  window = Bounds.around(site, ring.outer).intersection(land.extent_of(district))
  Sweep { land, district, site, ring, window, edges: Index(land.edges_near(window)) }
}

// How many points of the ring are permitted.
pub fn Sweep.count(self) -> Int {
  // A site that's deep in an excluded area is common, and needs no look at the rows.
  if @edges.items.is_empty() and not @land.permits(@district, @window.middle()) { return 0 }

  var count = 0
  for y in @window.south..=@window.north { count += @runs_in_row(y).sum(run => run.size) }
  count
}

// The permitted point that has `rank` others before it, going by rows from the south-west.
pub fn Sweep.point_at(self, rank: Int) -> Point {
  var left = rank
  for y in @window.south..=@window.north {
    for run in @runs_in_row(y) {
      if left < run.size { return Point { x: run.start.x + left, y } }
      left -= run.size
    }
  }

  panic("the rank is less than the count")
}

// Cuts a row wherever it meets an edge or one of the ring's circles. The points from one cut up to
// the next are all alike, so the first speaks for them.
fn Sweep.runs_in_row(self, y: Int) -> List<Run> {
  rise = y - @site.y
  row = Bounds { ..@window, south: y, north: y }
  reach = (@ring.outer * @ring.outer - rise * rise).isqrt()
  var cuts: List<Int> = [row.west, row.east + 1, @site.x - reach, @site.x + reach + 1]
  if rise.abs() < @ring.inner {
    hole = (@ring.inner * @ring.inner - rise * rise - 1).isqrt()
    cuts.extend([@site.x - hole, @site.x + hole + 1])
  }

  for edge in @edges.near(row) { cuts.extend(cuts_at(edge, y)) }
  cuts.retain(x => row.west <= x <= row.east + 1)
  cuts.sort()
  cuts.dedup()

  var runs = List<Run>()
  for at in 1..cuts.size {
    start = Point { x: cuts[at - 1], y }
    if @ring.has(@site, start) and @land.permits(@district, start) {
      runs.push(Run { start, size: cuts[at] - start.x })
    }
  }

  runs
}

// The cuts on either side of where an edge meets a row.
fn cuts_at(edge: Edge, y: Int) -> [Int; 2] {
  Edge { from, to } = edge
  if from.y == to.y { return [min(from.x, to.x), max(from.x, to.x) + 1] }
  x = from.x + ((to.x - from.x) * (y - from.y)).floor_div(to.y - from.y)
  [x, x + 1]
}
