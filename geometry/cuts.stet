// The places along a row where something may change. A cut at x is just west of that x.

import ./dividing { may_divide }
import ./plane { Point }
import ./polygon { Edge, leftness }

// The points are in one row, from west to east, and no cut is between them.
pub spec fn is_uncut(cuts: [Int], a: Point, b: Point) -> Bool {
  a.y == b.y and a.x <= b.x and every cut in cuts { cut <= a.x or b.x < cut }
}

pub type Cuts { pub readonly xs: List<Int> }
  claim @xs.is_sorted()

pub fn Cuts.new(take xs: List<Int>) -> Cuts {
  claim every x in old xs { result.xs.has(x) }

  xs.sort()
  Cuts { xs }
}

// The first cut that's east of `x`, or `limit` if that comes first.
pub fn Cuts.after(self, x: Int, limit: Int) -> Int {
  proved require x < limit
  claim x < result <= limit
  claim every cut in @xs { cut <= x or result <= cut }

  at = @xs.partition_point(cut => cut <= x)
  if at < @xs.size { min(@xs[at], limit) } else { limit }
}

pub fn Cuts.at_edges(edges: [Edge], y: Int) -> Cuts {
  claim every a: Point {
    every b: Point {
      if a.y == y and is_uncut(result.xs, a, b) {
        every edge in edges { not may_divide(edge, a, b) }
      }
    }
  }

  var cuts = List<Int>()
  for done, edge in edges {
    invariant every a: Point {
      every b: Point {
        if a.y == y and is_uncut(cuts, a, b) {
          every seen in edges[..done] { not may_divide(seen, a, b) }
        }
      }
    }

    add_cuts(edge, y, edit cuts)
  }

  Cuts(cuts)
}

// Adds the cuts on either side of where an edge meets a row, or of each end if it runs along it.
fn add_cuts(edge: Edge, y: Int, edit cuts: List<Int>) {
  claim every cut in old cuts { cuts.has(cut) }
  claim every a: Point {
    every b: Point {
      if a.y == y and is_uncut(cuts, a, b) { not may_divide(edge, a, b) }
    }
  }

  Edge { from, to } = edge
  if y < min(from.y, to.y) or y > max(from.y, to.y) { return }
  if from.y == to.y {
    cuts.extend([from.x, from.x + 1, to.x, to.x + 1])
    return
  }

  x = from.x + ((to.x - from.x) * (y - from.y)).floor_div(to.y - from.y)
  prove every point: Point {
    if point.y == y and point.x != x {
      leftness(edge, point) != 0
        and (leftness(edge, point) > 0) == ((point.x < x) == (from.y < to.y))
    }
  }

  cuts.extend([x, x + 1])
}
