// The points of a rectangle that are on a grid and meet a floor. Hundreds of rings may cross a
// site's own, so it's divided into patches that only a few of them cross. Most of those can be
// dropped without a look at their points.

import ../geometry/grid { Grid, Lines, grid_has, is_on_grid }
import ../geometry/plane { Bounds, Point, max_coordinate }
import ./ring { is_in_ring }
import ./zone { Zone, depth_at }

// This only affects speed. A patch is divided until at most so many rings cross it.
const few_zones = 4

// The points of `bounds` that are on the grid, and in at least `wanted` of the zones.
pub data Patch { bounds: Bounds, grid: Grid = 1, zones: List<Zone> = [], wanted: Int = 0 }
  where wanted >= 0

pub const anywhere = Patch { bounds: Bounds.around(Point { x: 0, y: 0 }, max_coordinate) }

pub spec fn is_in_patch(patch: Patch, point: Point) -> Bool {
  patch.bounds.has(point)
    and is_on_grid(patch.grid, point)
    and depth_at(patch.zones, point) >= patch.wanted
}

pub fn Patch.has(self, point: Point) -> Bool {
  claim result == is_in_patch(self, point)

  @bounds.has(point) and grid_has(@grid, point) and @zones.count(zone => zone.has(point)) >= @wanted
}

// The part of this patch that's in `window`. It keeps only the rings that may cross that part.
pub fn Patch.within(self, window: Bounds) -> Patch {
  claim result.bounds == @bounds.intersection(window)
  claim every point: Point {
    is_in_patch(result, point) == (window.has(point) and is_in_patch(self, point))
  }

  bounds = @bounds.intersection(window)
  var zones = List<Zone>(), wanted = @wanted
  for done, zone in @zones {
    invariant every point: Point {
      if bounds.has(point) {
        depth_at(zones, point) - wanted == depth_at(@zones[..done], point) - @wanted
      }
    }

    if wanted == 0 { break }
    if zone.covers(bounds) { wanted -= 1 } else if not zone.misses(bounds) { zones.push(zone) }
  }

  if wanted == 0 { zones.clear() }
  Patch { bounds, grid: @grid, zones, wanted }
}

// How many of the patches have the point.
pub spec fn holders_of(patches: [Patch], point: Point) -> Int {
  patches.count(patch => is_in_patch(patch, point))
}

// Small patches with the same points of `zone` as this one. No point is in two of them, or a draw
// would favor it.
pub fn Patch.divide(self, zone: Zone) -> List<Patch> {
  claim every point: Point {
    if is_in_ring(zone.ring, zone.center, point) {
      holders_of(result, point) == Int(is_in_patch(self, point))
    }
  }

  claim result.sum(patch => patch.bounds.area()) <= @bounds.area()
  claim terminates
  decreases @bounds.area()

  if @zones.size < @wanted or zone.misses(@bounds) { return [] }
  if Lines(@grid, @bounds.west, @bounds.east).count == 0 { return [] }
  if Lines(@grid, @bounds.south, @bounds.north).count == 0 { return [] }
  if @zones.size <= few_zones { return [self] }
  (first, second) = @bounds.halves() else return [self]

  // allow(deep-input): each level halves a side, which can only be done 62 times in all.
  @within(first).divide(zone) + @within(second).divide(zone)
}
