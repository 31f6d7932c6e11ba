// Moves sensitive places on a map by random distances that suit the local density, keeping them in
// their districts and out of lakes and other impossible places.
//
// Make an `Atlas` of the map, get a `Memory` from `new_memory` or `Memory.decode`, and call
// `release`.

pub module

// No map, site or policy can overflow a sum or put an index out of range.
must only panic explicitly

import ./geometry/grid
import ./geometry/plane
import ./geometry/polygon
import ./masking/atlas as atlases
import ./masking/land
import ./masking/memory as memories
import ./masking/placing
import ./masking/releasing
import ./masking/report
import ./masking/ring

// The map.
pub type Coordinate = plane.Coordinate
pub type Point = plane.Point
pub type Outline = polygon.Outline
pub type Polygon = polygon.Polygon
pub type District = land.District
pub type Atlas = atlases.Atlas

// What else a release needs.
pub type Site = placing.Site
pub type Distance = ring.Distance
pub type Floor = ring.Floor
pub type Grid = grid.Grid
pub type Policy = ring.Policy
pub type Memory = memories.Memory

// What it returns.
pub type Release = releasing.Release
pub type MovedPoint = releasing.MovedPoint
pub type Entry = report.Entry
pub type Outcome = report.Outcome
pub type Hiding = report.Hiding
pub type Ring = ring.Ring
pub type Reason = placing.Reason

// An empty memory with a new secret key. Use it for a dataset's first release alone, and decode the
// saved one for the others.
pub fn new_memory() -> Memory uses Random.bytes { memories.fresh() }

// Moves each site to a random position in the permitted part of its ring, or to the position that
// `memory` has for it, and withholds those that can't be placed. Save `memory` before you publish
// the points.
pub fn release(atlas: Atlas, sites: [Site], policy: Policy, edit memory: Memory) -> Release
    uses nothing {
  releasing.release(atlas, sites, policy, edit memory)
}
