// Draws a position from the permitted part of a ring, with each point of it equally likely.

import ../geometry/grid { Lines }
import ../geometry/plane { Bounds, Point, circle_is_in_square }
import ./dice { Dice }
import ./land { Land }
import ./patch { Patch, anywhere, holders_of, is_in_patch }
import ./ring { Ring, is_in_ring }
import ./sweep { Sweep, is_room }
import ./zone { Zone }

// This only affects speed. If so many throws miss, the ring is swept for whatever room it has.
const throws = 200

// Only the points of `patch` are drawn. Returns none only if no permitted point of the ring is one.
pub fn draw(
  land: Land,
  district: Size,
  site: Point,
  ring: Ring,
  edit dice: Dice,
  patch: Patch = anywhere,
) -> Point? {
  proved require district < land.districts.size
  claim match result {
    some(position) => is_room(land, district, site, ring, position) and is_in_patch(patch, position)
    none => every point: Point {
      not (is_room(land, district, site, ring, point) and is_in_patch(patch, point))
    }
  }

  square = Bounds.around(site, ring.outer)
  prove every point: Point {
    if is_in_ring(ring, site, point) { square.has(point) }
  } by {
    circle_is_in_square(site, ring.outer, point)
  }

  columns = Lines(patch.grid, square.west, square.east)
  rows = Lines(patch.grid, square.south, square.north)
  if columns.count == 0 or rows.count == 0 { return none }
  for _ in 0..throws {
    position = Point {
      x: columns.at(dice.below(columns.count)),
      y: rows.at(dice.below(rows.count)),
    }

    if ring.has(site, position) and patch.has(position) and land.permits(district, position) {
      return position
    }
  }

  // There may be a great many patches, so their sweeps aren't kept.
  patches = patch.divide(Zone { center: site, ring })
  var counts = List<Int>(), room = 0
  for done, small in patches {
    invariant counts.size == done and room == counts.sum()
    invariant 0 <= room <= patches[..done].sum(passed => passed.bounds.area())
    invariant every at, count in counts {
      0 <= count == Sweep(land, district, site, ring, patches[at]).total()
    }

    invariant every point: Point {
      if room == 0 and is_room(land, district, site, ring, point) {
        holders_of(patches[..done], point) == 0
      }
    }

    count = Sweep(land, district, site, ring, small).count()
    counts.push(count)
    room += count
  }

  if room == 0 { return none }
  (at, rank) = locate(counts, dice.below(room))
  Sweep(land, district, site, ring, patches[at]).point_at(rank)
}

// Several sweeps' points are numbered one sweep after another. Returns the sweep that has a number,
// and the point's rank there.
fn locate(counts: [Int], number: Int) -> (Size, Int) {
  proved require 0 <= number < counts.sum() and every count in counts { count >= 0 }
  claim result.0 < counts.size and 0 <= result.1 < counts[result.0]
  claim counts[..result.0].sum() + result.1 == number

  var left = number
  for at, count in counts {
    if left < count { return (at, left) }
    left -= count
  }

  never
}
