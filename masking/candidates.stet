// A position's candidates are the background places of its district that have it in their own ring.
// Someone who has the policy and the background can narrow a released point down to those.

import ../geometry/plane { Bounds, Point }
import ./atlas { Atlas, crowd_of }
import ./context { Context, rings_over }
import ./patch { Patch, is_in_patch }
import ./ring { Floor, Policy, grid_of, is_round }

pub spec fn candidates_at(atlas: Atlas, policy: Policy, district: Int, position: Point) -> Int {
  rings_over(crowd_of(atlas, district), policy, position)
}

// Without a floor, every position meets it.
pub spec fn meets_floor(atlas: Atlas, policy: Policy, district: Int, position: Point) -> Bool {
  if policy.min_candidates is some(floor) {
    candidates_at(atlas, policy, district, position) >= floor
  }
}

pub fn count_candidates(edit context: Context, district: Size, position: Point) -> Size {
  proved require district < context.atlas.crowds.size
  claim result == candidates_at(context.atlas, context.policy, district, position)

  context.zones_near(district, Bounds.at(position)).count(zone => zone.has(position))
}

// Without a floor, this sizes no rings.
pub fn has_enough_candidates(edit context: Context, district: Size, position: Point) -> Bool {
  proved require district < context.atlas.crowds.size
  claim result == meets_floor(context.atlas, context.policy, district, position)

  floor = context.policy.min_candidates else return true
  count_candidates(edit context, district, position) >= floor
}

// The points of `window` that are on the grid and meet the floor.
pub fn patch_above_floor(
  edit context: Context,
  district: Size,
  window: Bounds,
  floor: Floor,
) -> Patch {
  proved require district < context.atlas.crowds.size and context.policy.min_candidates == floor
  claim every point: Point {
    is_in_patch(result, point)
      == (window.has(point)
        and is_round(context.policy, point)
        and meets_floor(context.atlas, context.policy, district, point))
  }

  zones = context.zones_near(district, window)
  Patch { bounds: window, grid: grid_of(context.policy), zones, wanted: floor }
}
