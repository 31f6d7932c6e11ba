// Counts the background places that could have been released at a position. Someone who knows the
// policy can rule out the others, however near they are: a village's rings are too small to reach a
// position that came from a lone farm's.

import ../geometry/plane { Point, squared_gap }
import ./atlas { crowd_of }
import ./context { Context }
import ./land { home_of }
import ./placing { Move }
import ./ring { Policy, Ring, could_be_at }

// How many other places have the new position in their own ring. It only looks twice as far from
// the position as the site's ring reaches, so it may count too few, but never too many.
pub spec fn lookalikes_among(
  places: [Point],
  policy: Policy,
  site: Point,
  ring: Ring,
  position: Point,
) -> Int {
  reach = min(2 * ring.outer, policy.max_distance)
  places
    .filter(place => squared_gap(place, position) <= reach * reach)
    .count(place => place != site and could_be_at(places, policy, place, position))
}

pub fn count_lookalikes(edit context: Context, site: Point, move: Move) -> Size {
  spec places = crowd_of(old context.atlas, move.district)

  proved require move.district < context.atlas.crowds.size
  claim result == lookalikes_among(places, context.policy, site, move.ring, move.position)

  reach = min(2 * move.ring.outer, context.policy.max_distance)
  near = context.atlas.crowds[move.district].places_near(move.position, reach)
  var count = 0
  for done, place in near {
    invariant count == near[..done].count(
      other => other != site and could_be_at(places, context.policy, other, move.position)
    )

    if place == site { continue }
    prove home_of(context.atlas.districts(), place) == move.district
    ring = context.ring_at(move.district, place)
    if ring is some(around) and around.has(place, move.position) { count += 1 }
  }

  count
}
