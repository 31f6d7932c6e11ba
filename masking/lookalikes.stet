// Counts the background places that could have been released at a position. Someone who knows the
// policy can rule out the others, however near they are: a village's rings are too small to reach a
// position that came from a lone farm's.

import ../geometry/plane { Point }
import ./atlas { Atlas }
import ./placing { Move }
import ./ring { Policy, Ring, size_ring }

// Nearby sites share most of their candidates, so each candidate's ring is sized once in a release.
pub type Lookalikes { atlas: read Atlas, policy: Policy, rings: Map<Point, Ring?> }

pub fn Lookalikes.new(atlas: Atlas, policy: Policy) -> Lookalikes {
  Lookalikes { atlas, policy, rings: Map() }
}

// How many other places have the new position in their own ring. It only looks twice as far from
// the position as the site's ring reaches, so it may count too few, but never too many.
pub fn Lookalikes.count(edit self, site: Point, move: Move) -> Size {
  crowd = @atlas.crowds[move.district]
  policy = @policy
  reach = min(2 * move.ring.outer, policy.max_distance)
  crowd.places_near(move.position, reach).count(place => {
    if place == site { return false }
    ring = @rings.get_or_insert_by(place, () => size_ring(crowd, place, policy))
    ring is some(around) and around.has(place, move.position)
  })
}
