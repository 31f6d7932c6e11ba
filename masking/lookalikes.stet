// Counts the background places that could have been released at a position. Someone who knows the
// policy can rule out the others, however near they are: a village's rings are too small to reach a
// position that came from a lone farm's.

import ../geometry/plane { Point, squared_gap }
import ./atlas { Atlas, crowd_of }
import ./land { home_of }
import ./placing { Move }
import ./ring { Policy, Ring, could_be_at, size_ring, usual_ring }

// Nearby sites share most of their neighbors, so each neighbor's ring is sized once in a release.
pub type Lookalikes {
  pub readonly atlas: read Atlas,
  pub readonly policy: Policy,
  rings: Map<Point, Ring?>,
}
  claim every place, ring in @rings {
    home_of(@atlas.districts(), place) is some(district)
      and ring == usual_ring(crowd_of(@atlas, district), place, @policy)
  }

pub fn Lookalikes.new(atlas: Atlas, policy: Policy) -> Lookalikes {
  claim identical(result.atlas, atlas) and result.policy == policy

  Lookalikes { atlas, policy, rings: Map() }
}

// How many other places have the new position in their own ring. It only looks twice as far from
// the position as the site's ring reaches, so it may count too few, but never too many.
pub spec fn lookalikes_among(
  places: [Point],
  policy: Policy,
  site: Point,
  ring: Ring,
  position: Point,
) -> Int {
  reach = min(2 * ring.outer, policy.max_distance)
  places
    .filter(place => squared_gap(place, position) <= reach * reach)
    .count(place => place != site and could_be_at(places, policy, place, position))
}

pub fn Lookalikes.count(edit self, site: Point, move: Move) -> Size {
  spec places = crowd_of(old @atlas, move.district)

  proved require move.district < @atlas.crowds.size
  claim identical(@atlas, old @atlas) and @policy == old @policy
  claim result == lookalikes_among(places, @policy, site, move.ring, move.position)

  crowd = @atlas.crowds[move.district]
  policy = @policy
  reach = min(2 * move.ring.outer, policy.max_distance)
  near = crowd.places_near(move.position, reach)
  var count = 0
  for done, place in near {
    invariant count == near[..done].count(
      other => other != site and could_be_at(places, policy, other, move.position)
    )
    invariant every known, ring in @rings {
      home_of(@atlas.districts(), known) is some(district)
        and ring == usual_ring(crowd_of(@atlas, district), known, @policy)
    }

    if place == site { continue }
    prove home_of(@atlas.districts(), place) == move.district
    ring = @rings.get_or_insert_by(place, () => size_ring(crowd, place, policy))
    if ring is some(around) and around.has(place, move.position) { count += 1 }
  }

  count
}
