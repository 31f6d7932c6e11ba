// The private report. Its rings and distances would help to find the sites, so it isn't for
// publishing.

import json { Json }
import ../geometry/plane { Point, squared_gap }
import ./atlas { Atlas, crowd_of }
import ./candidates { candidates_at, count_candidates }
import ./context { Context }
import ./crowd { neighbors_within }
import ./lookalikes { count_lookalikes, lookalikes_among }
import ./memory { Memory }
import ./placing { Decision, Move, Reason, Site }
import ./ring { Policy, Ring }

// What became of one site.
pub data Entry is Json { id: Text, outcome: Outcome }

pub type Outcome = released(Hiding) | withheld(Reason)

// How well a released site is hidden. The counts are of background places in its district. Only
// `candidates` may include its own.
pub data Hiding {
  position: Point,
  district: Text,
  ring: Ring,
  distance: F64,  // How far the site moved.
  was_remembered: Bool,
  within_reach: Size,  // Places within the ring's outer radius.
  as_near: Size,       // Places at least as near to the position as the site is.
  lookalikes: Size,    // At least this many have the position in their own ring.

  // The first position that was released for this place is a different one, and the two could be
  // averaged. The default lets a report from before this field be read.
  place_has_other_position: Bool = false,

  // Under a floor, exactly how many places have the position in their own ring.
  candidates: Size? = none,
}

// The report names this district, and its counts are of that district's background.
pub spec fn is_measured(
  atlas: Atlas,
  policy: Policy,
  district: Int,
  place: Point,
  hiding: Hiding,
) -> Bool {
  places = crowd_of(atlas, district)
  moved = squared_gap(place, hiding.position)
  atlas.districts().get(district)?.name == hiding.district
    and hiding.within_reach == neighbors_within(places, place, hiding.ring.outer)
    and hiding.as_near
      == places.count(other => other != place and squared_gap(other, hiding.position) <= moved)
    and hiding.lookalikes == lookalikes_among(places, policy, place, hiding.ring, hiding.position)
    and match hiding.candidates {
      some(count) => policy.min_candidates is not none
        and count == candidates_at(atlas, policy, district, hiding.position)
      none => policy.min_candidates is none
    }
}

pub fn describe(edit context: Context, site: Site, decision: Decision, memory: Memory) -> Entry {
  proved require if decision is :moved(move) { move.district < context.atlas.crowds.size }
  claim result.id == site.id
  claim match decision {
    :moved(move) => result.outcome is :released(hiding)
      and hiding.position == move.position
      and hiding.ring == move.ring
      and hiding.was_remembered == move.was_remembered
      and hiding.place_has_other_position == memory.has_other_position(site.place, move.position)
      and is_measured(context.atlas, context.policy, move.district, site.place, hiding)
    :withheld(reason) => result.outcome is :withheld(given) and given == reason
  }

  outcome: Outcome = match decision {
    :moved(move) => :released(measure(edit context, site.place, move, memory))
    :withheld(reason) => :withheld(reason)
  }

  Entry { id: site.id, outcome }
}

fn measure(edit context: Context, place: Point, move: Move, memory: Memory) -> Hiding {
  proved require move.district < context.atlas.crowds.size

  lookalikes = count_lookalikes(edit context, place, move)
  candidates: Size? = if context.policy.min_candidates is none {
    none
  } else {
    count_candidates(edit context, move.district, move.position)
  }

  crowd = context.atlas.crowds[move.district]
  Hiding {
    position: move.position,
    district: context.atlas.names[move.district],
    ring: move.ring,
    distance: F64(place.squared_distance(move.position)).sqrt(),
    was_remembered: move.was_remembered,
    within_reach: crowd.count_within(place, move.ring.outer),
    as_near: crowd.count_as_near(place, move.position),
    lookalikes,
    place_has_other_position: memory.has_other_position(place, move.position),
    candidates,
  }
}
