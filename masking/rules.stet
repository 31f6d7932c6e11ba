// The terms that a release's claims are written in. `before` and `after` are the memory on either
// side of the release. This file is only for proofs.

import ../geometry/plane { Point }
import ./atlas { Atlas }
import ./land { home_of }
import ./memory { Memory, placement_for }
import ./placing { Site, is_allowed, obstacle, ring_of }
import ./report { Entry }
import ./ring { Policy }

// The entry is about this site, and if it's released, then it's within all of the limits.
pub spec fn is_sound(atlas: Atlas, policy: Policy, site: Site, entry: Entry) -> Bool {
  entry.id == site.id
    and if entry.outcome is :released(hiding) {
      any district in 0..atlas.names.size {
        is_allowed(atlas, policy, site.place, district, hiding.ring, hiding.position)
      }
    }
}

// If the site is released, then its id is remembered with that position. Its ring is the one that
// goes with what's remembered, and it could be released there again.
pub spec fn is_remembered(
  atlas: Atlas,
  policy: Policy,
  site: Site,
  entry: Entry,
  after: Memory,
) -> Bool {
  if entry.outcome is :released(hiding) {
    after.position_of(site.id) == hiding.position
      and home_of(atlas.land.districts, site.place) is some(district)
      and ring_of(atlas, policy, site.place, district, after.of_id(site.id)) == hiding.ring
      and obstacle(atlas, policy, site.place, after.of_id(site.id)) is none
  }
}

// If the site is withheld, then the reason is true of what was remembered before the release. A new
// id that's given twice may also be ruled out by the position that it has got since.
pub spec fn is_withheld_rightly(
  atlas: Atlas,
  policy: Policy,
  site: Site,
  entry: Entry,
  before: Memory,
  after: Memory,
) -> Bool {
  if entry.outcome is :withheld(reason) {
    obstacle(atlas, policy, site.place, placement_for(before, site.id, site.place)) == reason
      or (after.of_id(site.id) is some(placement)
        and obstacle(atlas, policy, site.place, placement) == reason)
  }
}

// An id is only remembered if it has been released.
pub spec fn remembers_only_released_ids(report: [Entry], before: Memory, after: Memory) -> Bool {
  every id: Text {
    after.of_id(id) == before.of_id(id)
      or any entry in report { entry.id == id and entry.outcome is :released(_) }
  }
}

// So a new id isn't withheld for the sake of a place that the same release added.
pub spec fn new_places_are_allowed(
  atlas: Atlas,
  policy: Policy,
  before: Memory,
  after: Memory,
) -> Bool {
  every place: Point {
    after.of_place(place) == before.of_place(place)
      or (after.of_place(place) is some(placement)
        and obstacle(atlas, policy, place, placement) is none)
  }
}
