// The terms that a release's claims are written in. `before` and `after` are the memory on either
// side of the release. This file is only for proofs.

import ../geometry/plane { Point }
import ./atlas { Atlas }
import ./land { home_of }
import ./memory { Memory, placement_for, position_at }
import ./placing { Site, is_allowed, obstacle, ring_of }
import ./report { Entry, is_measured }
import ./ring { Policy }

// The entry is about this site, and if it's released, then it's within all of the limits and is
// measured rightly.
pub spec fn is_sound(atlas: Atlas, policy: Policy, site: Site, entry: Entry) -> Bool {
  entry.id == site.id
    and if entry.outcome is :released(hiding) {
      any district in 0..atlas.names.size {
        is_allowed(atlas, policy, site.place, district, hiding.ring, hiding.position)
          and (hiding.was_remembered
            or ring_of(atlas, policy, site.place, district, none) == hiding.ring)
          and is_measured(atlas, policy, district, site.place, hiding)
      }
    }
}

// If the site is released, then its id is remembered with that position. Its ring is the one that
// goes with what's remembered, and it could be released there again.
pub spec fn is_remembered(
  atlas: Atlas,
  policy: Policy,
  site: Site,
  entry: Entry,
  after: Memory,
) -> Bool {
  if entry.outcome is :released(hiding) {
    after.position_of(site.id) == hiding.position
      and home_of(atlas.land.districts, site.place) is some(district)
      and ring_of(atlas, policy, site.place, district, after.of_id(site.id)) == hiding.ring
      and obstacle(atlas, policy, site.place, after.of_id(site.id)) is none
  }
}

// If the site is withheld, then the reason is true of what was remembered before the release. A new
// id that's given twice may also be ruled out by the position that it has got since.
pub spec fn is_withheld_rightly(
  atlas: Atlas,
  policy: Policy,
  site: Site,
  entry: Entry,
  before: Memory,
  after: Memory,
) -> Bool {
  if entry.outcome is :withheld(reason) {
    obstacle(atlas, policy, site.place, placement_for(before, site.id, site.place)) == reason
      or (after.of_id(site.id) is some(placement)
        and obstacle(atlas, policy, site.place, placement) == reason)
  }
}

// The id is remembered just as one of the places that it's given at is.
pub spec fn is_renamed(sites: [Site], id: Str, memory: Memory) -> Bool {
  any site in sites {
    site.id == id
      and memory.of_place(site.place) is some(placement)
      and memory.of_id(id) == placement
  }
}

// An id is only remembered if it has been released, itself or under an earlier name.
pub spec fn remembers_only_released_ids(
  sites: [Site],
  report: [Entry],
  before: Memory,
  after: Memory,
) -> Bool {
  every id: Text {
    after.of_id(id) == before.of_id(id)
      or is_renamed(sites, id, after)
      or any entry in report { entry.id == id and entry.outcome is :released(_) }
  }
}

// So a new id isn't withheld for the sake of a place that the same release added.
pub spec fn new_places_are_allowed(
  atlas: Atlas,
  policy: Policy,
  before: Memory,
  after: Memory,
) -> Bool {
  every place: Point {
    after.of_place(place) == before.of_place(place)
      or (after.of_place(place) is some(placement)
        and obstacle(atlas, policy, place, placement) is none)
  }
}

// The id isn't given at any other place.
pub spec fn stays_at(sites: [Site], id: Str, place: Point) -> Bool {
  every site in sites { site.id != id or site.place == place }
}

// If the site is released, then its place has a position. A new id that's given at no other place
// is released at that one.
pub spec fn shares_its_place(
  sites: [Site],
  site: Site,
  entry: Entry,
  before: Memory,
  after: Memory,
) -> Bool {
  if entry.outcome is :released(hiding) {
    position_at(after, site.place) is some(shared)
      and if before.of_id(site.id) is none and stays_at(sites, site.id, site.place) {
        hiding.position == shared
      }
  }
}

// If the site is released, then it's flagged just when its place is remembered with another
// position.
pub spec fn is_flagged_rightly(site: Site, entry: Entry, after: Memory) -> Bool {
  if entry.outcome is :released(hiding) {
    position_at(after, site.place) is some(first)
      and hiding.place_has_other_position == (hiding.position != first)
  }
}

// A place is only remembered with a position at which one of its sites has been released.
pub spec fn remembers_only_released_places(
  sites: [Site],
  report: [Entry],
  before: Memory,
  after: Memory,
) -> Bool {
  every place: Point {
    after.of_place(place) == before.of_place(place) or any at in 0..min(sites.size, report.size) {
      sites[at].place == place
        and report[at].outcome is :released(hiding)
        and position_at(after, place) == hiding.position
    }
  }
}

// The site's id has a position already, which is allowed at the site's place.
pub spec fn brings_position(atlas: Atlas, policy: Policy, site: Site, before: Memory) -> Bool {
  before.of_id(site.id) is some(placement)
    and obstacle(atlas, policy, site.place, placement) is none
}

// The place has the position that it had before, or else one that a site has brought to it.
pub spec fn has_no_new_position(
  atlas: Atlas,
  policy: Policy,
  sites: [Site],
  place: Point,
  before: Memory,
  after: Memory,
) -> Bool {
  after.of_place(place) == before.of_place(place) or any site in sites {
    site.place == place
      and brings_position(atlas, policy, site, before)
      and position_at(after, place) == before.position_of(site.id)
  }
}
