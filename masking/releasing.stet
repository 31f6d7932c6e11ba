// A release of many sites: the points to publish, and the private report.

import json { Json }
import ../geometry/plane { Point }
import ./atlas { Atlas }
import ./lookalikes { Lookalikes }
import ./memory { Memory }
import ./placing { Site, is_allowed, place_site }
import ./report { Entry, describe }
import ./ring { Policy }

// A site as the public sees it.
pub data MovedPoint is Json { id: Text, position: Point }

// This isn't Json as a whole, so that the report can't be published along with the points by
// mistake.
pub data Release {
  // For publishing. They're sorted by id, since the sites' order may follow their places.
  points: List<MovedPoint>,
  report: List<Entry>,  // Private. It has an entry for each site, in the sites' order.
}

// The entry is about this site, and if it's released, then it's within all of the limits.
pub spec fn is_sound(atlas: Atlas, policy: Policy, site: Site, entry: Entry) -> Bool {
  entry.id == site.id
    and if entry.outcome is :released(hiding) {
      any district in 0..atlas.names.size {
        is_allowed(atlas, policy, site.place, district, hiding.ring, hiding.position)
      }
    }
}

pub fn release(atlas: Atlas, sites: [Site], policy: Policy, edit memory: Memory) -> Release {
  claim result.report.size == sites.size
    and every at, site in sites { is_sound(atlas, policy, site, result.report[at]) }
  claim is_permutation(result.points, result.report.filter_map(entry => published(entry)))
  claim memory.keeps_all_of(old memory)
  claim every entry in result.report { is_remembered(memory, entry) }

  remember_new_places(atlas, sites, policy, edit memory)

  var report = List<Entry>(), lookalikes = Lookalikes(atlas, policy)
  for done, site in sites {
    invariant report.size == done
    invariant every at in 0..done { is_sound(atlas, policy, sites[at], report[at]) }

    decision = place_site(atlas, policy, site, edit memory)
    report.push(describe(atlas, site, decision, edit lookalikes))
  }

  var points = report.filter_map(entry => published(entry))
  points.sort_by(point => point.id[..])
  Release { points, report }
}

// A remembered site brings its position to a new place before anything is drawn. Otherwise a new id
// that's listed earlier would give that place a second position.
fn remember_new_places(atlas: Atlas, sites: [Site], policy: Policy, edit memory: Memory) {
  claim memory.keeps_all_of(old memory)

  for site in sites {
    if memory.is_relocated(site.id, site.place) { _ = place_site(atlas, policy, site, edit memory) }
  }
}

spec fn is_remembered(memory: Memory, entry: Entry) -> Bool {
  if entry.outcome is :released(hiding) { memory.position_of(entry.id) == hiding.position }
}

fn published(entry: Entry) -> MovedPoint? {
  :released(hiding) = entry.outcome else return none
  MovedPoint { id: entry.id, position: hiding.position }
}
