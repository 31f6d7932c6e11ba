// A release of many sites: the points to publish, and the private report.

import json { Json }
import ../geometry/plane { Point }
import ./atlas { Atlas }
import ./context { Context }
import ./memory { Memory, has_position, position_at }
import ./placing { Site, place_site }
import ./report { Entry, describe }
import ./ring { Policy }
import ./rules {
  brings_position, has_no_new_position, is_flagged_rightly, is_remembered, is_renamed, is_sound,
  is_withheld_rightly, new_places_are_allowed, remembers_only_released_ids,
  remembers_only_released_places, shares_its_place,
}

// A site as the public sees it.
pub data MovedPoint is Json { id: Text, position: Point }

// This isn't Json as a whole, so that the report can't be published along with the points by
// mistake.
pub data Release {
  // For publishing. They're sorted by id, since the sites' order may follow their places.
  points: List<MovedPoint>,
  report: List<Entry>,  // Private. It has an entry for each site, in the sites' order.
}

pub fn release(atlas: Atlas, sites: [Site], policy: Policy, edit memory: Memory) -> Release {
  claim result.report.size == sites.size
    and every at, site in sites { is_sound(atlas, policy, site, result.report[at]) }
  claim is_permutation(result.points, result.report.filter_map(entry => published(entry)))
  claim every at in 1..result.points.size { result.points[at - 1].id <= result.points[at].id }

  // The memory keeps what it had, and gains just what's released or renamed.
  claim memory.keeps_all_of(old memory)
  claim remembers_only_released_ids(sites, result.report, old memory, memory)
  claim remembers_only_released_places(sites, result.report, old memory, memory)
  claim every at, site in sites {
    is_remembered(atlas, policy, site, result.report[at], memory)
  }

  // An id at a remembered place isn't drawn, in this release or any other.
  claim every site in sites {
    if position_at(old memory, site.place) is not none {
      memory.position_of(site.id) is some(position) and has_position(old memory, position)
    }
  }

  // A site that can be placed isn't withheld.
  claim new_places_are_allowed(atlas, policy, old memory, memory)
  claim every at, site in sites {
    is_withheld_rightly(atlas, policy, site, result.report[at], old memory, memory)
  }

  // A new id gets its place's position, and none is drawn for a place that a site brings one to.
  claim every at, site in sites {
    shares_its_place(sites, site, result.report[at], old memory, memory)
  }

  claim every site in sites {
    if brings_position(atlas, policy, site, old memory) {
      has_no_new_position(atlas, policy, sites, site.place, old memory, memory)
    }
  }

  // An entry is flagged exactly when it isn't at its place's position.
  claim every at, site in sites { is_flagged_rightly(site, result.report[at], memory) }

  var context = Context(atlas, policy)
  remember_new_places(edit context, sites, edit memory)
  remember_new_ids(sites, edit memory)
  spec recognized = memory

  // Each id at a remembered place has its position by now, and the loop only adds to the memory.
  prove every site in sites {
    if position_at(old memory, site.place) is not none {
      recognized.position_of(site.id) is some(position) and has_position(old memory, position)
    }
  }

  var report = List<Entry>()
  for done, site in sites {
    invariant report.size == done and memory.keeps_all_of(recognized)
    invariant every at in 0..done { is_sound(atlas, policy, sites[at], report[at]) }
    invariant every at in 0..done { is_remembered(atlas, policy, sites[at], report[at], memory) }
    invariant every at in 0..done {
      is_withheld_rightly(atlas, policy, sites[at], report[at], old memory, memory)
    }

    invariant remembers_only_released_ids(sites, report, old memory, memory)
    invariant remembers_only_released_places(sites, report, recognized, memory)
    invariant every at in 0..done {
      shares_its_place(sites, sites[at], report[at], old memory, memory)
    }

    // A place's position never changes, so a later site can't make an earlier flag wrong.
    invariant every at in 0..done { is_flagged_rightly(sites[at], report[at], memory) }
    invariant new_places_are_allowed(atlas, policy, old memory, memory)

    decision = place_site(edit context, site, edit memory)
    report.push(describe(edit context, site, decision, memory))
  }

  var points = report.filter_map(entry => published(entry))
  points.sort_by(point => point.id[..])
  Release { points, report }
}

// A remembered site brings its position to a new place before anything is drawn. Otherwise a new id
// that's listed earlier would give that place a second position.
fn remember_new_places(edit context: Context, sites: [Site], edit memory: Memory) {
  spec atlas = old context.atlas
  spec policy = old context.policy

  claim memory.keeps_all_of(old memory)
  claim every id: Text { memory.of_id(id) == (old memory).of_id(id) }
  claim new_places_are_allowed(atlas, policy, old memory, memory)
  claim every place: Point {
    has_no_new_position(atlas, policy, sites, place, old memory, memory)
  }

  claim every site in sites {
    if brings_position(atlas, policy, site, old memory) { memory.of_place(site.place) is not none }
  }

  for site in sites {
    if memory.is_relocated(site.id, site.place) { _ = place_site(edit context, site, edit memory) }
  }
}

// A new id at a remembered place is that site, renamed. It takes the position before anything is
// drawn, and even if it's then withheld. Otherwise it would be drawn afresh at any other place that
// it's given at, in this release or a later one.
fn remember_new_ids(sites: [Site], edit memory: Memory) {
  claim memory.keeps_all_of(old memory)
  claim every place: Point { memory.of_place(place) == (old memory).of_place(place) }
  claim every id: Text {
    memory.of_id(id) == (old memory).of_id(id) or is_renamed(sites, id, memory)
  }

  claim every site in sites {
    if memory.of_place(site.place) is not none { memory.of_id(site.id) is not none }
  }

  for site in sites { memory.recognize(site.id, site.place) }
}

fn published(entry: Entry) -> MovedPoint? {
  claim match entry.outcome {
    :released(hiding) =>
      result is some(point) and point.id == entry.id and point.position == hiding.position
    :withheld(_) => result is none
  }

  :released(hiding) = entry.outcome else return none
  MovedPoint { id: entry.id, position: hiding.position }
}
