// The lemmas that get from a release's claims to those in proved.stet.

part of proved

proof fn limits_prevent_harm(atlas: Atlas, policy: Policy, site: Site, entry: Entry) {
  require is_sound(atlas, policy, site, entry)
  claim if entry.outcome is :released(hiding) {
    moved_as_allowed(policy, site.place, hiding.position)
  }

  claim if entry.outcome is :released(hiding) {
    share_a_district(atlas.districts(), site.place, hiding.position)
  }
}

// At a seam between holes, some hole has the land in each direction.
proof fn excluded_land_is_apart(areas: [Polygon]) {
  claim every area in areas {
    every point: Point {
      every heading: Heading {
        excludes(area, point) or not lies_beside(area, point, heading)
      }
    }
  }
}

proof fn ring_hides_site(atlas: Atlas, policy: Policy, site: Site, entry: Entry, memory: Memory) {
  require is_sound(atlas, policy, site, entry), is_remembered(atlas, policy, site, entry, memory)
  claim if entry.outcome is :released(hiding) {
    is_hidden(atlas.districts(), background_of(atlas), policy, site.place, hiding)
  }

  :released(hiding) = entry.outcome else return
  district = home_of(atlas.districts(), site.place) else return
  places = crowd_of(atlas, district)
  usual = usual_ring(places, site.place, policy) else return
  more_reach_finds_no_fewer(places, site.place, usual.outer, 2 * hiding.ring.inner + 1)
  crowd_is_background(atlas, district, site.place, policy.neighbors, hiding.ring.outer)
  crowd_is_background(atlas, district, site.place, policy.neighbors, 2 * hiding.ring.inner + 1)
}

proof fn crowd_is_background(atlas: Atlas, district: Int, place: Point, count: Int, reach: Int) {
  require home_of(atlas.districts(), place) == district
  require neighbors_within(crowd_of(atlas, district), place, reach) >= count
  claim has_neighbors(atlas.districts(), background_of(atlas), place, count, reach)

  others = crowd_of(atlas, district)
    .filter(other => other != place and squared_gap(other, place) <= reach * reach)
  prove others.size >= count
  prove every other in others { others.count_of(other) == 1 }
  prove are_neighbors(atlas.districts(), background_of(atlas), place, others, reach)
}

proof fn floor_hides_site(atlas: Atlas, policy: Policy, site: Site, entry: Entry) {
  require is_sound(atlas, policy, site, entry)
  claim if entry.outcome is :released(hiding) and policy.min_candidates is some(floor) {
    has_origins(atlas, policy, hiding.position, floor)
  }

  :released(hiding) = entry.outcome else return
  district = home_of(atlas.districts(), site.place) else return
  places = crowd_of(atlas, district)
  origins = places.filter(place => could_be_at(places, policy, place, hiding.position))
  filter_adds_no_repeats(places, place => could_be_at(places, policy, place, hiding.position))
  prove every origin in origins {
    obstacle(atlas, policy, origin, none) is none
      and may_be_drawn(atlas, policy, origin, hiding.position)
  } by {
    candidate_may_be_drawn(atlas, policy, district, origin, hiding.position)
  }

  prove are_origins(atlas, policy, hiding.position, origins)
}

proof fn filter_adds_no_repeats(places: [Point], keep: fn(Point) -> Bool) {
  require has_no_repeats(places)
  claim every place in places.filter(keep) { places.filter(keep).count_of(place) == 1 }
}

proof fn candidate_may_be_drawn(
  atlas: Atlas,
  policy: Policy,
  district: Int,
  place: Point,
  position: Point,
) {
  require home_of(atlas.districts(), place) == district
  require could_be_at(crowd_of(atlas, district), policy, place, position)
  require any site: Point {
    any ring: Ring { is_allowed(atlas, policy, site, district, ring, position) }
  }

  claim may_be_drawn(atlas, policy, place, position)
  claim obstacle(atlas, policy, place, none) is none
}

proof fn floor_reasons_are_true(atlas: Atlas, policy: Policy) {
  claim every place: Point {
    every earlier: Placement? {
      if obstacle(atlas, policy, place, earlier) is some(reason)
          and reason is :too_few_candidates | :remembered_position_below_floor {
        policy.min_candidates is not none
          and if reason == :too_few_candidates {
            earlier is none
              and every position: Point { not may_be_drawn(atlas, policy, place, position) }
          }
      }
    }
  }
}

proof fn no_room_is_true(atlas: Atlas, policy: Policy) {
  claim every place: Point {
    every earlier: Placement? {
      if obstacle(atlas, policy, place, earlier) == :no_room {
        has_no_round_room(atlas, policy, place)
      }
    }
  }
}
