// Decides what becomes of one site: where it's released, or why it's withheld.

import ../geometry/grid { grid_has }
import ../geometry/plane { Bounds, Point, circle_is_in_square }
import ../geometry/polygon { side_of }
import ./atlas { Atlas }
import ./candidates { Candidates, meets_floor }
import ./crowd { neighbors_within }
import ./draw { draw }
import ./land { belongs_to, home_of, is_permitted }
import ./memory { Memory, Placement, placement_for }
import ./patch { Patch, anywhere }
import ./ring {
  Policy, Ring, grid_of, is_in_ring, is_round, more_reach_finds_no_fewer, size_ring, usual_ring,
}
import ./sweep { is_room }

// A sensitive site at its true place. The id is published, and has to name the same site in every
// release.
pub data Site { id: Text, place: Point }

pub table Reason                  | explanation: Str {
  outside_districts               | "it's in none of the districts"
  too_few_neighbors               | "its district has too few background sites within max_distance"
  no_room                         | "no point of its ring is in its district, outside the excluded areas and on the grid, if there is one"
  remembered_position_ruled_out   | "the position that it was released at before is no longer allowed"
  too_few_candidates              | "no permitted point of its ring has min_candidates candidates"
  remembered_position_below_floor | "the position that it was released at before has fewer than min_candidates candidates"
}

pub data Move { district: Size, ring: Ring, position: Point, was_remembered: Bool }

fn Move.placement(self) -> Placement { Placement { position: @position, reach: @ring.outer } }

pub type Decision = moved(Move) | withheld(Reason)

// All of the limits on a site's move.
pub spec fn is_allowed(
  atlas: Atlas,
  policy: Policy,
  place: Point,
  district: Int,
  ring: Ring,
  position: Point,
) -> Bool {
  is_in_ring(ring, place, position)
    and policy.min_distance <= ring.inner
    and 2 * ring.inner <= ring.outer <= policy.max_distance
    and belongs_to(atlas.land.districts, district, place)
    and is_permitted(atlas.land.districts, atlas.land.excluded.polygons, district, position)
    and neighbors_within(atlas.crowds[district].places(), place, ring.outer) >= policy.neighbors
    and is_round(policy, position)
    and meets_floor(atlas, policy, district, position)
}

// The ring of a site in this district, given the placement that's remembered for it, if any.
pub spec fn ring_of(
  atlas: Atlas,
  policy: Policy,
  place: Point,
  district: Int,
  earlier: Placement?,
) -> Ring? {
  usual = try usual_ring((try atlas.crowds.get(district)).places(), place, policy)
  placement = earlier else return usual
  Ring { ..usual, outer: placement.reach.clamp(usual.outer, policy.max_distance) }
}

// Why a site can't be released, or none if it can.
pub spec fn obstacle(atlas: Atlas, policy: Policy, place: Point, earlier: Placement?) -> Reason? {
  opaque

  district = home_of(atlas.land.districts, place) else return :outside_districts
  ring = ring_of(atlas, policy, place, district, earlier) else return :too_few_neighbors
  if earlier is some(placement) {
    if not (is_room(atlas.land, district, place, ring, placement.position)
        and is_round(policy, placement.position)) {
      :remembered_position_ruled_out
    } else if not meets_floor(atlas, policy, district, placement.position) {
      :remembered_position_below_floor
    } else {
      none
    }
  } else {
    if any point: Point {
      is_room(atlas.land, district, place, ring, point)
        and is_round(policy, point)
        and meets_floor(atlas, policy, district, point)
    } {
      none
    } else if any point: Point {
      is_room(atlas.land, district, place, ring, point) and is_round(policy, point)
    } {
      :too_few_candidates
    } else {
      :no_room
    }
  }
}

pub fn place_site(
  atlas: Atlas,
  policy: Policy,
  site: Site,
  edit memory: Memory,
  edit candidates: Candidates,
) -> Decision {
  spec earlier = placement_for(old memory, site.id, site.place)

  proved require candidates.is_for(atlas, policy)
  claim candidates.is_for(atlas, policy)

  claim match result {
    :moved(move) => obstacle(atlas, policy, site.place, earlier) is none
      and ring_of(atlas, policy, site.place, move.district, earlier) == move.ring
    :withheld(reason) => obstacle(atlas, policy, site.place, earlier) == reason
  }

  claim memory.keeps_all_of(old memory)
  claim if result is :moved(move) {
    is_allowed(atlas, policy, site.place, move.district, move.ring, move.position)
      and memory.of_id(site.id) is some(kept)
      and kept.position == move.position
      and memory.of_place(site.place) is not none
      and move.was_remembered == (earlier is not none)
  } else {
    identical(memory, old memory)
  }

  claim if result is :moved(move) and earlier is some(placement) {
    move.position == placement.position
  }

  claim if result is :moved(move) and (old memory).of_place(site.place) is none {
    memory.of_place(site.place)?.position == move.position
  }

  // Nothing else is remembered, and what's remembered lets the site be released again.
  claim every id: Text { id == site.id or memory.of_id(id) == (old memory).of_id(id) }
  claim every place: Point {
    place == site.place or memory.of_place(place) == (old memory).of_place(place)
  }

  claim if result is :moved(move) {
    memory.of_id(site.id) == ((old memory).of_id(site.id) else move.placement())
      and memory.of_place(site.place) == ((old memory).of_place(site.place) else move.placement())
      and obstacle(atlas, policy, site.place, move.placement()) is none
  }

  claim (result == :withheld(:outside_districts))
    == every district in atlas.land.districts { side_of(district.parts, site.place) == :outside }
  claim every district in 0..atlas.crowds.size {
    if belongs_to(atlas.land.districts, district, site.place) {
      (result == :withheld(:too_few_neighbors))
        == (neighbors_within(atlas.crowds[district].places(), site.place, policy.max_distance)
          < policy.neighbors)
    }
  }

  district = atlas.land.district_of(site.place) else return :withheld(:outside_districts)
  sized =
    size_ring(atlas.crowds[district], site.place, policy) else return :withheld(:too_few_neighbors)

  grid = grid_of(policy)
  move = if memory.recall(site.id, site.place) is some(placement) {
    // If the background has grown denser, the ring keeps its old reach. The site is no worse hidden
    // for that.
    ring = Ring { ..sized, outer: max(sized.outer, min(placement.reach, policy.max_distance)) }

    // A wider ring still has enough neighbors within reach.
    proof more_reach_finds_no_fewer(
      atlas.crowds[district].places(),
      site.place,
      sized.outer,
      ring.outer,
    )

    // A position that's off the grid isn't rounded, since that would be a second position.
    if not (ring.has(site.place, placement.position)
        and grid_has(grid, placement.position)
        and atlas.land.permits(district, placement.position)) {
      return :withheld(:remembered_position_ruled_out)
    }

    if not candidates.are_enough(district, placement.position) {
      return :withheld(:remembered_position_below_floor)
    }

    Move { district, ring, position: placement.position, was_remembered: true }
  } else {
    var dice = memory.dice(site.place, sized, grid)
    on_grid = Patch { ..anywhere, grid }
    var position = draw(atlas.land, district, site.place, sized, edit dice, on_grid)
      else return :withheld(:no_room)

    // The first draw favors none of the points that meet the floor, and nor does the second.
    if not candidates.are_enough(district, position) {
      square = Bounds.around(site.place, sized.outer)
      prove every point: Point {
        if is_in_ring(sized, site.place, point) { square.has(point) }
      } by {
        circle_is_in_square(site.place, sized.outer, point)
      }

      patch = candidates.patch(district, square)
      position = draw(atlas.land, district, site.place, sized, edit dice, patch)
        else return :withheld(:too_few_candidates)
    }

    Move { district, ring: sized, position, was_remembered: false }
  }

  memory.remember(site.id, site.place, move.placement())
  :moved(move)
}
