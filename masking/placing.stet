// Decides what becomes of one site: where it's released, or why it's withheld.

import ../geometry/grid { grid_has }
import ../geometry/plane { Bounds, Point, circle_is_in_square }
import ./atlas { Atlas }
import ./candidates { count_candidates, has_enough_candidates, meets_floor, patch_above_floor }
import ./context { Context }
import ./crowd { neighbors_within }
import ./dice { Dice }
import ./draw { draw }
import ./land { belongs_to, home_of, is_permitted }
import ./memory { Memory, Placement, placement_for }
import ./patch { Patch, anywhere }
import ./ring {
  Floor, Policy, Ring, grid_of, is_in_ring, is_round, more_reach_finds_no_fewer, size_ring,
  usual_ring,
}
import ./sweep { is_room }

// A sensitive site at its true place. The id is published, and has to name the same site in every
// release.
pub data Site { id: Text, place: Point }

pub table Reason                  | explanation: Str {
  outside_districts               | "it's in none of the districts"
  too_few_neighbors               | "its district has too few background sites within max_distance"
  no_room                         | "no point of its ring is in its district, outside the excluded areas and on the grid, if there is one"
  remembered_position_ruled_out   | "the position that it was released at before is no longer allowed"
  too_few_candidates              | "no permitted point of its ring has min_candidates candidates"
  remembered_position_below_floor | "the position that it was released at before has fewer than min_candidates candidates"
}

pub data Move { district: Size, ring: Ring, position: Point, was_remembered: Bool }

fn Move.placement(self) -> Placement { Placement { position: @position, reach: @ring.outer } }

pub type Decision = moved(Move) | withheld(Reason)

// All of the limits on a site's move.
pub spec fn is_allowed(
  atlas: Atlas,
  policy: Policy,
  place: Point,
  district: Int,
  ring: Ring,
  position: Point,
) -> Bool {
  is_in_ring(ring, place, position)
    and policy.min_distance <= ring.inner
    and 2 * ring.inner <= ring.outer <= policy.max_distance
    and belongs_to(atlas.land.districts, district, place)
    and is_permitted(atlas.land.districts, atlas.land.excluded.polygons(), district, position)
    and neighbors_within(atlas.crowds[district].places(), place, ring.outer) >= policy.neighbors
    and is_round(policy, position)
    and meets_floor(atlas, policy, district, position)
}

// The ring of a site in this district, given the placement that's remembered for it, if any.
pub spec fn ring_of(
  atlas: Atlas,
  policy: Policy,
  place: Point,
  district: Int,
  earlier: Placement?,
) -> Ring? {
  usual = try usual_ring((try atlas.crowds.get(district)).places(), place, policy)
  placement = earlier else return usual
  Ring { ..usual, outer: placement.reach.clamp(usual.outer, policy.max_distance) }
}

// Why a site can't be released, or none if it can.
pub spec fn obstacle(atlas: Atlas, policy: Policy, place: Point, earlier: Placement?) -> Reason? {
  opaque

  district = home_of(atlas.land.districts, place) else return :outside_districts
  ring = ring_of(atlas, policy, place, district, earlier) else return :too_few_neighbors
  if earlier is some(placement) {
    if not (is_room(atlas.land, district, place, ring, placement.position)
        and is_round(policy, placement.position)) {
      :remembered_position_ruled_out
    } else if not meets_floor(atlas, policy, district, placement.position) {
      :remembered_position_below_floor
    } else {
      none
    }
  } else {
    if any point: Point {
      is_room(atlas.land, district, place, ring, point)
        and is_round(policy, point)
        and meets_floor(atlas, policy, district, point)
    } {
      none
    } else if any point: Point {
      is_room(atlas.land, district, place, ring, point) and is_round(policy, point)
    } {
      :too_few_candidates
    } else {
      :no_room
    }
  }
}

// The decision is the one that `obstacle` calls for. A move is within all of the limits, keeps any
// earlier position, and could be made again once it's remembered.
pub spec fn is_decided_rightly(
  atlas: Atlas,
  policy: Policy,
  place: Point,
  earlier: Placement?,
  decision: Decision,
) -> Bool {
  match decision {
    :withheld(reason) => obstacle(atlas, policy, place, earlier) == reason
    :moved(move) => obstacle(atlas, policy, place, earlier) is none
      and ring_of(atlas, policy, place, move.district, earlier) == move.ring
      and is_allowed(atlas, policy, place, move.district, move.ring, move.position)
      and move.was_remembered == (earlier is not none)
      and (earlier is none or earlier?.position == move.position)
      and obstacle(atlas, policy, place, move.placement()) is none
  }
}

// Decides what becomes of a site, and remembers where it's moved to.
pub fn place_site(edit context: Context, site: Site, edit memory: Memory) -> Decision {
  spec earlier = placement_for(old memory, site.id, site.place)

  claim is_decided_rightly(context.atlas, context.policy, site.place, earlier, result)
  claim match result {
    :moved(move) => memory.has_only_added(old memory, site.id, site.place, move.placement())
    :withheld(_) => identical(memory, old memory)
  }

  Site { id, place } = site
  district = context.atlas.land.district_of(place) else return :withheld(:outside_districts)
  ring = size_ring(context.atlas.crowds[district], place, context.policy)
    else return :withheld(:too_few_neighbors)
  start = Start { place, district, ring }
  decision = if memory.recall(id, place) is some(placement) {
    judge_remembered(edit context, start, placement)
  } else {
    draw_new(edit context, start, memory)
  }

  if decision is :moved(move) { memory.remember(id, place, move.placement()) }
  decision
}

// Where a move starts: a site's place, its district, and the ring that a new site gets there.
data Start { place: Point, district: Size, ring: Ring }

spec fn Start.agrees_with(self, context: Context) -> Bool {
  @district < context.atlas.crowds.size
    and home_of(context.atlas.land.districts, @place) == @district
    and usual_ring(context.atlas.crowds[@district].places(), @place, context.policy) == @ring
}

// A remembered site is released at its position or not at all. One that's off the grid isn't
// rounded, since that would be a second position.
fn judge_remembered(edit context: Context, start: Start, placement: Placement) -> Decision {
  proved require start.agrees_with(context)
  claim is_decided_rightly(context.atlas, context.policy, start.place, placement, result)

  Start { place, district, ring: usual } = start
  Placement { position, reach } = placement

  // If the background has grown denser, the ring keeps its old reach. The site is no worse hidden
  // for that, since a wider ring still has enough neighbors within reach.
  ring = Ring { ..usual, outer: max(usual.outer, min(reach, context.policy.max_distance)) }
  proof more_reach_finds_no_fewer(
    context.atlas.crowds[district].places(),
    place,
    usual.outer,
    ring.outer,
  )

  if not (ring.has(place, position)
      and grid_has(grid_of(context.policy), position)
      and context.atlas.land.permits(district, position)) {
    return :withheld(:remembered_position_ruled_out)
  }

  if not has_enough_candidates(edit context, district, position) {
    return :withheld(:remembered_position_below_floor)
  }

  :moved(Move { district, ring, position, was_remembered: true })
}

// The first draw ignores the floor, which tells a ring with no room from one with too few
// candidates. It favors none of the points that meet the floor, and nor does the second.
fn draw_new(edit context: Context, start: Start, memory: Memory) -> Decision {
  proved require start.agrees_with(context)
  claim is_decided_rightly(context.atlas, context.policy, start.place, none, result)

  Start { place, district, ring } = start
  grid = grid_of(context.policy)
  on_grid = Patch { ..anywhere, grid }
  var dice = memory.dice(place, ring, grid)
  var position = draw(context.atlas.land, district, place, ring, edit dice, on_grid)
    else return :withheld(:no_room)

  if context.policy.min_candidates is some(floor)
      and count_candidates(edit context, district, position) < floor {
    position = draw_above_floor(edit context, start, floor, edit dice)
      else return :withheld(:too_few_candidates)
  }

  :moved(Move { district, ring, position, was_remembered: false })
}

// A new site may be drawn to this point.
spec fn Start.may_go_to(self, context: Context, point: Point) -> Bool {
  is_room(context.atlas.land, @district, @place, @ring, point)
    and is_round(context.policy, point)
    and meets_floor(context.atlas, context.policy, @district, point)
}

fn draw_above_floor(edit context: Context, start: Start, floor: Floor, edit dice: Dice) -> Point? {
  proved require start.agrees_with(context) and context.policy.min_candidates == floor
  claim match result {
    some(position) => start.may_go_to(context, position)
    none => every point: Point { not start.may_go_to(context, point) }
  }

  Start { place, district, ring } = start
  square = Bounds.around(place, ring.outer)
  prove every point: Point {
    if is_in_ring(ring, place, point) { square.has(point) }
  } by {
    circle_is_in_square(place, ring.outer, point)
  }

  patch = patch_above_floor(edit context, district, square, floor)
  draw(context.atlas.land, district, place, ring, edit dice, patch)
}
