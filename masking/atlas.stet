// All that the user knows about the map, indexed once for any number of releases.

import ../geometry/plane { Point }
import ../geometry/polygon { Polygon }
import ./crowd { Crowd, has_no_repeats }
import ./land { District, Land, belongs_to }

pub type Atlas {
  internal readonly land: Land,
  internal readonly names: List<Text>,
  internal readonly background: ProofOnly<List<Point>>,
  internal readonly crowds: List<Crowd>,
}
  claim @names == @land.districts.map(district => district.name)

  // A released point gives away its district, so only that district's background sites hide it.
  claim @crowds.size == @land.districts.size and every district, crowd in @crowds {
    has_no_repeats(crowd.places()) and every place: Point {
      crowd.places().has(place)
        == (@background.has(place) and belongs_to(@land.districts, district, place))
    }
  }

// `background` has the comparable sites, such as every address or every tree that could hold a
// nest. It may include the sensitive sites themselves. Where districts overlap, the one that's
// listed first has the land.
pub fn Atlas.new(districts: [District], excluded: [Polygon], background: [Point]) -> Atlas {
  claim result.land.districts == districts and result.land.excluded.polygons() == excluded
  claim result.background == background

  land = Land(districts, excluded)
  var groups = List.filled(districts.size, List<Point>())
  for at, place in background {
    invariant groups.size == districts.size
    invariant every district, group in groups {
      every other: Point {
        group.has(other) == (background[..at].has(other) and belongs_to(districts, district, other))
      }
    }

    if land.district_of(place) is some(district) { groups[district].push(place) }
  }

  Atlas {
    land,
    names: districts.map(district => district.name),
    background: proof_only(background),
    crowds: groups.map(group => Crowd(group)),
  }
}

pub spec fn Atlas.districts(self) -> [District] { @land.districts }

pub spec fn land_of(atlas: Atlas) -> Land { atlas.land }

pub spec fn background_of(atlas: Atlas) -> [Point] { atlas.background }

// The different background places in a district.
pub spec fn crowd_of(atlas: Atlas, district: Int) -> [Point] {
  if atlas.crowds.get(district) is some(crowd) { crowd.places() } else { [] }
}
