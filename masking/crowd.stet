// The background sites of one district, among which a sensitive site is hidden.

import ../geometry/index { Bounded, Disk, Index, count_up_to }
import ../geometry/plane { Bounds, Point, circle_is_in_square, max_coordinate, squared_gap }

// Sites at one place count once, since fifty flats in a block still point to a single address.
pub type Crowd { index: Index<Point> }

pub fn Crowd.places(self) -> [Point] { @index.items }

pub spec fn has_no_repeats(places: [Point]) -> Bool {
  every place in places { places.count(other => other == place) == 1 }
}

pub fn Crowd.new(sites: [Point]) -> Crowd {
  claim has_no_repeats(result.places())
  claim every place: Point { result.places().has(place) == sites.has(place) }

  var places = Set.of(sites).keys()
  places.sort_by_int(place => place.curve_order())
  Crowd { index: Index(places) }
}

// How many places lie within `reach` of a site. Its own place hides nothing, and is left out.
pub spec fn neighbors_within(places: [Point], site: Point, reach: Int) -> Int {
  places.count(place => place != site and squared_gap(place, site) <= reach * reach)
}

pub fn Crowd.count_within(self, site: Point, reach: Int) -> Size {
  require 0 <= reach <= max_coordinate
  claim result == neighbors_within(@places(), site, reach)

  disk = Disk { center: site, squared_radius: reach * reach, except: site }
  count_up_to(@index, disk, Int.max_value())
}

// This stops at `wanted`, so that it takes no longer where a whole city is within reach.
pub fn Crowd.has_within(self, site: Point, reach: Int, wanted: Int) -> Bool {
  require 0 <= reach <= max_coordinate and wanted >= 0
  claim result == (neighbors_within(@places(), site, reach) >= wanted)

  disk = Disk { center: site, squared_radius: reach * reach, except: site }
  count_up_to(@index, disk, wanted) == wanted
}

// How many other places are at least as near to a site's new position as the site itself is.
pub fn Crowd.count_as_near(self, site: Point, position: Point) -> Size {
  claim result == @places()
    .count(place => place != site and squared_gap(place, position) <= squared_gap(site, position))

  disk = Disk { center: position, squared_radius: site.squared_distance(position), except: site }
  count_up_to(@index, disk, Int.max_value())
}

// The places within `reach` of a point.
pub fn Crowd.places_near(self, center: Point, reach: Size) -> List<Point> {
  require reach <= max_coordinate
  claim result == @places().filter(place => squared_gap(place, center) <= reach * reach)

  window = Bounds.around(center, reach)
  prove every place in @places() {
    if squared_gap(place, center) <= reach * reach { window.has(place) }
  } by {
    circle_is_in_square(center, reach, place)
  }

  near = @index.near(window)
  prove near.filter(place => squared_gap(place, center) <= reach * reach)
      == @places().filter(place => squared_gap(place, center) <= reach * reach) by {
    filter_twice(
      @places(),
      place => place.bounds().overlaps(window),
      place => squared_gap(place, center) <= reach * reach,
    )
  }

  near.filter(place => place.squared_distance(center) <= reach * reach)
}

proof fn filter_twice(places: [Point], wide: fn(Point) -> Bool, narrow: fn(Point) -> Bool) {
  require every place in places { wide(place) or not narrow(place) }
  claim places.filter(wide).filter(narrow) == places.filter(narrow)
}
