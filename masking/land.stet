// The districts and the excluded areas, which say where a site may be put.

import ../geometry/dividing { traces_polygon, traces_polygons }
import ../geometry/index { Bounded, Index, index_any_order }
import ../geometry/plane { Bounds, Point }
import ../geometry/polygon { Edge, Polygon, side_of, touches }
import ../geometry/region { Region, Shape }
import ../geometry/seam { is_excluded, is_within }

// A district has several parts if it has islands or exclaves.
pub data District { name: Text, parts: List<Polygon> }

// A point belongs to the first district that has it, inside or on its border.
pub spec fn belongs_to(districts: [District], district: Int, point: Point) -> Bool {
  0 <= district < districts.size
    and side_of(districts[district].parts, point) != :outside
    and every earlier in 0..district { side_of(districts[earlier].parts, point) == :outside }
}

// The district that a point belongs to, if there is one.
pub spec fn home_of(districts: [District], point: Point) -> Int? {
  claim every district in 0..districts.size {
    (result == district) == belongs_to(districts, district, point)
  }

  districts.find_where(district => side_of(district.parts, point) != :outside)
}

// A border or a shore isn't permitted, since another program could put it on the wrong side. A seam
// has no wrong side.
pub spec fn is_permitted(
  districts: [District],
  excluded: [Polygon],
  district: Int,
  point: Point,
) -> Bool {
  belongs_to(districts, district, point)
    and is_within(districts[district].parts, point)
    and not is_excluded(excluded, point)
}

// A district's part, by its position in that district's list.
data Part { box: Bounds, district: Size, at: Size }

Part is Bounded {
  fn bounds(self) -> Bounds { @box }
}

pub type Land {
  pub readonly districts: ProofOnly<List<District>>,
  pub readonly excluded: Region,
  regions: List<Region>,

  // Whole districts aren't indexed, since one with scattered parts would be near to everything.
  parts: Index<Part>,
}
  claim @regions.size == @districts.size and every district, region in @regions {
    region.polygons == @districts[district].parts and every at, shape in region.shapes {
      @parts.items.has(Part { box: shape.extent(), district, at })
    }
  }
  claim every part in @parts.items {
    part.district < @regions.size and part.at < @regions[part.district].shapes.size
  }

pub fn Land.new(districts: [District], excluded: [Polygon]) -> Land {
  claim result.districts == districts and result.excluded.polygons == excluded

  regions = districts.map(district => Region(district.parts))
  var all = List<Part>()
  for district, region in regions {
    for at, shape in region.shapes { all.push(Part { box: shape.extent(), district, at }) }
  }

  parts = index_any_order(all)
  Land { districts: proof_only(districts), excluded: Region(excluded), regions, parts }
}

fn Land.shape_of(self, part: Part) -> read Shape {
  proved require @parts.items.has(part)
  claim result.polygon == @districts[part.district].parts[part.at]

  @regions[part.district].shapes[part.at]
}

// The position, in the list of districts, of the one that a point belongs to.
pub fn Land.district_of(self, point: Point) -> Size? {
  claim match result {
    some(district) => belongs_to(@districts, district, point)
    none => every district in @districts { side_of(district.parts, point) == :outside }
  }

  holders = @parts.near(Bounds.at(point))
    .filter(part => @shape_of(part).side(point) != :outside)
    .map(part => part.district)
  prove every at in 0..@districts.size {
    holders.has(at) == (side_of(@districts[at].parts, point) != :outside)
  }

  holders.min()
}

// A rectangle around a district.
pub fn Land.extent_of(self, district: Size) -> Bounds {
  require district < @regions.size
  claim every point: Point {
    result.has(point) or not belongs_to(@districts, district, point)
  }

  @regions[district].extent()
}

// Whether a site from this district may be put at this point.
pub fn Land.permits(self, district: Size, point: Point) -> Bool {
  require district < @regions.size
  claim result == is_permitted(@districts, @excluded.polygons, district, point)

  @regions[district].surrounds(point)
    and not @excluded.excludes(point)
    and not @is_in_earlier(district, point)
}

// If a point is excluded, then so is its row from there up to the x that's given.
pub type Verdict = permitted | excluded(until: Int) | not_in_district

// Like `permits`, for going along a row.
pub fn Land.judge(self, district: Size, point: Point) -> Verdict {
  require district < @regions.size
  claim (result == :permitted) == is_permitted(@districts, @excluded.polygons, district, point)
  claim if result is :excluded(until) {
    until > point.x and every other: Point {
      if other.y == point.y and point.x <= other.x < until {
        is_excluded(@excluded.polygons, other)
      }
    }
  }

  if not @regions[district].surrounds(point) { return :not_in_district }
  if @excluded.excluded_until(point) is some(until) { return :excluded(until) }
  if @is_in_earlier(district, point) { :not_in_district } else { :permitted }
}

fn Land.is_in_earlier(self, district: Size, point: Point) -> Bool {
  proved require district < @regions.size
  claim result
    == any earlier in 0..district { side_of(@districts[earlier].parts, point) != :outside }

  @parts.near(Bounds.at(point))
    .any(part => part.district < district and @shape_of(part).side(point) != :outside)
}

// The borders and shores near `window`. Inside it, `permits` only changes its answer at one of
// them.
pub fn Land.edges_near(self, window: Bounds) -> List<Edge> {
  claim traces_polygons(result, window, @excluded.polygons)
  claim every district in @districts { traces_polygons(result, window, district.parts) }

  var edges = @excluded.edges_near(window)
  near = @parts.near(window)
  for done, part in near {
    invariant every seen in near[..done] {
      traces_polygon(edges, window, @districts[seen.district].parts[seen.at])
    }

    edges.append(@shape_of(part).edges_near(window))
  }

  edges
}
